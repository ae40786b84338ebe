# Notes

## Rules that must always hold
1. Whichever number comes up, the panel has exactly the size we asked for, meets every quota, and
   has nobody twice and no two people from one household.
2. Every number draws exactly one panel, the one that was listed beside it, and my published chance
   is exactly the share of the numbers that would seat me.
3. If I have no chance, I'm named before the draw.
4. The lowest chances come first, as far as the cap and the budget go: mine isn't kept low so that
   a higher one can be higher still.
5. Nobody's chance is ever above the lottery's cap, however small the budget.
6. What we're told can't be done, can't: that a panel, a refill or a cap is impossible, that no
   panel could include me, that the numbers can't go round, or that the cap leaves no room for
   everyone. No lottery within the cap beats the ceiling that we publish, and none beats the figure
   that we're given for a cap that's too low.
7. Replacing dropouts unseats nobody who stayed, never calls back someone who withdrew, and never
   brings in someone who counts toward a quota whose maximum is 0, even in a waived category.
8. A refilled panel still meets rule 1, apart from any quotas that we chose to bend, and we're told
   of every quota that it misses. An exact refill bends none in a category that we didn't waive.
9. Anyone with the same inputs and random numbers gets the same list and the same panel.
10. No accepted pool has two households that differ only in capitals or white space, and no other
    pool is refused for that.

## Other rules

### The pool
- Ids, categories and values are compared exactly, so "Al" and "al" differ. A trait in a category
  that has no quotas is ignored.
- A blank household is refused.
- Two spellings of a household clash if they differ only in capitals, in any alphabet, in white
  space at either end, or in how much or what kind is between two words. Capitals include SS for ß,
  and the Turkish I for ı and İ for i. Two small spellings don't clash just because they have the
  same capitals, so "Straße" and "Strasse" are two households.
- A clash is only reported once the pool has no other bad input. It names the first volunteer whose
  spelling clashes with an earlier one, and the earliest that it clashes with. Its message quotes
  both spellings, and shows a tab as `\t` and a no-break space as `\u{00a0}`.

### The lottery
- A lottery has at most a billion numbers. No panel is listed twice or without a number, and its
  members are in the pool's order.
- The quotas that `:impossible` lists are narrowed down as far as the budget allows. If it lists
  none, there are fewer households than seats.
- A lottery is returned even if the search left most people out. Who misses out when the budget or
  the numbers run short goes by lot.
- Someone who's squeezed out is told that it's the cap, unless the numbers are known to be too few
  anyway.
- In a pool of up to 24, a number that's found for the lowest chance is never passed up. An odd
  number for any other chance may be, to keep everyone within 3 of their fair chance. A chance is
  only further off if no closer rounding is found that keeps the lowest chance, and everyone's only
  number.
- In a larger pool, or on a small budget, gains of up to 2 numbers in 10,000 each may be passed up,
  if they would cost a higher chance over 25. A number in 10,000 that's found for the lowest chance
  never is, but the search often can't find the very last.
- A cap that's out of range is refused before any search, so even where the quotas conflict.
- A cap of all the numbers gives the same list as none. A lower one may change the list that a seed
  gives, even if nobody reaches it. With one, finding everyone a panel may take only three quarters
  of the budget, so that some is left to meet the cap.
- Evening out the chances of volunteers with the same traits, and the checks of what the search
  finds, aren't counted against the budget.

### Refills
- A dropout's housemate may replace them, and so may someone who had no chance in the draw.
- The panel that's passed in needn't be valid or full, so a refill can be asked for again, or with
  wider quotas.
- A refill's `members` has those who stayed first, and then the replacements. The replacements, and
  the quotas in `missed`, are in the pool's order.
- A member who stays and counts toward a maximum of 0 only stops an exact refill if that category
  isn't waived. Otherwise the quota is listed as missed.
- Every category may be waived, and the order of the names changes nothing. One that has no quotas
  is reported after an unknown or repeated volunteer, and before any search, so even where the
  refill is impossible.
