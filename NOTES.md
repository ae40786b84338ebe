# Notes

## Rules that must always hold
1. Whichever number comes up, the panel has exactly the size we asked for, meets every quota, and
   has nobody twice and no two people from one household.
2. Every number draws exactly one panel, the one that was listed beside it, and my published chance
   is exactly the share of the numbers that would seat me.
3. If I have no chance, I'm named before the draw.
4. The lowest chances come first, as far as the cap and the budget go: mine isn't kept low so that
   a higher one can be higher still.
5. Nobody's chance is ever above the lottery's cap, however small the budget.
6. What we're told can't be done, can't: that a panel, a refill or a cap is impossible, that no
   panel could include me, that the numbers can't go round, or that the cap leaves no room for
   everyone. No lottery within the cap beats the ceiling that we publish, and none beats the figure
   that we're given for a cap that's too low.
7. Replacing dropouts unseats nobody who stayed, never calls back someone who withdrew, and never
   brings in someone who counts toward a quota whose maximum is 0, even in a waived category.
8. A refilled panel still meets rule 1, apart from any quotas that we chose to bend, and we're told
   of every quota that it misses. An exact refill bends none in a category that we didn't waive.
9. Anyone with the same inputs and random numbers gets the same list and the same panel.
10. No accepted pool has two households that differ only in capitals or white space, and no other
    pool is refused for that.

## Other rules
- Ids, categories and values are compared exactly, so "Al" and "al" differ.
- Capitals include SS for ß, and the Turkish I for ı and İ for i. Two small spellings don't clash
  just because they have the same capitals, so "Straße" and "Strasse" are two households.
- Two spellings of a household are only reported once the pool has no other bad input.
- A blank household is refused. Someone who lives with no other volunteer can have `none`.
- A trait in a category that has no quotas is ignored.
- A cap that's out of range is refused before any search, so even where the quotas conflict.
- With a cap, finding everyone a panel may take only three quarters of the budget, so that some is
  left to meet the cap.
- A cap below all the numbers may change the list that a seed gives, even if nobody reaches it.
- A lottery has at most a billion numbers. No panel is listed twice or without a number, and its
  members are in the pool's order.
- The quotas that `:impossible` lists can't be met together, and are narrowed down as far as the
  budget allows. If it lists none, there are fewer households than seats.
- Who misses out when the budget or the numbers run short goes by lot, and so do ties among
  replacements. The order of signing up changes nothing but the order in which people are listed.
- In a pool of up to 24, a number that's found for the lowest chance is never passed up, but the
  search makes a fixed count of tries and could miss one. An odd number for any other chance may be
  passed up, to keep everyone within 3 of their fair chance.
- In a larger pool, or on a small budget, gains of up to 2 numbers in 10,000 each may be passed up,
  if they would cost a higher chance over 25. A number in 10,000 that's found for the lowest chance
  never is, but the search often can't find the very last.
- A lottery is returned even if the search left most people out, as they're all named.
- A published chance and a cap cover the draw alone, and not the chance of being a replacement.
- A replacement bends a quota only when the caller chooses that, by waiving its category or by
  calling `closest_replacements`.
- A waiver isn't remembered. If a refill missed a waived quota, the next exact one has to mend that
  or waive it again.
- A member who stays and counts toward a maximum of 0 doesn't stop an exact refill, if that category
  is waived. The quota is listed as missed.
- A waived name that has no quotas is reported after an unknown or repeated volunteer, and before
  any search, so even where the refill is impossible.
- A seed gives the same list only with the same version of the package.
- Evening out the chances of volunteers with the same traits, and the checks of what the search
  finds, aren't counted against the budget.
- A dropout's housemate may replace them. So may someone who had no chance in the draw, unless a
  quota whose maximum is 0 bars them.
- A refill's `members` has those who stayed first, and then the replacements. The panel that's
  passed in needn't be valid or full, so a refill can be asked for again, or with wider quotas.
