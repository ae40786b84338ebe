# Notes

## Open questions
- **May a replacement break a quota when nobody else fits?** SPEC.md only says "suitable". With
  many tight quotas that's the usual case, so the caller chooses: `replace_dropouts` fails, and
  `closest_replacements` names the quotas that it misses.
- **Should there be a cap on the highest chance?** SPEC.md asks to raise the lowest, so here there's
  none. A volunteer who's in several scarce groups at once often ends up on every panel, even in a
  large pool, which could reward someone who misreports their traits.
- **Do replacements count toward a published chance?** Here they don't. A chance is that of being
  on the drawn panel, since nobody knows beforehand who will drop out.
- **How exactly must rule 5 hold?** SPEC.md asks to raise the lowest chances "within a search
  budget", and the very best lottery can take any amount of search. Here rule 5 is what the search
  works toward until its budget ends, and whole numbers can leave a chance a few short. A lottery is
  returned even if the search was cut off, and only `ceiling` shows how far short the lowest may be.

## Rules that must always hold
1. Whichever number comes up, the panel has exactly the size we asked for, meets every quota, and
   has nobody twice and no two people from one household.
2. My published chance is exactly the share of the lottery's numbers that would seat me.
3. Every number draws exactly one panel, the one that was listed beside it.
4. If I have no chance, I'm named before the draw, and I'm only told that no panel could include
   me, or that the numbers can't go round, when that's true.
5. The lowest chances come first: mine isn't kept low so that a higher one can be higher still.
6. Replacing dropouts unseats nobody who stayed, never calls back someone who withdrew, and leaves
   a panel that still meets rule 1, apart from any quotas that we chose to bend and were told of.
7. Anyone with the same inputs and random numbers gets the same list and the same panel.
8. We're only told that a panel or a refill is impossible when it is, and no lottery could beat the
   ceiling that we publish.

## Other rules
- Ids, households, categories and values are compared exactly, so "Mill" and "mill" differ.
- A blank household is refused. Someone who lives with no other volunteer can have `none`.
- A trait in a category that has no quotas is ignored.
- A lottery has at most a billion numbers. No panel is listed twice or without a number, and its
  members are in the pool's order.
- The quotas that `:impossible` lists can't be met together, and are narrowed down as far as the
  budget allows. If it lists none, there are fewer households than seats.
- Who misses out when the budget or the numbers run short goes by lot, and so do ties among
  replacements. The order of signing up changes nothing but the order in which people are listed.
- A seed gives the same list only with the same version of the package.
- Evening out the chances of volunteers with the same traits, and the final checks, aren't counted
  against the budget.
- A dropout's housemate may replace them. So may someone who had no chance in the draw, if they fit.
- A refill's `members` has those who stayed first, and then the replacements. The panel that's
  passed in needn't be valid or full, so a refill can be asked for again, or with wider quotas.
