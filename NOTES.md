# Notes

## Open questions
- **May a replacement break a quota when nobody else fits?** SPEC.md only says "suitable". With
  many tight quotas that's the usual case, so the caller chooses: `replace_dropouts` fails, and
  `closest_replacements` names the quotas that it misses.
- **Do replacements count toward a published chance?** Here they don't. A chance is that of being
  on the drawn panel, since nobody knows beforehand who will drop out.

## Rules that must always hold
1. Whichever number comes up, the panel has exactly the size we asked for, meets every quota, and
   has nobody twice and no two people from one household.
2. My published chance is exactly the share of the lottery's numbers that would seat me.
3. Every number draws exactly one panel, the one that was listed beside it.
4. If I have no chance, I'm named before the draw, and I'm only told that no panel could include
   me when that's true.
5. The lowest chances come first: mine isn't kept low so that a higher one can be higher still.
6. Replacing dropouts unseats nobody who stayed, never calls back someone who withdrew, and leaves
   a panel that still meets rule 1, apart from any quotas that we chose to bend and were told of.
7. Anyone with the same inputs and random numbers gets the same list and the same panel.
