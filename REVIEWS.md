# Reviews

## 2027-01-07, at dd8c5c4

Two small bugs, both with a cap next to the least possible. I found none in waivers or refills, and
saw no panic.

### Bugs

**1. Someone gets no chance, although a lottery within the cap has room for everyone.**

The panel has 4 seats. The quotas are young 3 to 3, old 1 to 1, town 3 to 3 and farm 1 to 1, in that
order. D and K share a household.

| | Town | Farm |
|-|-|-|
| Young | A, B, C, D | E, F |
| Old | G, H | I, J, K |

- Input: `build_lottery(pool, 8, cap: 5001)`.
- Right: I, J and K each have at least 1 number. Seed 1 gives them 1, 2 and 1 within the same cap.
  Rule 5 in NOTES.md puts the lowest chance first as far as the cap and the budget go, and NOTES.md
  says that a number in 10,000 for the lowest chance is never passed up.
- Got: I, J and K have 2, 2 and 0, under a ceiling of 1. K is left out with `:no_number_found`.
  Of seeds 1 to 100, 16 leave someone out, and the same 16 do with 1,000 times the budget.
- In 8 of 6,000 random pools of 6 to 18, the count of people left out differed by seed, with a cap
  at the figure or one above it and 100 times the budget. One had 2 left out where it could be none.

**2. A cap that can't be met is put down to the budget, however large that is.**

The panel has 4 seats. The quotas are young 2 to 2, old 2 to 2, town 2 to 3 and farm 0 to 4. A and E
are old and from town, B is old and from a farm, C and F are young and from a farm, and D is young
and from town. C and E share a household.

- Input: `build_lottery(pool, 1, numbers: 10_000_000, budget: 300_000_000, cap: 9_999_999)`. That's
  the cap which says only that nobody may be sure of a seat.
- Right: `:cap_too_low(10_000_000)`, since D is on every valid panel. A cap of 1 or of 9,999,998
  gives just that, and a cap of all the numbers but one is ruled out with 10,000 or a million.
- Got: `:search_ran_out`, "the search budget ran out", at once and for each of 20 seeds. With a
  billion numbers, caps of 999,999,999 and 999,999,998 both do that.

### For the owner to decide

These aren't bugs by README.md and NOTES.md, but each could hurt someone.

- **A waiver doesn't lift a maximum of 0** (the open question in NOTES.md). Ann drops out, and only
  Cy, from "away" with a quota of 0 to 0, suits her seat. With area waived, the refill is still
  `:impossible`, and nothing says that the bar is why. The ticket says "minimums and maximums alike".
- **The default budget can be too small for a pool of 40 to 90,** though ten times as much takes
  about 10 s or less. In a pool of 60 that was made from five separate valid panels, everyone could
  have 2000, and the lowest had 1794. Near the least cap it's worse. In a pool of 62, the lowest had
  1 where it could have 57. In one of 41, 11 people had `:no_number_found`, and none did with ten
  times the budget. README.md said that such trouble with a cap starts at 100 volunteers.
- **With several empty seats, the closest refill may not be the closest, and nothing says so.** For
  8 seats of 150, with 1,000 volunteers and 57 exact quotas, it missed by 10, 12 or 14 seats,
  depending on the seed. It took under 0.1 s, and 100 times the budget changed nothing.
- **A placeholder is taken for a household.** Everyone who typed "N/A" or "-" shares one seat, with
  no warning. Four such people had 2500 each, beside two others with 5000.
- **Addresses that look the same can be two households,** and both people were seated: "É" stored in
  two ways, or an address with and without a zero-width space or a byte order mark. So were "ΟΔΟΣ 1"
  and "Οδός 1", although Greek drops its accents in capitals.
- Already accepted by the owner, and still so: the lot for two seats gave two volunteers 2.5 in 100
  and the others about 10, and 57 exact quotas are beyond the default budget. My pool of 1,000 with
  that many got no lottery at all, but `:search_ran_out`.

### What I tried

All of it went through the public calls, from a caller that isn't committed.

- Refills of both kinds in 3,000 pools of up to 26, against trying every refill, with waivers, bars,
  households, and panels that were short or too full. The verdicts, the closeness, `missed` and the
  even lot for one seat were all right. Refills from up to 10,000 volunteers took a second at most.
- Lotteries in over 10,000 random pools of up to 90, with 6 to a billion numbers, caps around the
  least, budgets from 1 to 2^56 and extreme seeds, comparing the answers across caps and seeds.
- Pools of up to 2,000 that were built from separate valid panels, so that equal chances are best.
- Pools of 1,000 to 10,000 with half of them barred, with no quotas, with large households or with
  conflicting quotas. The slowest had 3,000 volunteers and 656 quotas, and took 175 s.
- Blank households of 14 kinds, which were all refused, 23 pairs of spellings in several alphabets,
  and the examples in README.md.
