# Reviews

## 2027-01-07, at dd8c5c4

Two small bugs, both with a cap next to the least possible. I found none in waivers or refills, and
saw no panic.

### Bugs

**1. Someone gets no chance, although a lottery within the cap has room for everyone.**

The panel has 4 seats. The quotas are young 3 to 3, old 1 to 1, town 3 to 3 and farm 1 to 1, in that
order. D and K share a household.

| | Town | Farm |
|-|-|-|
| Young | A, B, C, D | E, F |
| Old | G, H | I, J, K |

- Input: `build_lottery(pool, 8, cap: 5001)`.
- Right: I, J and K each have at least 1 number. Seed 1 gives them 1, 2 and 1 within the same cap.
  Rule 5 in NOTES.md puts the lowest chance first as far as the cap and the budget go, and NOTES.md
  says that a number in 10,000 for the lowest chance is never passed up.
- Got: I, J and K have 2, 2 and 0, under a ceiling of 1. K is left out with `:no_number_found`.
  Of seeds 1 to 100, 16 leave someone out, and the same 16 do with 1,000 times the budget.
- In 8 of 6,000 random pools of 6 to 18, the count of people left out differed by seed, with a cap
  at the figure or one above it and 100 times the budget. One had 2 left out where it could be none.

**2. A cap that can't be met is put down to the budget, however large that is.**

The panel has 4 seats. The quotas are young 2 to 2, old 2 to 2, town 2 to 3 and farm 0 to 4. A and E
are old and from town, B is old and from a farm, C and F are young and from a farm, and D is young
and from town. C and E share a household.

- Input: `build_lottery(pool, 1, numbers: 10_000_000, budget: 300_000_000, cap: 9_999_999)`. That's
  the cap which says only that nobody may be sure of a seat.
- Right: `:cap_too_low(10_000_000)`, since D is on every valid panel. A cap of 1 or of 9,999,998
  gives just that, and a cap of all the numbers but one is ruled out with 10,000 or a million.
- Got: `:search_ran_out`, "the search budget ran out", at once and for each of 20 seeds. With a
  billion numbers, caps of 999,999,999 and 999,999,998 both do that.

### For the owner to decide

These aren't bugs by README.md and NOTES.md, but each could hurt someone.

- **A waiver doesn't lift a maximum of 0** (the open question in NOTES.md). Ann drops out, and only
  Cy, from "away" with a quota of 0 to 0, suits her seat. With area waived, the refill is still
  `:impossible`, and nothing says that the bar is why. The ticket says "minimums and maximums alike".
- **The default budget can be too small for a pool of 40 to 90,** though ten times as much takes
  about 10 s or less. In a pool of 60 that was made from five separate valid panels, everyone could
  have 2000, and the lowest had 1794. Near the least cap it's worse. In a pool of 62, the lowest had
  1 where it could have 57. In one of 41, 11 people had `:no_number_found`, and none did with ten
  times the budget. README.md said that such trouble with a cap starts at 100 volunteers.
- **With several empty seats, the closest refill may not be the closest, and nothing says so.** For
  8 seats of 150, with 1,000 volunteers and 57 exact quotas, it missed by 10, 12 or 14 seats,
  depending on the seed. It took under 0.1 s, and 100 times the budget changed nothing.
- **A placeholder is taken for a household.** Everyone who typed "N/A" or "-" shares one seat, with
  no warning. Four such people had 2500 each, beside two others with 5000.
- **Addresses that look the same can be two households,** and both people were seated: "É" stored in
  two ways, or an address with and without a zero-width space or a byte order mark. So were "ΟΔΟΣ 1"
  and "Οδός 1", although Greek drops its accents in capitals.
- Already accepted by the owner, and still so: the lot for two seats gave two volunteers 2.5 in 100
  and the others about 10, and 57 exact quotas are beyond the default budget. My pool of 1,000 with
  that many got no lottery at all, but `:search_ran_out`.

### What I tried

All of it went through the public calls, from a caller that isn't committed.

- Refills of both kinds in 3,000 pools of up to 26, against trying every refill, with waivers, bars,
  households, and panels that were short or too full. The verdicts, the closeness, `missed` and the
  even lot for one seat were all right. Refills from up to 10,000 volunteers took a second at most.
- Lotteries in over 10,000 random pools of up to 90, with 6 to a billion numbers, caps around the
  least, budgets from 1 to 2^56 and extreme seeds, comparing the answers across caps and seeds.
- Pools of up to 2,000 that were built from separate valid panels, so that equal chances are best.
- Pools of 1,000 to 10,000 with half of them barred, with no quotas, with large households or with
  conflicting quotas. The slowest had 3,000 volunteers and 656 quotas, and took 175 s.
- Blank households of 14 kinds, which were all refused, 23 pairs of spellings in several alphabets,
  and the examples in README.md.

## 2027-01-07, at 0d8a09c

A second look, where the review above didn't. Two small bugs in how even the chances are, and
neither needs a cap. I saw no panic, no false verdict and no wrong refill.

### Bugs

**1. In a pool of 24 or fewer, a chance can be hundreds of numbers below the best.**

The panel has 13 seats, and nobody shares a household. Each of the 22 volunteers is given by their
id and their values in the categories a to f:

    B 330030   C 301111   D 210130   E 120020   F 210020   G 000111   H 110011   J 021031
    K 130031   L 120000   M 000011   N 000101   O 301120   P 031010   Q 230011   R 131131
    S 200001   T 201130   U 220101   V 230111   W 331100   X 020100

The quotas are these, in order, for the values from 0 up:

    a  4-6  0-2  3-5  2-3
    b  4-5  1-3  3-4  2-4
    c  7-8  5-6
    d  3-5  8-10
    e  4-5  3-5  1-3  1-3
    f  4-6  7-9

- Input: `build_lottery(pool, 2)`.
- Right: G and N have 8077, and U and X 8846, as they do from seed 1 to within a number. README.md
  says that in pools of up to 24, with the default budget, the lowest chance, the next lowest and so
  on are each within a few numbers of the best possible, and that the trouble starts at 25.
- Got: N has 7692 and X 8461, while G has 8462 and U 9231. Nobody else is better off by over a
  number, and nothing in the answer shows it. Of seeds 1 to 100, 45 leave a chance over 100 short.
- It's rare: 30 of 34,000 random pools of 12 to 24, and in 21 of those only with a cap. All had 20
  or more volunteers and 17 or more quotas. The worst that I saw was 1870 short. The lowest chance
  was right each time, and ten times the budget mended each that I tried again, within a second.

**2. The lowest chance is a number short although all could be equal, on any budget.**

The panel has 3 seats. The quotas are young 1 to 2 and old 1 to 2, in that order. A and B are young,
and C, D and E are old.

- Input: `build_lottery(pool, 1, numbers: 10)`, and the same with the default 10,000.
- Right: everyone has 6, or 6000, which is the ceiling and what most seeds give. That's rule 5, and
  NOTES.md says that a number in 10,000 for the lowest chance is never passed up.
- Got: C has 5 and B has 7. With 10,000 numbers, they have 5999 and 6001. About 25 of seeds 1 to 100
  do so, and as many with 1,000 times the budget.
- With 10,000 numbers and a large budget, the lowest chance differed by seed in 141 of 4,000 random
  pools of 6 to 20. It only hurts where the numbers are few. There it can be someone's only number:
  in a pool of 19 with 6 numbers, 9 of 20 seeds left out someone whom the others included.

### For the owner to decide

- **A small conflict can be lost among the other quotas.** Take `town(200, 30, [2, 4, 3, 5, 3, 2,
  6], 1, 1)` from src/samples.tests, and add three yes-or-no categories, each with yes 1 to 1 and no
  0 to 30. Three volunteers each say yes to a different two, and the rest say no to all, so there's
  no panel. With those six quotas alone, it's `:impossible` in 3 ms. With the town's too, it's
  `:search_ran_out`, even after 3 minutes on 100 times the budget. In `town(60, 12, …)` it's
  `:impossible`, but lists all 31 quotas, where three conflict and loosening any other does nothing.
  README.md's "lists no quota that it could do without" doesn't hold at that size.
- **People who can't be ruled out cost the others.** In a pool of 1,000 where a conflict like that
  shuts out about 180, they're all told `:search_ran_out`, and nearly all are on ten times the
  budget too. The lowest chance was 256 under a ceiling of 2500, and then 299 under one of 344.

### What I tried

All of it went through the public calls, from another package that isn't committed.

- 34,000 pools of 12 to 24, with up to 16 seats and 7 categories, against a separate solver that
  sees every panel. `:impossible`, `:fits_no_panel` and the figure for a cap of 1 were always right,
  and every cap above the figure that I tried was met.
- 10,000 pools of 6 to 20 with 2 to 10,000 numbers, comparing six seeds each, and pools of 60 to 600
  with 20 to a billion numbers. Pools of up to 1,200 with just enough numbers left nobody out.
- Some 1,750 refills of one or two seats, in chains of six, from pools of 100 to 400 and with
  waivers, against trying every refill. Exact refills of 3 to 30 seats, from up to 5,000 volunteers.
- No volunteers, a budget of 0, the largest Int as a size, a minimum or a maximum, a seat for
  everyone, 1 seat for 3,000, 1,000 seats for 10,000, crossed and nested categories, and a quota for
  a value that nobody has. The slowest took 78 s.
- Development and optimized builds, and the order of signing up, in 80 pools with and without caps,
  which all agreed. A caller can't build an unchecked Pool or change a published chance.
