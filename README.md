# sortition

This Stet package selects a citizens' panel by lot. The panel has to meet demographic quotas, but
some groups volunteer far more than others, so the volunteers can't all have the same chance. The
package collects many valid panels, and shares a lottery's numbers among them so as to raise the
lowest chance, then the next lowest, and so on. You publish that list and everyone's chance, and
then one random number picks the panel. If members drop out, it finds replacements by lot too.

A valid panel has exactly the size that you ask for, meets every quota, and has nobody twice and at
most one person from a household.

## From volunteers to a panel

Add the package with `stet add DIR civic/sortition`, where DIR is this folder. This program then
seats one young volunteer and one old, and replaces a dropout:

```stet
import civic/sortition { Pool, Quota, Volunteer }

fn volunteer(id: Text, age: Text, household: Text? = none) -> Volunteer {
  Volunteer { id, traits: Map.of_pairs([("age", age)]), household }
}

fn main() {
  volunteers = [
    volunteer("Ann", "young", household: "the mill"),
    volunteer("Bob", "old", household: "the mill"),
    volunteer("Cy", "young"),
    volunteer("Di", "old"),
    volunteer("Ed", "old"),
    volunteer("Flo", "old"),
  ]

  quotas = [
    Quota { category: "age", value: "young", min: 1, max: 1 },
    Quota { category: "age", value: "old", min: 1, max: 1 },
  ]

  pool = Pool(volunteers, quotas, 2)
  lottery = sortition.build_lottery(pool, 2027)

  // Publish all this first.
  for panel in lottery.panels {
    Console.print("{panel.first_number} to {panel.last_number}: {panel.members.join(", ")}")
  }

  for id, chance in lottery.chances { Console.print("{id}: {chance} in {lottery.numbers}") }
  for id, why in lottery.left_out { Console.print("{id} has no chance: {why.explanation}") }

  // Then pick the number, ideally in public. Four ten-sided dice give 0000 to 9999.
  panel = lottery.draw(Random.below(lottery.numbers), announced: lottery.left_out.keys())
  Console.print("Drawn: {panel.members.join(", ")}")

  dropouts = [panel.members[1]]
  refill = sortition.closest_replacements(pool, panel.members, dropouts, Random.below(1_000_000))
  Console.print("Now: {refill.members.join(", ")}, with {refill.missed.size} quotas missed")
}
```

It prints this, although the last two lines depend on the draw. demo/main.stet is a longer example.

```text
0 to 2499: Ann, Ed
2500 to 4999: Bob, Cy
5000 to 7499: Ann, Di
7500 to 9999: Cy, Flo
Ann: 5000 in 10000
Bob: 2500 in 10000
Cy: 5000 in 10000
Di: 2500 in 10000
Ed: 2500 in 10000
Flo: 2500 in 10000
Drawn: Ann, Di
Now: Ann, Flo, with 0 quotas missed
```

1. **Make the pool,** with `Pool(volunteers, quotas, panel_size)`, which refuses bad input. In a
   category that has quotas, every volunteer needs a value and every such value needs a quota, so
   that a misspelling can't slip through. To leave a value free, give it 0 to the panel's size.
   Volunteers live together if they give exactly the same household. If two households differ only
   in capitals or white space, `:household_typed_two_ways` names the first such pair.
2. **Build the lottery,** with `build_lottery(pool, seed)`. It also takes `numbers`, which is 10,000
   by default, a `budget` and a `cap`. It fails with `:impossible` and the quotas that conflict, or
   with `:search_ran_out` if it couldn't tell. The package has no randomness of its own, so anyone
   with the same arguments and the same version of the package can rebuild the list.
3. **Publish it.** `panels` gives each panel a range of the numbers 0 to `numbers - 1`, and
   `chances` says how many of the numbers would seat each volunteer. `left_out` has everyone with no
   chance, and one of the reasons below. `ceiling` shows how far the lowest chance could be from the
   best, since no lottery could give more to everyone who fits a panel. It can't always be reached.
4. **Draw,** with `lottery.draw(number, announced)`. It fails unless `announced` names everyone in
   `left_out`. The chances are only real if the number is uniform, and is unknown until the list is
   published.

| Reason for no chance | What it means | What may help |
|-|-|-|
| `:fits_no_panel` | No valid panel has them. | Wider quotas |
| `:search_ran_out` | The search couldn't tell if one does. | A larger budget |
| `:too_few_numbers` | The numbers can't go round. | More numbers |
| `:no_room_in_cap` | The cap leaves no room for everyone. | A higher cap |
| `:no_number_found` | The search found no number for them. | Any of the three above |

You can check any panel with `pool.allows(members)` and `pool.missed_quotas(members)`.

## Replacing dropouts

`replace_dropouts(pool, members, withdrawn, seed)` fills the empty seats by lot so that the panel is
valid again, or fails with `:impossible` or `:search_ran_out`. `withdrawn` is **everyone** who has
dropped out or declined so far. The result has the `replacements`, all the `members`, and any quotas
that are `missed`. It takes a `budget` too.

With many tight quotas, most members have no exact replacement. There are two ways to bend a quota:

- `closest_replacements` takes the same arguments. If it finds no valid refill, it returns the
  closest that it finds, counted in seats over or under the quotas.
- Either call lets you choose what gives, as in `waived: ["area", "schooling"]`. The quotas of those
  categories then play no part in the lot, or in what's closest. A name that isn't exactly that of a
  category with quotas fails with `:unknown_category`. A waiver lasts for one request, so if the
  panel now misses a waived quota, waive it again for the next dropout, or an exact refill will have
  to mend it.

Neither way unseats a member who stays, or bends the panel's size or the rule on households. Nor
does either bring in someone who counts toward a quota whose maximum is 0, even in a waived
category. To let those people be replacements, raise that maximum to 1.

## Capping the chances

A volunteer who's in several scarce groups at once often ends up on every panel, which could reward
misreporting one's traits. A cap is the most numbers that anyone may have, from 1 to `numbers`. No
quota or household rule bends for it, so the lowest chances pay for it, and someone may be squeezed
out altogether. Choose it before the number is drawn, and publish `lottery.cap` with the list.

A cap that's ruled out fails with `:cap_too_low`, and a figure that no cap can be below. So ask for
a cap of 1 to learn that figure, and then see what a few caps above it would cost:

```stet
fn least_cap(pool: Pool) -> Int {
  _ = sortition.build_lottery(pool, 2027, cap: 1) catch :cap_too_low(least) { return least }
  1
}
```

The cost climbs steeply near the figure. In the town of 200 below, the figure is 3750, and the
lowest chance is 786 with no cap, 716 at 6875, 543 at 5000, and 108 at 3750.

## The budget and the time

The budget counts the search's steps, each about one pass over the volunteers, and is 300,000 by
default. If the lowest chance is well below the ceiling, try a larger one. In a pool of 25 to 80,
ten times the budget takes seconds, and often evens out the higher chances further. A closest refill
of several seats usually takes milliseconds in a pool of 100, and can take seconds or more in one of
thousands.

These times are for made-up lopsided towns, with the default budget, on one core of one machine.

| Volunteers | Seats | Quotas | Cap | Time | Lowest chance | Ceiling |
|-:|-:|-|-:|-:|-:|-:|
| 200 | 30 | 25, give or take 1 | none | 1.3 s | 786 | 789 |
| 200 | 30 | 25, give or take 1 | 6875 | 1.3 s | 716 | 723 |
| 2,000 | 110 | 25, exact | none | 8 s | 354 | 354 |
| 2,000 | 110 | 25, exact | 5638 | 8 s | 333 | 334 |
| 10,000 | 200 | 25, give or take 1 | none | 42 s | 130 | 131 |
| 10,000 | 200 | 25, give or take 1 | 1000 | 41 s | 108 | 109 |
| 1,000 | 150 | 42, exact | none | 4 s | 553 | 603 |

Each is `town` in src/samples.tests, with 1 for both seeds. Its categories have 2, 4, 3, 5, 3, 2 and
6 values, and the last town adds two with 8 and 9.

## Limits

**Households**
- A placeholder such as "N/A" is one household, so everyone who gives it shares one seat. Give
  `none` for someone who lives with no other volunteer.
- Punctuation, abbreviations and accents tell households apart, so "9 High St" and "9 High Street"
  are two, and their people can be seated together. So do differences that can't be seen, such as a
  zero-width space, or an "É" that's stored in two ways. Tidy these before you make the pool.

**Quotas**
- In a large pool, a small conflict among the quotas can be lost among the others. The lottery can
  then end in `:search_ran_out`, or shut people out with that reason and lower the others' chances,
  or `:impossible` can list more quotas than it needs.
- Very many exact quotas are beyond the search. With 57 of them, a town of 1,000 had 731 people left
  out as the budget ran out, and still 259 with ten times the budget.

**Evenness**
- In a pool of 25 or more, the search doesn't promise the very best, and the ceiling says nothing of
  the higher chances. In about 1 in 20 made-up pools of 28 to 250, one is over a point in 100 below
  what fractions of people would allow, and it can be ten points.
- In a pool of up to 24, the search makes a fixed count of tries at whole numbers, among lotteries
  that keep everyone within 17 numbers of their fairest chance. So the lowest chance could end a
  number or so short on any budget, although none did in over 60,000 made-up lotteries.
- With a budget well below the default, any chance can be far from the best.

**Caps**
- Rarely, the figure from `:cap_too_low` could only be met by splitting a number. In a pool of any
  size, that cap then ends in `:search_ran_out` on any budget, so try one more.
- In a pool of 25 or more, the figure may be below the least cap that can be met. A cap at the
  figure or just above can end in `:search_ran_out`, leave people out, or leave the lowest chance
  well below the ceiling. The town of 2,000 has the figure 1277, which isn't met, and 1300 is.

**Replacements**
- The published chances and the cap cover the draw alone, and not the chance of being a replacement.
- In a large pool with several empty seats, a closer refill can be missed, and the answer doesn't
  say so. A larger budget searches further.
- The lot for several empty seats isn't even, as it favors those who can be paired in many ways. In
  one pool of 22, two volunteers who only fit together had 3 in 100, and the others 10.

## What is proved, and what is only tested

These are **proved,** for a pool of any size:
- Each published chance is exactly the count of the numbers that would seat that person, and
  `left_out` is exactly those with none.
- `draw` succeeds exactly when its number is in range and everyone who's left out is announced. It
  returns the one listed panel that has that number, and never panics.
- Someone with `:fits_no_panel` is on no valid panel, and someone with `:too_few_numbers`,
  `:no_room_in_cap` or `:no_number_found` is on at least one.
- With `:too_few_numbers`, every lottery of as many numbers leaves out someone who fits a panel.
  With `:no_room_in_cap`, every one within the cap does. Another may leave out others, or fewer.
- No lottery of as many numbers within the cap gives more than the ceiling to everyone who fits a
  panel.
- `lottery.cap` is the cap that was given, or else all the numbers, and `:bad_cap` is given exactly
  when a cap is out of range. The figure in `:cap_too_low` is above the cap, and every lottery of as
  many numbers gives someone at least that many.
- When a lottery is `:impossible`, the listed quotas are the pool's, and no panel meets them
  together.
- When a refill is `:impossible`, the seats can't be filled within the rules that are never bent,
  and for `replace_dropouts`, the quotas that aren't waived.
- `missed` has every quota that the new panel misses, waived or not, and no other.
- A refill fails if a waived name has no quotas, and `:unknown_category` gives the first such name.

These are **checked on every call,** which would panic sooner than return a wrong answer. It's
proved that the checks can't be skipped, and that they say what's written here:
- Each listed panel is valid, the panels use up exactly the lottery's numbers, and nobody's chance
  is above the cap.
- A refill keeps everyone who stayed, has nobody who withdrew, brings in nobody who counts toward a
  maximum of 0, and is a valid panel apart from the quotas in `missed`. From `replace_dropouts`, it
  meets every quota that wasn't waived.

The search itself isn't proved. It hands over its reasons for each verdict and for the ceiling, and
proved code checks them in whole numbers. A reason that failed would only make the answer weaker. So
the proofs don't say that the chances are even, that a verdict is ever reached, that the ceiling or
the figure is close, that `:search_ran_out` used up the budget, or that a search never panics.

These are **only tested,** mostly against every possible panel of small pools:
- The search finds a lottery or a refill when there is one and the budget allows, and says so when
  there's none or someone fits no panel. In a small pool, `:impossible` lists no spare quota.
  Planted conflicts and exclusions are found among 10,000 volunteers, where a small budget answers
  in seconds.
- In pools of up to 24, on the default budget and with or without a cap, the lowest chance is the
  best that whole numbers allow. Each chance is within 3 numbers of the fairest that a lottery could
  give if it could split a number. The figure in `:cap_too_low` is such a lottery's best, and so is
  the ceiling within a cap.
- In a few lopsided towns with up to 25 quotas, capped or not, the lowest chance is within 3% of the
  ceiling.
- Volunteers with the same traits, who live with no other volunteer, have the same chance to within
  one number. Signing up early changes no chance, panel or refill, and an early id is no advantage.
- In small pools, no refill is closer than the closest. Everyone who suits a single empty seat is as
  likely to get it, and if nobody does, so is everyone who comes closest. A waived quota doesn't
  sway the lot unless it bars someone.
- Bad input is refused, including a household that's typed in two ways. In the proofs, a household
  is those who gave exactly the same text.
- The same arguments give the same list, in both development and optimized builds.

NOTES.md has the finer rules, and src/search/README.md is a map of the search.
