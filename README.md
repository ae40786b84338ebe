# sortition

A Stet package that selects a citizens' panel by lot. The panel has to meet demographic quotas,
although some groups volunteer far more than others, so the volunteers can't all have the same
chance. The package collects many valid panels, and shares the lottery's numbers among them so as to
raise the lowest chance, then the next lowest, and so on. You publish that list and everyone's
chance, and then one random number picks the panel.

Add it with `stet add DIR civic/sortition`, where DIR is this folder.

```stet
import civic/sortition { Pool, Quota, Volunteer }

fn volunteer(id: Text, age: Text, household: Text? = none) -> Volunteer {
  Volunteer { id, traits: Map.of_pairs([("age", age)]), household }
}

fn main() {
  volunteers = [
    volunteer("Ann", "young", household: "the mill"),
    volunteer("Bob", "old", household: "the mill"),
    volunteer("Cy", "young"),
    volunteer("Di", "old"),
    volunteer("Ed", "old"),
    volunteer("Flo", "old"),
  ]

  quotas = [
    Quota { category: "age", value: "young", min: 1, max: 1 },
    Quota { category: "age", value: "old", min: 1, max: 1 },
  ]

  pool = Pool(volunteers, quotas, 2)
  lottery = sortition.build_lottery(pool, 2027)

  // Publish all this first. Ann and Cy each have 5000 of the 10000 numbers, and the others 2500.
  for panel in lottery.panels {
    Console.print("{panel.first_number} to {panel.last_number}: {panel.members.join(", ")}")
  }

  for id, chance in lottery.chances { Console.print("{id}: {chance} in {lottery.numbers}") }
  for id, why in lottery.left_out { Console.print("{id} has no chance: {why.explanation}") }

  // Then pick the number, ideally in public. Four ten-sided dice give 0000 to 9999.
  panel = lottery.draw(Random.below(lottery.numbers), announced: lottery.left_out.keys())
  Console.print("Drawn: {panel.members.join(", ")}")

  dropouts = [panel.members[1]]
  refill = sortition.closest_replacements(pool, panel.members, dropouts, Random.below(1_000_000))
  Console.print("Now: {refill.members.join(", ")}, with {refill.missed.size} quotas missed")
}
```

demo/main.stet is a longer example.

## The calls

| Call | What it does |
|-|-|
| `Pool(volunteers, quotas, panel_size)` | Checks the input. In a category that has quotas, every volunteer needs a value and every such value needs a quota, so that a misspelling can't slip through. To leave a value free, give it 0 to the panel's size. |
| `build_lottery(pool, seed, numbers: 10_000, budget: 300_000, cap: none)` | Returns a Lottery. It fails with `:bad_cap` unless a cap is from 1 to `numbers`, with `:impossible` and the quotas that conflict, with `:cap_too_low` and a figure that some chance has to reach, or with `:search_ran_out` if it couldn't tell. |
| `lottery.panels` | The list. Each panel has its members' ids and a range of the numbers 0 to `numbers - 1`. |
| `lottery.chances` | For each id, how many of the numbers would seat them. |
| `lottery.cap` | The most numbers that one volunteer may have. It's `numbers` if you gave no cap. |
| `lottery.left_out` | Everyone with no chance, and why: `:fits_no_panel`, `:search_ran_out`, `:too_few_numbers` if no lottery of as many could include everyone even with no cap, `:no_room_in_cap` if none within the cap could, or `:no_number_found` if the search can't tell. The last three call for more numbers or a higher cap, and a larger budget may mend the last. |
| `lottery.ceiling` | No lottery of as many numbers within the cap could give more than this to everyone who fits a panel. It can't always be reached. |
| `lottery.draw(number, announced)` | Returns that number's panel. It fails unless `announced` has everyone in `left_out`. |
| `replace_dropouts(pool, members, withdrawn, seed, budget: 300_000, waived: [])` | Fills the empty seats by lot so that the panel is valid again, apart from the quotas of any `waived` categories, or fails. `withdrawn` is **everyone** who has dropped out or declined so far. |
| `closest_replacements(…)` | The same, but if it finds no valid refill, it returns the closest that it finds, and lists the quotas that are `missed`. With many tight quotas, most members have no exact replacement. It never brings in someone who counts toward a quota whose maximum is 0, and fails with `:impossible` if the others can't fill the seats. To allow such a replacement, raise that maximum to 1. A member who stays keeps their seat even so, and that quota is `missed`. |
| `pool.allows(members)`, `pool.missed_quotas(members)` | Check any panel. |

The package has no randomness of its own. The same arguments give the same list, so others can
rebuild it from the seed, with the same version of the package. The chances are only real if the
drawn number is uniform, and unknown until the list is published.

## Choosing a cap

With no cap, a volunteer who's in several scarce groups at once often ends up on every panel, which
could reward misreporting one's traits. A cap is the most numbers that anyone may have. It comes
before evening out, no quota or household rule bends for it, and the lowest chances pay for it. It
covers the draw alone, and not replacements.

First ask for a cap of 1, which fails with a figure that no cap can be below. Then try a few caps
above that, and see what each costs:

```stet
fn least_cap(pool: Pool) -> Int {
  _ = sortition.build_lottery(pool, 2027, cap: 1) catch :cap_too_low(least) { return least }
  1
}

fn compare_caps(pool: Pool) {
  least = least_cap(pool)
  for quarters in 1..=4 {
    lottery = sortition.build_lottery(pool, 2027, cap: least + (10_000 - least) * quarters / 4)
    lowest = lottery.chances.values().filter(chance => chance > 0).min() else panic("no panel")
    Console.print("cap {lottery.cap}: lowest {lowest}, and {lottery.left_out.size} left out")
  }
}
```

The cost climbs steeply near the figure. In the town of 200 below, it's 3750, and the lowest chance
is 786 with no cap, 716 at 6875, 543 at 5000, and 108 at 3750. A cap that low can also squeeze
someone out altogether. The lottery is still returned, and they're in `left_out`. Choose the cap
before the number is drawn, and publish it with the list.

## Waiving a category

If a dropout has no exact replacement, the closest one may bend the quota that you care about most.
To choose what gives, name the categories to waive, in either kind of request. This keeps to gender
and age, and gives up area and schooling only if it has to:

```stet
fn refill(pool: Pool, members: [Text], withdrawn: [Text], seed: Int) -> sortition.Refill {
  sortition.replace_dropouts(pool, members, withdrawn, seed) catch :impossible {
    eased =
      sortition.replace_dropouts(pool, members, withdrawn, seed, waived: ["area", "schooling"])
    for quota in eased.missed { Console.print("This misses {quota.category}: {quota.value}") }
    eased
  }
}
```

- A waived category's minimums and maximums play no part in the lot, so coming near them is no
  advantage. `replace_dropouts` still meets every other quota or fails, and `closest_replacements`
  counts only the seats over or under the others. You may waive every category.
- `missed` has every quota that the new panel misses, waived or not, in the pool's order.
- **A maximum of 0 still bars people,** even in a waived category. To let them be replacements,
  raise that maximum to 1. The panel's size and the rule on households hold too.
- A name has to be exactly that of a category with quotas, or the request fails with
  `:unknown_category` and the first such name. An unknown or repeated volunteer is reported first.
- A waiver lasts for one request. If the panel now misses a waived quota, waive it again for the
  next dropout, or an exact refill will have to mend it.

## Households

Volunteers live together if they give exactly the same household. `Pool` refuses two that differ
only in capitals, in any alphabet, in white space at either end, or in how much or what kind is
between two words. It fails with `:household_typed_two_ways`, which has both ids and both spellings,
so that you can correct one. The pair is the first volunteer whose spelling clashes with an earlier
one, and the earliest that it clashes with. The message quotes the spellings, and shows a tab as
`\t` and a no-break space as `\u{00a0}`.

It guesses no further. Punctuation, abbreviations, accents, zero-width characters and where the
words break all tell households apart, so "9 High St", "9 High St." and "9 High Street" are three,
and their people can be seated together. Tidy those before you make the pool.

## The search and its budget

The search first puts everyone that it can on some panel, and brings the highest chances down to any
cap. It then works out the fairest chances that fractions of people would allow, and moves numbers
among old and new panels to get close to them. In a pool of up to 24, it ends by listing every
valid panel, working out the fairest chances that those allow, and rounding them to whole numbers,
with the lowest first. In a somewhat larger one, it ends by trading numbers among many panels at
once, which evens out the higher chances too.

The budget counts steps, each about one pass over the volunteers. If someone is left out with
`:search_ran_out`, or the lowest chance is well below the ceiling, try a larger one. The ceiling
says nothing of the higher chances. In a pool of 25 to 80, ten times the budget takes seconds, and
often evens those out further.

With several empty seats, `closest_replacements` keeps looking for a closer refill until it can tell
that there's none, or the budget is spent. That usually takes milliseconds in a pool of 100, and can
take seconds or more in one of thousands.

These are for made-up lopsided pools, with seed 1 and the default budget and numbers, on one core.
Each is `town` in src/samples.tests with seed 1. Its categories have 2, 4, 3, 5, 3, 2 and 6 values,
and then 8 and 9 for 42 quotas, or 8, 12 and 12 for 57.

| Volunteers | Seats | Quotas | Time | Lowest chance | Ceiling |
|-:|-:|-|-:|-:|-:|
| 200 | 30 | 25, give or take 1 | 2 s | 786 | 789 |
| 2,000 | 110 | 25, exact | 16 s | 354 | 354 |
| 10,000 | 200 | 25, give or take 1 | 110 s | 130 | 131 |
| 1,000 | 150 | 42, exact | 11 s | 553 | 603 |
| 1,000 | 150 | 57, exact | 9 s | 0 for 731 people, as the budget ran out | |
| 1,000 | 150 | 57, exact, with ten times the budget | 80 s | 0 for 259 people | |

These are the first three with a cap. The first two caps are halfway between the least possible and
all the numbers. The times are from a slower machine, so each has the time with no cap beside it.

| Volunteers | Figure for a cap of 1 | Cap | Time | With no cap | Lowest chance | Ceiling |
|-:|-:|-:|-:|-:|-:|-:|
| 200 | 3750 | 6875 | 3 s | 3 s | 716 | 723 |
| 2,000 | 1277 | 5638 | 24 s | 22 s | 333 | 334 |
| 10,000 | 441 | 1000 | 135 s | 136 s | 108 | 109 |

## Limits

- The lowest chances come first only as far as the budget goes. In about 1 in 20 made-up pools of 28
  to 250, a higher chance is over a point in 100 below what fractions of people would allow.
- In a pool of up to 24, the search for whole numbers doesn't try every lottery. It makes a fixed
  count of tries, among those that keep everyone within 17 numbers of their fairest chance. So where
  very few lotteries have the best lowest chance, it could end a number or so short on any budget.
  No such pool is known, and none showed in over 60,000 lotteries of 13,000 made-up pools. A lowest
  chance that equals the ceiling is sure to be the best, but the best can be below the ceiling. With
  a budget well below the default, any chance can be far from the best.
- Rarely, the figure from `:cap_too_low` could only be met by splitting a number. In a pool of any
  size, that cap then ends in `:search_ran_out` on any budget, so try one more.
- In a pool of 25 or more, the figure from `:cap_too_low` may be below the least cap that can be
  met. A cap at the figure or just above can end in `:search_ran_out`, leave people out, or leave
  the lowest chance well below the ceiling. In one pool of 71, the figure is 7246, and a larger
  budget raises it to 7330. In 16 made-up pools of 100 to 300, the figure itself was met in 13, and
  a cap 1% above it in all. In the town of 2,000, 1277 isn't met, and 1300 is.
- Differences that can't be seen still tell households apart. An "É" that's stored as one character
  and one that's stored as two, or an address with and without a zero-width space, make two
  households, and both people can be seated.
- In a large pool with several empty seats, a closer refill can still be missed, and the answer
  doesn't say so. A larger budget searches further. For 20 seats of 150, with 1,000 volunteers and
  57 exact quotas, half of the seeds missed by 2 seats where the others met every quota.
- The lot for several empty seats isn't even. It favors those who can be paired in many ways: in one
  pool of 22, two volunteers who only fit together had 3 in 100, and the others 10.

## How sure it is

A valid panel has the exact size, meets every quota, and has only volunteers, nobody twice and at
most one person from a household. In the proofs, a household is those who gave exactly the same
text. Catching one that's typed in two ways is only tested.

Proved, for every lottery that's returned:
- Each published chance is exactly the count of the numbers that would seat that person.
- `draw` returns the one listed panel that has its number, and never panics.
- `left_out` is exactly the volunteers with no chance. `draw` succeeds exactly when its number is in
  range and all of them are in `announced`.
- Someone who's left out with `:fits_no_panel` is on no valid panel. Someone with
  `:too_few_numbers`, `:no_room_in_cap` or `:no_number_found` is on at least one.
- With `:too_few_numbers`, every lottery of as many numbers leaves out someone who fits a panel.
  With `:no_room_in_cap`, every one within the cap does. Another lottery may leave out other people,
  or fewer.
- Among those who fit a panel, the lowest chance can't be above the ceiling, in any lottery of as
  many numbers within the cap.
- The cap that's shown is the one that was given, or all the numbers if none was.

Proved, for a cap that's refused:
- `:bad_cap` is given exactly when the cap isn't from 1 to the count of numbers.
- The figure in `:cap_too_low` is above the cap, and every lottery of as many numbers gives someone
  at least that many.

Proved, for every `:impossible`:
- From `build_lottery`, the listed quotas are the pool's, and no panel meets them together.
- From `replace_dropouts`, the seats can't be filled so as to meet the quotas that aren't waived.
- From `closest_replacements`, the seats can't be filled at all.

Filling the seats means keeping everyone who stayed, with one person to a household, and bringing in
nobody who withdrew or who counts toward a quota whose maximum is 0.

Proved, for a refill of either kind:
- `missed` has every quota that the new panel misses, waived or not, and no other.
- The request fails if a waived name isn't that of a category with quotas. `:unknown_category`
  always gives the first such name.

The search works in floating point, and isn't proved. It hands over its reasons for those verdicts
and the ceiling, and the code in src/evidence checks them in whole numbers on every call. What's
proved is that a reason which passes is right, in a pool of any size. One that didn't pass would
leave the answer as `:search_ran_out` or `:no_number_found`, the ceiling higher, or the figure
lower. So the proofs don't say that the chances are as even as they could be, that a verdict is ever
reached, that the ceiling or the figure is close, or that a search never panics. Nor do they say
that the budget was used up when you're told `:search_ran_out`.

Checked on every call, which would panic sooner than return a wrong answer. It's proved that these
checks can't be skipped and that they say what's written here:
- Each listed panel is valid.
- The listed panels use up exactly the lottery's numbers.
- Nobody's chance is above the cap.
- A refill keeps everyone who stayed, has nobody who withdrew, and is a valid panel apart from the
  quotas in `missed`. From `replace_dropouts`, it meets every quota in the categories that weren't
  waived.
- No replacement counts toward a quota whose maximum is 0, waived or not.

Only tested, mostly against every possible panel of small pools:
- The search finds a lottery or a refill when there is one and the budget allows, and passes those
  checks. When there's none, or someone fits no panel, it says so. In a small pool on a full budget,
  `:impossible` lists no quota that it could do without. In a pool of 10,000, it finds a planted
  conflict, planted exclusions, the exact ceiling, and that a quota bars everyone who's left for a
  seat.
- In pools of up to 24, with the default budget and with or without a cap, the lowest chance is the
  best that whole numbers allow, apart from the limit above. Each chance is within 3 numbers of the
  fairest that a lottery could give if it could split a number. It's only further if the search
  finds no closer way to round that keeps the lowest chance, and everyone's only number.
- In larger pools the lowest is tested against the ceiling. The search doesn't promise the very
  best: in a pool of 25 or more, a higher chance can be ten points in 100 lower than it had to be.
- Within a cap, in pools of up to 24, the ceiling and the figure in `:cap_too_low` are the best that
  a lottery could do if it could split a number, and a cap of one more than the figure is met. A cap
  of one less gets that figure, with up to a billion numbers. Someone who's squeezed out is told
  that it's the cap, unless the numbers are known to be too few anyway.
- In the towns of 200 and 2,000, a halfway cap leaves the lowest chance within 2% of the ceiling.
- A cap of all the numbers gives the same list as none.
- In pools of 45 to 70, more search doesn't cost a high chance much just to gain a number or two
  for another, unless that's the lowest.
- Volunteers with the same traits, who live with no other volunteer, have the same chance to within
  one number.
- The order of signing up changes no chance, no panel and no refill. Among volunteers who are placed
  alike, an early id is no advantage either.
- A small budget gives an answer in seconds, for 200 seats from 10,000 volunteers.
- In small pools, the closest replacements miss the quotas that aren't waived by the fewest seats,
  among the volunteers whom no quota bars. Everyone who suits a single empty seat is as likely to
  get it, and if nobody does, so is everyone who comes closest.
- In pools of 100 with up to 20 empty seats, a larger budget gives as close a refill or a closer
  one, and the default does as well as another seed with no limit to speak of.
- A waived quota doesn't sway the lot unless it bars someone, and the order of the waived names
  changes nothing. `missed` is in the pool's order.
- No panel is listed twice, and its members are in the pool's order. A refill has those who stayed
  first.
- A pool is refused for a household's spelling exactly when two differ only in capitals or white
  space, and the first such pair is named.
- Bad input is refused. The same arguments give the same list, in both development and optimized
  builds. The compiler checks that the search reads no clock, file or other outside source.
