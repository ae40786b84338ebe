// Caps on everyone's chance. tests/evenness.tests has how even the chances are within one.
import random
import sortition {
  BuildError, Lottery, Numbers, Pool, Quota, Reason, build_lottery, default_budget,
  replace_dropouts,
}
import ../src/fairest { can_reach, least_cap }
import ../src/samples {
  crowded_pool, every_panel, halves, hamlet, pairs_pool, pool_of_11, quarters_pool, quota, resident,
  skills_pool, small_pool, trio_pool,
}
import ./audit { audit, listing, lowest_chance }

// Caps that are met.

test "a cap that nobody reaches changes no chance" {
  free = build_lottery(hamlet(), 1)
  expect free.cap == 10_000 and free.chances.values() == [8000] + [2000].repeat(6)
  capped = build_lottery(hamlet(), 1, cap: 9000)
  expect capped.cap == 9000 and capped.chances == free.chances and capped.ceiling == 2000
}

test "a cap of all the numbers is the same as none" (seed: u32, numbers: u8, budget: u8) {
  pool = each(hamlet(), small_pool(seed))
  count = Int(numbers) + 1
  free = build_lottery(pool, seed, count, 4 * Int(budget)) catch _ { return }
  capped = build_lottery(pool, seed, count, 4 * Int(budget), cap: count)
  expect capped.panels == free.panels and capped.left_out == free.left_out
  expect capped.ceiling == free.ceiling and capped.cap == count and free.cap == count
}

// Each chance may be off by a few numbers, but never above the cap.
fn expect_chances(lottery: Lottery, expected: [Int]) {
  chances = lottery.chances.values()
  expect chances.size == expected.size
  for at, chance in chances {
    expect (chance - expected[at]).abs() <= 3 and chance <= lottery.cap
  }
}

test "a cap takes from the highest chance, and the lowest are raised within it" {
  lottery = build_lottery(hamlet(), each(1, 2, 3), cap: 6000)
  audit(lottery)
  expect_chances(lottery, [6000, 4000, 4000, 1500, 1500, 1500, 1500])
  expect lottery.cap == 6000 and lottery.ceiling == 1500
}

test "the least cap that can be met is met exactly" {
  lottery = build_lottery(hamlet(), each(1, 2, 3), cap: 5000)
  expect lottery.chances.values() == [5000, 5000, 5000, 1250, 1250, 1250, 1250]
}

test "a capped list keeps to the cap, and shares what's left evenly" {
  lottery = build_lottery(pool_of_11(), 1, numbers: 10, cap: 7)
  expect listing(lottery) == [
    "0-1 A B C K", "2-2 B C E G", "3-3 C D F H", "4-4 A C D I", "5-5 A B D I", "6-6 A D E H",
    "7-7 A D F G", "8-9 B C D J",
  ]

  expect lottery.chances.values() == [6, 6, 7, 7] + [2].repeat(7) and lottery.ceiling == 2
}

// Those whom a cap squeezes out.

test "those who are squeezed out are told that it's the cap, and have to be named" {
  lottery = build_lottery(pool_of_11(), 1, numbers: 10, cap: 5)
  expect lottery.chances.values() == [5].repeat(8) + [0, 0, 0] and lottery.ceiling == 0
  expect lottery.left_out.keys() == ["I", "J", "K"]
  for _, reason in lottery.left_out {
    expect reason.explanation == "they fit a valid panel, but the cap leaves no room for everyone"
  }

  expect ("{lottery.draw(0)}" catch e { "{e}" })
    == "I has no chance, and has to be named before the draw"
}

test "someone whom the cap squeezes out is named before the draw, and may still be a replacement" {
  lottery = build_lottery(trio_pool(), each(1, 2, 3), cap: 5000)
  audit(lottery)
  expect lottery.chances.values() == [5000].repeat(6) + [0] and lottery.ceiling == 0
  expect lottery.left_out == Map.of_pairs([("Gus", Reason.no_room_in_cap)])
  expect lottery.draw(0) fails :not_announced("Gus")

  refill = replace_dropouts(lottery.pool, ["Ann", "Bea", "Cat"], ["Cat", "Di", "Ed", "Fred"], 1)
  expect refill.replacements == ["Gus"]
}

test "a higher cap makes room for them" {
  lottery = build_lottery(trio_pool(), each(1, 2, 3), cap: 6000)
  expect_chances(lottery, [6000, 6000, 4000, 4000, 4000, 4000, 2000])
  expect lottery.ceiling == 2000 and lottery.left_out.is_empty()
}

test "nobody is left out where the cap has just enough room for everyone" {
  set_time_limit(120s)
  lottery = build_lottery(pool_of_11(), each(1..=100), cap: 5001)
  expect lottery.left_out.is_empty() and lowest_chance(lottery) == 1
  expect lottery.chances.all((_, chance) => chance <= 5001)
}

test "the cap is named as the reason even where fractions of people would leave room" {
  (seed, cap) = each((9921, 5000), (10049, 7500), (13066, 5000), (14216, 5000))
  lottery = build_lottery(small_pool(seed), seed, cap: cap)
  expect lottery.ceiling == 0 and lottery.left_out.values().has(:no_room_in_cap)
  expect lottery.left_out.all((_, reason) => reason is :no_room_in_cap | :fits_no_panel)
}

test "too few numbers are named as the reason before the cap is" {
  seed = each(0..10)
  few = build_lottery(hamlet(), seed, numbers: 4, cap: 2)
  expect few.chances.values()[..3] == [2, 2, 2]
    and few.chances.values()[3..].sorted() == [0, 0, 1, 1]
  expect few.left_out.values() == [Reason.too_few_numbers; 2]

  enough = build_lottery(hamlet(), seed, numbers: 5, cap: 3)
  expect enough.left_out.values() == [Reason.no_room_in_cap]
  expect enough.chances.values()[3..].has(0)
}

test "the cap isn't named where only whole panels show that the numbers are too few anyway" {
  lottery = build_lottery(pairs_pool(), 1, numbers: 11, cap: 3)
  expect lottery.left_out.values() == [Reason.too_few_numbers]
}

// Caps that are refused.

test "a cap is from 1 to the count of numbers" {
  cap = each(0, -1, 10_001, Int.min_value(), Int.max_value())
  expect build_lottery(hamlet(), 1, cap: cap) fails :bad_cap(cap, 10_000)
  expect build_lottery(hamlet(), 1, numbers: 9, cap: 10) fails :bad_cap(10, 9)
  expect build_lottery(skills_pool(5), 1, cap: cap) fails :bad_cap(_, _)
}

test "quotas that conflict are reported as such, whatever the cap" {
  quotas = halves(2).map(half => {
    seats = if half.value is "young" | "farm" { 2 } else { 0 }
    Quota { ..half, min: seats, max: seats }
  })

  pool = Pool(hamlet("mill").volunteers.values(), quotas, 2)
  _ = build_lottery(pool, 1) catch :impossible(conflict) {
    expect build_lottery(pool, 1, cap: each(1, 9999)) fails :impossible(conflict)
    return
  }

  panic("only Ann is young and from a farm")
}

test "a cap that can't be met fails with the least that could be" {
  seed = each(0..10)
  expect build_lottery(hamlet(), seed, cap: each(4999, 1)) fails :cap_too_low(5000)
  expect build_lottery(hamlet(), seed, numbers: 9, cap: 4) fails :cap_too_low(5)
  expect build_lottery(hamlet(), seed, 1_000_000_000, cap: 499_999_999) fails :cap_too_low(
    500_000_000
  )
  expect build_lottery(hamlet("mill"), seed, cap: 9999) fails :cap_too_low(10_000)
}

test "the errors about a cap give their figures" {
  expect "{BuildError.bad_cap(0, 9)}" == "a cap has to be from 1 to 9, and can't be 0"
  expect "{BuildError.cap_too_low(5)}"
    == "the cap can't be met, as every lottery gives someone at least 5 numbers"
}

test "the figure is that of whole people, where fractions of them could keep to less" {
  expect build_lottery(pairs_pool(), each(0..5), cap: each(1, 2499)) fails :cap_too_low(2500)
  expect build_lottery(pairs_pool(), 1, cap: 2500).chances.values()[..4] == [2500; 4]
}

// D is on every panel, although fractions of people would need only half of them.
fn pool_of_6() -> Pool {
  people = [
    resident("A", "old", "town"),
    resident("B", "old", "farm"),
    resident("C", "young", "farm", "mill"),
    resident("D", "young", "town"),
    resident("E", "old", "town", "mill"),
    resident("F", "young", "farm"),
  ]

  Pool(people, halves(4)[..2] + [quota("area", "town", 2, 3), quota("area", "farm", 0, 4)], 4)
}

test "a cap that's one number in millions too low isn't blamed on the budget" {
  seed = each(1..=10)
  expect build_lottery(pool_of_6(), seed, 10_000_000, cap: 9_999_999) fails :cap_too_low(10_000_000)
  billion = 1_000_000_000
  for cap in [billion - 1, billion - 2, billion - 100] {
    expect build_lottery(pool_of_6(), seed, billion, cap: cap) fails :cap_too_low(billion)
  }
}

test "a cap of all the numbers lets someone have them all" {
  numbers = each(10_000_000, 1_000_000_000)
  expect build_lottery(pool_of_6(), 1, numbers, cap: numbers).chances["D"] == numbers
}

// Whole numbers can call for a cap that's a little above the rival's, which may split one.
fn expect_least_cap(pool: Pool, seed: Int) {
  panels = every_panel(pool)
  if panels.is_empty() { return }
  least = (10_000.0 * least_cap(panels) - 1e-6).ceil().to_int_clamped(1, 10_000)
  for cap in [1, least - 1] {
    expect build_lottery(pool, seed, cap: cap) fails :cap_too_low(least)
  }

  cap = min(least + 1, 10_000)
  expect build_lottery(pool, seed, budget: 30_000, cap: cap).cap == cap
}

test "in a small pool, the figure is the least cap there could be, and one more is met" {
  set_time_limit(120s)
  for seed in 0..300 { expect_least_cap(small_pool(seed), seed) }
  for seed in 100..130 { expect_least_cap(crowded_pool(seed), seed) }
}

test "however many the numbers, a cap that's just too low in a small pool gets the exact figure" {
  set_time_limit(120s)
  for seed in 0..250 {
    pool = if seed < 200 { small_pool(seed) } else { crowded_pool(seed) }
    panels = every_panel(pool)
    if panels.is_empty() { continue }
    share = least_cap(panels)
    var rng = random.new(seed)
    for numbers in [10_000_000, rng.between(100_000, 1_000_000_000), 1_000_000_000] {
      least = (F64(numbers) * share - 1e-4).ceil().to_int() else panic("a share is at most 1")
      expect build_lottery(pool, seed, numbers, cap: least - 1) fails :cap_too_low(least)
    }
  }
}

// README.md gives this as a limit. The evidence has no argument about whole numbers.
test "a cap that only split numbers could meet is left undecided" {
  expect build_lottery(quarters_pool(), 1, 10, cap: 4) fails :cap_too_low(5)
  expect build_lottery(quarters_pool(), 1, 10, cap: 5) fails :search_ran_out
  expect build_lottery(quarters_pool(), 1, 10, cap: 6).chances.values().min() == 4
}

// Every verdict, against trying every lottery.

fn expect_only_true_verdicts(pool: Pool, seed: Int, numbers: Numbers, cap: Int, budget: Size) {
  panels = every_panel(pool)
  nothing = Map.of(panels.flat_map(panel => panel), person => (person, 0))
  lottery = build_lottery(pool, seed, numbers, budget, cap) catch e {
    match e {
      :cap_too_low(least) =>
        expect least > cap and not can_reach(panels, numbers, 0, least - 1, nothing)
      :impossible(_) => expect panels.is_empty()
      else => expect e == :search_ran_out and budget < default_budget
    }

    return
  }

  audit(lottery)
  expect lottery.cap == cap and not can_reach(panels, numbers, lottery.ceiling + 1, cap, nothing)
  reasons = lottery.left_out.values()
  if reasons.has(:no_room_in_cap) { expect not can_reach(panels, numbers, 1, cap, nothing) }
  if reasons.has(:too_few_numbers) { expect not can_reach(panels, numbers, 1, numbers, nothing) }
}

test "with any cap and budget, trying every lottery bears out what's published" {
  set_time_limit(120s)
  for seed in 0..150 {
    pool = small_pool(seed)
    if every_panel(pool).size > 15 { continue }
    for numbers in 2..6 {
      for cap in 1..numbers {
        for budget in [5, 20, 80, default_budget] {
          expect_only_true_verdicts(pool, seed, numbers, cap, budget)
        }
      }
    }
  }
}
