import random
import ./src/samples {
  crowded_pool, every_panel, quota, resident, skills_pool, small_pool, village, village_quotas,
  villagers,
}
import ./tests/audit { audit, lowest_chance }

test "everyone who fits a panel has a chance, and the rest are named" (seed: u32) {
  pool = small_pool(seed)
  panels = every_panel(pool)
  if panels.is_empty() {
    expect build_lottery(pool, seed) fails :impossible(_)
    return
  }

  lottery = build_lottery(pool, seed, numbers: 30, budget: 1000)
  audit(lottery)
  for person, id in pool.volunteers.keys() {
    expected: Reason? = if panels.any(panel => panel.has(person)) { none } else { :fits_no_panel }
    expect lottery.left_out.get(id) == expected
  }

  expect lottery.chances.any((_, chance) => 0 < chance <= lottery.ceiling)
}

test "however small the budget, nothing false is published" (seed: u32, budget: u8, numbers: u8) {
  pool = small_pool(seed)
  panels = every_panel(pool)
  lottery = build_lottery(pool, seed, Int(numbers % 20) + 1, budget) catch e {
    expect e is :search_ran_out or panels.is_empty()
    return
  }

  audit(lottery)
  for person, id in pool.volunteers.keys() {
    fits = panels.any(panel => panel.has(person))
    if lottery.left_out.get(id) == :fits_no_panel { expect not fits }
    if lottery.left_out.get(id) is some(:too_few_numbers | :no_number_found) { expect fits }
  }
}

test "a volunteer whom two quotas shut out between them is named" {
  // The young seat has to go to a town, so the old one has to go to a farm.
  people = [
    resident("a", "young", "town"),
    resident("b", "old", "farm"),
    resident("c", "old", "town"),
  ]
  quotas = village_quotas()[..3] + [quota("area", "farm", 1, 1)]
  lottery = build_lottery(Pool(people, quotas, 2), 1)
  expect lottery.left_out == Map.of_pairs([("c", Reason.fits_no_panel)])
  expect lottery.draw(0) fails :not_announced("c")
  expect lottery.draw(0, ["c"]).members == ["a", "b"]
}

test "those whom the numbers or the budget don't reach are told so" {
  pool = Pool(villagers(), [], 1)
  expect build_lottery(pool, 1, numbers: 4).left_out.values() == [Reason.too_few_numbers; 2]

  // The one panel that's found has someone who lives apart, and the other three can take that seat.
  hurried = build_lottery(pool, 1, budget: 2)
  expect hurried.chances.values() == [0, 0, 2500, 2500, 2500, 2500]
  expect hurried.left_out.values() == [Reason.search_ran_out; 2]
  expect build_lottery(pool, 1, budget: 0) fails :search_ran_out
}

// This many valid panels with nobody in common, so that as many numbers are enough for everyone.
fn pool_of_whole_panels(panels: Int, seed: Int) -> Pool {
  shape = [2, 3, 4, 3, 6, 4, 2]
  var rng = random.new(seed), volunteers = List<Volunteer>(), quotas = List<Quota>()
  for _ in 0..panels {
    var columns = shape.map(values => List.filled_by(12, seat => seat % values))
    for edit column in columns { rng.shuffle(edit column) }
    for seat in 0..12 {
      var traits = Map<Text, Text>()
      for category, column in columns { traits["c{category}"] = "v{column[seat]}" }
      volunteers.push(Volunteer { id: "p{volunteers.size}", traits })
    }
  }

  for category, values in shape {
    seats = 12 / values
    quotas += List.filled_by(values, value => quota("c{category}", "v{value}", seats, seats))
  }

  Pool(volunteers, quotas, 12)
}

test "nobody is told that the numbers were too few when they'd have gone round" {
  lottery = build_lottery(pool_of_whole_panels(5, 1), 1, numbers: 5, budget: 30_000)
  expect Set.of(lottery.left_out.values()).keys() == [Reason.no_number_found]
}

test "when the budget or the numbers run short, those who signed up last lose no more by it" {
  // In the first pool no two are alike, and in the second they all are.
  ids = List.filled_by(6, at => "p{at}")
  volunteers = ids.map(id => Volunteer { id, traits: Map.of_pairs([("name", id)]) })
  pool = Pool(volunteers, each(ids.map(id => quota("name", id, 0, 1)), []), 1)
  (numbers, budget) = each((3, 4), (3, 6), (3, 100))
  var losses = Map.of(ids, id => (id, 0))
  for seed in 0..600 {
    for id, _ in build_lottery(pool, seed, numbers, budget).left_out { losses.increment(id) }
  }

  // No standard deviation here is above 12.3, and this allows four.
  mean = losses.values().sum() / ids.size
  expect mean >= 300 and losses.all((_, count) => (count - mean).abs() <= 49)
}

// There's a volunteer for each mix of four two-way traits, and a panel is any two opposites. So
// nobody is better placed than anyone else, and halves of four people can meet the quotas too.
fn opposites_pool() -> Pool {
  categories = [0, 1, 2, 3]
  volunteers = List.filled_by(16, at => {
    traits = Map.of(categories, category => ("c{category}", "{(at >> category) & 1}"))
    Volunteer { id: "p{at.zero_pad(2)}", traits }
  })

  quotas = categories.flat_map(at => [quota("c{at}", "0", 1, 1), quota("c{at}", "1", 1, 1)])
  Pool(volunteers, quotas, 2)
}

test "where two seats go by lot, an early place or an early id is no advantage" {
  set_time_limit(120s)
  pool = opposites_pool()
  is_refill = each(true, false)
  var wins = Map.of(pool.volunteers.keys(), id => (id, 0))
  for seed in 0..2400 {
    members = if is_refill {
      replace_dropouts(pool, [], [], seed).members
    } else {
      build_lottery(pool, seed, numbers: 1, budget: 40).panels[0].members
    }

    for id in members { wins.increment(id) }
  }

  expect wins.all((_, count) => 235 <= count <= 365)  // That's four standard deviations.
}

// Everything that a volunteer can gain or lose by, with the members of each panel sorted.
fn outcomes(pool: Pool, seed: Int, numbers: Numbers, budget: Size, cap: Int? = none) -> Text {
  lottery = build_lottery(pool, seed, numbers, budget, cap) catch e { return "{e}" }
  listed = lottery.panels.map(panel => (panel.last_number, panel.members.sorted()))
  reasons = lottery.left_out.map((id, reason) => "{id} {reason}").sorted()
  members = lottery.panels[0].members.sorted()
  dropouts = members.first_items(3)
  refill = closest_replacements(pool, members, dropouts, seed).replacements.sorted() catch _ { [] }
  "{listed} {reasons} {lottery.ceiling} {refill}"
}

test "the order of signing up changes nothing" (seed: u32, numbers: u8, budget: u8) {
  pool = crowded_pool(seed)
  var rng = random.new(seed), volunteers = pool.volunteers.values()
  rng.shuffle(edit volunteers)
  reordered = Pool(volunteers, pool.quotas, pool.panel_size)
  expect outcomes(reordered, seed, Int(numbers) + 1, 4 * Int(budget))
    == outcomes(pool, seed, Int(numbers) + 1, 4 * Int(budget))
}

test "an impossible pool fails with the quotas that conflict" {
  young = quota("age", "young", 2, 2)
  no_farms = quota("area", "farm", 0, 0)
  quotas = [young, quota("age", "old", 0, 3), quota("area", "town", 0, 3), no_farms]
  expect build_lottery(Pool(villagers(), quotas, 3), 1) fails :impossible([young, no_farms])
  expect build_lottery(skills_pool(5), 1) fails :impossible([_, _, _])
}

// The pool with only these quotas in force.
fn relaxed(pool: Pool, kept: [Quota]) -> Pool {
  quotas = pool.quotas.map(quota => {
    if kept.has(quota) { quota } else { Quota { ..quota, min: 0, max: pool.panel_size } }
  })

  Pool(pool.volunteers.values(), quotas, pool.panel_size)
}

test "the quotas that are said to conflict do, on any budget, and a full one lists no spare" {
  set_time_limit(120s)
  var conflicts = 0
  for seed in 0..100 {
    // The quotas were set for a panel that's one seat smaller.
    fitting = small_pool(seed)
    pool = Pool(fitting.volunteers.values(), fitting.quotas, fitting.panel_size + 1)
    for budget in [1, 2, 3, 5, 8, 13, 21, 34, 55, default_budget] {
      _ = build_lottery(pool, seed, 1, budget) catch e {
        :impossible(listed) = e else continue
        conflicts += 1
        expect listed.all(quota => pool.quotas.has(quota))
        expect every_panel(relaxed(pool, listed)).is_empty()
        if budget < default_budget { continue }
        for spared in listed {
          expect not every_panel(relaxed(pool, listed.filter(quota => quota != spared))).is_empty()
        }
      }
    }
  }

  expect conflicts > 300
}

test "too few households is impossible whatever the quotas" {
  expect build_lottery(Pool(villagers(), [], each(6, Int.max_value())), 1) fails :impossible([])
  expect build_lottery(Pool([], village_quotas(), 2), 1) fails :impossible([])
}

test "a quota's range may be far beyond the panel's size" {
  huge = Int.max_value()
  old_people = quota("age", "old", 0, huge)
  audit(build_lottery(Pool(villagers(), [old_people, quota("age", "young", 1, huge)], 2), 1, 20))
  too_many = Pool(villagers(), [old_people, quota("age", "young", huge, huge)], 2)
  expect build_lottery(too_many, 1) fails :impossible([Quota { value: "young", .. }])
}

test "a panel's members are in the pool's order, whatever their ids" {
  pool = Pool(villagers()[1..].reversed(), [], 5)
  expect build_lottery(pool, 1).draw(0).members == ["flo", "ed", "di", "cy", "bob"]
}

test "the same seed gives the same list" {
  expect build_lottery(skills_pool(4), 7, 100, 2000).panels
    == build_lottery(skills_pool(4), 7, 100, 2000).panels
}

test "housemates who typed their address alike are accepted, and kept apart" {
  people = [
    resident("Ann", "young", "town", "2 Mill Lane"),
    resident("Bob", "old", "town", "2 Mill Lane"),
    resident("Cy", "young", "town"),
    resident("Di", "old", "town"),
  ]

  lottery = build_lottery(Pool(people, village_quotas()[..2], 2), 2)
  expect lottery.panels.map(panel => panel.members.join(" ")).sorted() == ["Ann Di", "Bob Cy"]
  expect lottery.chances.values() == [5000; 4]
}

test "a lottery may have one number, or a billion" {
  audit(build_lottery(village(), 1, numbers: 1))
  lottery = build_lottery(village(), 1, numbers: 1_000_000_000)
  expect lottery.ceiling == 250_000_000 and lowest_chance(lottery) >= 249_999_990
}

test "swapping leaves enough steps to rule people out of a small pool" {
  seed = each(60584, 62487, 79215, 129650)
  lottery = build_lottery(small_pool(seed), seed, numbers: 30, budget: 1000)
  expect lottery.left_out.all((_, reason) => reason == :fits_no_panel)
}

test "under a cap, the order of signing up changes nothing" (seed: u32, cap: u8, budget: u8) {
  pool = crowded_pool(seed)
  var rng = random.new(seed), volunteers = pool.volunteers.values()
  rng.shuffle(edit volunteers)
  reordered = Pool(volunteers, pool.quotas, pool.panel_size)
  expect outcomes(reordered, seed, 300, 20 * Int(budget), 299 - Int(cap))
    == outcomes(pool, seed, 300, 20 * Int(budget), 299 - Int(cap))
}
