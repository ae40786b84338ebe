// What a lottery publishes, and what those with no chance are told.
import random
import sortition { Pool, Quota, Reason, Volunteer, build_lottery }
import ../src/samples {
  every_panel, pool_of_5, quota, resident, skills_pool, small_pool, village, village_quotas,
  villagers,
}
import ./audit { audit, listing, lowest_chance }

// The list.

test "the list gives each panel a range of the numbers, and no other number can be drawn" {
  lottery = build_lottery(pool_of_5(), 1, numbers: 10)
  expect listing(lottery) == ["0-1 A D E", "2-3 A B E", "4-5 A C E", "6-9 B C D"]
  expect ("{lottery.draw(10)}" catch e { "{e}" }) == "10 isn't one of the numbers 0 to 9"
}

test "a trait that has no quotas doesn't change the list" {
  plain = pool_of_5()
  var volunteers = plain.volunteers.values()
  for edit person in volunteers {
    if person.id is "A" | "C" { person.traits["job"] = "baker" }
  }

  expect build_lottery(Pool(volunteers, plain.quotas, 3), 1, numbers: 10).panels
    == build_lottery(plain, 1, numbers: 10).panels
}

test "a panel's members are in the pool's order, whatever their ids" {
  pool = Pool(villagers()[1..].reversed(), [], 5)
  expect build_lottery(pool, 1).draw(0).members == ["flo", "ed", "di", "cy", "bob"]
}

test "the same seed gives the same list" {
  expect build_lottery(skills_pool(4), 7, 100, 2000).panels
    == build_lottery(skills_pool(4), 7, 100, 2000).panels
}

test "a lottery may have one number, or a billion" {
  audit(build_lottery(village(), 1, numbers: 1))
  lottery = build_lottery(village(), 1, numbers: 1_000_000_000)
  expect lottery.ceiling == 250_000_000 and lowest_chance(lottery) >= 249_999_990
}

test "a quota's range may be far beyond the panel's size" {
  huge = Int.max_value()
  old_people = quota("age", "old", 0, huge)
  audit(build_lottery(Pool(villagers(), [old_people, quota("age", "young", 1, huge)], 2), 1, 20))
  too_many = Pool(villagers(), [old_people, quota("age", "young", huge, huge)], 2)
  expect build_lottery(too_many, 1) fails :impossible([Quota { value: "young", .. }])
}

test "however small the budget, nothing false is published" (seed: u32, budget: u8, numbers: u8) {
  pool = small_pool(seed)
  panels = every_panel(pool)
  lottery = build_lottery(pool, seed, Int(numbers % 20) + 1, budget) catch e {
    expect e is :search_ran_out or panels.is_empty()
    return
  }

  audit(lottery)
  for person, id in pool.volunteers.keys() {
    fits = panels.any(panel => panel.has(person))
    if lottery.left_out.get(id) == :fits_no_panel { expect not fits }
    if lottery.left_out.get(id) is some(:too_few_numbers | :no_number_found) { expect fits }
  }
}

// Those with no chance.

test "everyone who fits a panel has a chance, and the rest are named" (seed: u32) {
  pool = small_pool(seed)
  panels = every_panel(pool)
  if panels.is_empty() {
    expect build_lottery(pool, seed) fails :impossible(_)
    return
  }

  lottery = build_lottery(pool, seed, numbers: 30, budget: 1000)
  audit(lottery)
  for person, id in pool.volunteers.keys() {
    expected: Reason? = if panels.any(panel => panel.has(person)) { none } else { :fits_no_panel }
    expect lottery.left_out.get(id) == expected
  }

  expect lottery.chances.any((_, chance) => 0 < chance <= lottery.ceiling)
}

test "a volunteer whom two quotas shut out between them is named" {
  // The young seat has to go to a town, so the old one has to go to a farm.
  people = [
    resident("a", "young", "town"),
    resident("b", "old", "farm"),
    resident("c", "old", "town"),
  ]
  quotas = village_quotas()[..3] + [quota("area", "farm", 1, 1)]
  lottery = build_lottery(Pool(people, quotas, 2), 1)
  expect lottery.left_out == Map.of_pairs([("c", Reason.fits_no_panel)])
  expect lottery.draw(0) fails :not_announced("c")
  expect lottery.draw(0, ["c"]).members == ["a", "b"]
}

test "swapping leaves enough steps to rule people out of a small pool" {
  seed = each(60584, 62487, 79215, 129650)
  lottery = build_lottery(small_pool(seed), seed, numbers: 30, budget: 1000)
  expect lottery.left_out.all((_, reason) => reason == :fits_no_panel)
}

test "those whom the numbers or the budget don't reach are told so" {
  pool = Pool(villagers(), [], 1)
  expect build_lottery(pool, 1, numbers: 4).left_out.values() == [Reason.too_few_numbers; 2]

  // The one panel that's found has someone who lives apart, and the other three can take that seat.
  hurried = build_lottery(pool, 1, budget: 2)
  expect hurried.chances.values() == [0, 0, 2500, 2500, 2500, 2500]
  expect hurried.left_out.values() == [Reason.search_ran_out; 2]
  expect build_lottery(pool, 1, budget: 0) fails :search_ran_out
}

// This many valid panels with nobody in common, so that as many numbers are enough for everyone.
fn pool_of_whole_panels(panels: Int, seed: Int) -> Pool {
  shape = [2, 3, 4, 3, 6, 4, 2]
  var rng = random.new(seed), volunteers = List<Volunteer>(), quotas = List<Quota>()
  for _ in 0..panels {
    var columns = shape.map(values => List.filled_by(12, seat => seat % values))
    for edit column in columns { rng.shuffle(edit column) }
    for seat in 0..12 {
      var traits = Map<Text, Text>()
      for category, column in columns { traits["c{category}"] = "v{column[seat]}" }
      volunteers.push(Volunteer { id: "p{volunteers.size}", traits })
    }
  }

  for category, values in shape {
    seats = 12 / values
    quotas += List.filled_by(values, value => quota("c{category}", "v{value}", seats, seats))
  }

  Pool(volunteers, quotas, 12)
}

test "nobody is told that the numbers were too few when they'd have gone round" {
  lottery = build_lottery(pool_of_whole_panels(5, 1), 1, numbers: 5, budget: 30_000)
  expect Set.of(lottery.left_out.values()).keys() == [Reason.no_number_found]
}
