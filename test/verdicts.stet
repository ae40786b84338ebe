// Plants facts in a pool that's too large to list the panels of, and expects the built package to
// find them. A false verdict is ruled out by proof, but rounding errors could still spoil an
// argument, and leave the answer as :search_ran_out.
import random
import sortition { Pool, Quota, Volunteer }
import ./check { check }

const volunteer_count = 10_000
const panel_size = 210
const shape: List<Int> = [2, 3, 5, 7, 6]

// Every farmer is rural. A few rural volunteers aren't farmers.
fn volunteers() -> List<Volunteer> {
  var rng = random.new(1), people = List<Volunteer>(), home = 0
  for id in 0..volunteer_count {
    var traits = Map<Text, Text>()
    for category, values in shape {
      traits["c{category}"] = "v{max(rng.below(values), rng.below(values))}"
    }

    is_farmer = rng.chance(0.1)
    traits["farmer"] = "{is_farmer}"
    traits["rural"] = "{is_farmer or rng.chance(0.005)}"
    if not rng.chance(0.15) { home += 1 }
    people.push(Volunteer { id: "p{id}", traits, household: "h{home}" })
  }

  people
}

fn pool_with(planted: [Quota]) -> Pool {
  var quotas = List<Quota>()
  for category, values in shape {
    for value in 0..values {
      seats = panel_size / values
      quotas.push(Quota { category: "c{category}", value: "v{value}", min: seats, max: seats })
    }
  }

  free = planted.map(quota => Quota { ..quota, value: "false", min: 0, max: panel_size })
  Pool(volunteers(), quotas + planted + free, panel_size)
}

fn farmers_at_least(seats: Int) -> Quota {
  Quota { category: "farmer", value: "true", min: seats, max: panel_size }
}

fn rural_at_most(seats: Int) -> Quota {
  Quota { category: "rural", value: "true", min: 0, max: seats }
}

fn check_conflict() {
  conflict: List<Quota> = [farmers_at_least(6), rural_at_most(5)]
  pool = pool_with(conflict)
  _ = sortition.build_lottery(pool, 1) catch :impossible(quotas) {
    check(quotas == conflict, "just the two planted quotas are listed")
    return
  }

  panic("six farmers fit in five rural seats")
}

// The farmers need all five rural seats, and sharing so few makes theirs the lowest chance.
fn check_left_out_and_ceiling() {
  pool = pool_with([farmers_at_least(5), rural_at_most(5)])
  numbers = 1_000_000_000
  lottery = sortition.build_lottery(pool, 1, numbers, budget: 60_000)
  var farmers = 0
  for id, volunteer in pool.volunteers {
    is_farmer = volunteer.traits["farmer"] == "true"
    if is_farmer { farmers += 1 }
    if volunteer.traits["rural"] == "true" and not is_farmer {
      check(lottery.left_out.get(id) == :fits_no_panel, "{id} is told that they fit no panel")
    } else {
      check(not lottery.left_out.has(id), "{id} has a chance")
    }
  }

  Console.print("{lottery.left_out.size} left out, {farmers} farmers, ceiling {lottery.ceiling}")
  check(lottery.ceiling == 5 * numbers / farmers, "the ceiling is a farmer's share of five seats")
}

// With no rural seats, nobody rural may replace a dropout, even when nobody else is left.
fn check_barred_replacements() {
  pool = pool_with([farmers_at_least(5), rural_at_most(0)])
  townsfolk = pool.volunteers.keys().filter(id => pool.volunteers[id].traits["rural"] == "false")
  members = sortition.closest_replacements(pool, [], [], 1).members
  check(
    members.all(id => townsfolk.has(id)),
    "nobody rural is brought in to meet the farmers' quota",
  )

  stayers = members[1..]
  withdrawn = townsfolk.filter(id => not stayers.has(id))
  _ = sortition.closest_replacements(pool, members, withdrawn, 1) catch :impossible { return }
  panic("only rural volunteers are left for the last seat")
}

// Six farmers can't fit in no rural seats, so there's only a panel once the farmers are waived.
fn check_waivers() {
  pool = pool_with([farmers_at_least(6), rural_at_most(0)])
  refill = sortition.replace_dropouts(pool, [], [], 1, waived: ["farmer"])
  check(refill.missed == [farmers_at_least(6)], "just the farmers' quota is missed")

  everything = pool.quotas.map(quota => quota.category)
  members = sortition.replace_dropouts(pool, [], [], 1, waived: everything).members
  check(members.all(id => pool.volunteers[id].traits["rural"] == "false"), "a waiver lifts no bar")

  _ = sortition.replace_dropouts(pool, [], [], 1, waived: ["rural"]) catch :impossible { return }
  panic("every farmer is barred, even with the rural quotas waived")
}

fn check_two_spellings() {
  late = Volunteer { id: "late", traits: Map(), household: "H5000 " }
  _ = Pool(volunteers() + [late], [], panel_size) catch e {
    check(e is :household_typed_two_ways(_, "h5000", "late", "H5000 "), "the planted pair is named")
    return
  }

  panic("one household is typed in two ways")
}

fn main() {
  check_two_spellings()
  check_barred_replacements()
  check_waivers()
  check_conflict()
  check_left_out_and_ceiling()
}
