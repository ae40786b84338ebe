// Runs a pool the size of a national assembly's through the built package, as a user would.
import random
import sortition { Pool, Quota, Volunteer }
import ./check { check }

const volunteer_count = 2000
const panel_size = 110

// How many values each category has. Each value should get an even part of the seats.
const shape: List<Int> = [2, 4, 3, 5, 3, 2, 6]

fn lopsided_pool() -> Pool {
  var rng = random.new(1), quotas = List<Quota>(), volunteers = List<Volunteer>(), home = 0
  for category, values in shape {
    for value in 0..values {
      seats = panel_size / values
      quotas.push(Quota { category: "c{category}", value: "v{value}", min: seats, max: seats + 1 })
    }
  }

  for id in 0..volunteer_count {
    // The larger of two rolls favors the later values.
    var traits = Map<Text, Text>()
    for category, values in shape {
      traits["c{category}"] = "v{max(rng.below(values), rng.below(values))}"
    }

    if not rng.chance(0.15) { home += 1 }
    volunteers.push(Volunteer { id: "p{id}", traits, household: "h{home}" })
  }

  Pool(volunteers, quotas, panel_size)
}

fn main() {
  pool = lopsided_pool()
  lottery = sortition.build_lottery(pool, 1)
  lowest = lottery.chances.values().min() else panic("there are volunteers")
  Console.print("{lottery.panels.size} panels, lowest chance {lowest}, ceiling {lottery.ceiling}")
  check(lottery.left_out.is_empty(), "everyone has a chance")
  check(lottery.ceiling >= lowest >= lottery.ceiling * 97 / 100, "the lowest is near the ceiling")

  var seatings = Map<Text, Int>()
  for number in 0..lottery.numbers {
    for id in lottery.draw(number).members { seatings.increment(id) }
  }

  check(seatings == lottery.chances, "the chances are each person's share of the numbers")

  check_replacements(pool, lottery.draw(1234).members)
}

fn check_replacements(pool: Pool, members: [Text]) {
  for dropout in members.first_items(10) {
    stayers = members.filter(id => id != dropout)
    suitable =
      pool.volunteers.keys().filter(id => id != dropout and pool.allows(copy stayers + [id]))
    refill = sortition.replace_dropouts(pool, members, [dropout], 1) catch :impossible {
      check(suitable.is_empty(), "nobody could take the seat")
      continue
    }

    check(suitable.has(refill.replacements[0]), "the replacement is suitable")
  }

  refill = sortition.closest_replacements(pool, members, members.last_items(10), 1)
  check(refill.replacements.size == 10, "ten seats are refilled")
  Console.print("replacing ten members misses {refill.missed.size} quotas")
}
