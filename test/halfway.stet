// Gives the towns in README.md's table a cap halfway between the least possible and all the
// numbers.
import random
import sortition { Pool, Quota, Volunteer }
import ./check { check }

fn figure_for(pool: Pool, cap: Int) -> Int {
  _ = sortition.build_lottery(pool, 1, cap: cap) catch :cap_too_low(least) { return least }
  panic("a cap of {cap} was met")
}

// This is `town` in src/samples.tests, as README.md's table has it. A script can't import that.
fn town(count: Int, size: Int, slack: Int) -> Pool {
  shape = [2, 4, 3, 5, 3, 2, 6]
  var rng = random.new(1), volunteers = List<Volunteer>(), quotas = List<Quota>(), home = 0
  eagerness = shape.map(values => List.filled_by(values, _ => 1.0 + 3.0 * rng.float()))
  for id in 0..count {
    var traits = Map<Text, Text>()
    for category, weights in eagerness {
      traits["c{category}"] = "v{rng.weighted(weights) else panic("the weights are positive")}"
    }

    if not rng.chance(0.15) { home += 1 }
    volunteers.push(Volunteer { id: "p{id}", traits, household: "h{home}" })
  }

  for category, values in shape {
    for value in 0..values {
      seats = size / values + Int(value < size % values)
      quotas.push(Quota {
        category: "c{category}",
        value: "v{value}",
        min: seats - slack,
        max: seats + slack,
      })
    }
  }

  Pool(volunteers, quotas, size)
}

fn check_halfway(pool: Pool) {
  cap = (figure_for(pool, 1) + 10_000) / 2
  lottery = sortition.build_lottery(pool, 1, cap: cap)
  lowest = lottery.chances.values().min() else panic("there are volunteers")
  Console.print("cap {cap}, lowest chance {lowest}, ceiling {lottery.ceiling}")
  check(lottery.chances.values().max() == cap, "the highest chance is the cap")
  check(lottery.ceiling * 98 <= lowest * 100 <= lottery.ceiling * 100, "the lowest is within 2%")
}

fn main() {
  check_halfway(town(200, 30, 1))
  check_halfway(town(2000, 110, 0))
}
