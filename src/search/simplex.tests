// Three groups each choose between nothing and two of three rows.
fn triangle() -> Program {
  var choices = List<Choice>(), groups = List<Group>()
  for group in 0..3 {
    groups.push(Group { first: choices.size, end: choices.size + 2 })
    choices.push(Choice { group, rows: [] })
    choices.push(Choice { group, rows: [group, (group + 1) % 3] })
  }

  Program { choices, groups }
}

fn start(program: Program, totals: [F64], prices: [F64]) -> Simplex {
  Simplex(program, program.groups.map(_ => 1.0), totals, prices, prices.map(_ => true))
}

fn solve(edit simplex: Simplex, program: Program, steps: Int = 100) -> Outcome {
  var budget = Budget(steps)
  simplex.solve(program, edit budget)
}

test "a solution may be in fractions" {
  var simplex = start(triangle(), [1.0, 1.0, 1.0], [0.0; 6])
  expect solve(edit simplex, triangle(), steps: 1) == :unfinished
  expect solve(edit simplex, triangle()) == :solved([0.5; 6])
}

test "totals that are out of reach have an obstacle" {
  var simplex = start(triangle(), [2.0, 2.0, 3.0], [0.0; 6])
  expect solve(edit simplex, triangle()) is :blocked(obstacle) and obstacle.shortfall > 0.0
}

test "the best price wins, and then the next best as each is banned" {
  choices = List.filled_by(3, _ => Choice { group: 0, rows: [0] }) + [Choice { group: 0, rows: [] }]
  program = Program { choices, groups: [Group { first: 0, end: 4 }] }
  var simplex = start(program, [0.25], [2.0, 3.0, 1.0, 9.0])
  expect solve(edit simplex, program) == :solved([0.0, 0.25, 0.0, 0.75])
  simplex.ban(program, 1)
  expect solve(edit simplex, program) == :solved([0.25, 0.0, 0.0, 0.75])
  simplex.ban(program, 3)
  expect solve(edit simplex, program) is :blocked(_)
}

data Offer { in_row: [Bool; 4], price: u8, units: u8 }

// The totals come from a known way to divide the capacities, so a solution exists.
test "it finds a solution that's no worse than a known one" (offers: List<[Offer; 3]>) {
  var choices = List<Choice>(), groups = List<Group>(), capacities = List<F64>()
  var prices = List<F64>(), totals = List.filled(4, 0.0), known_value = 0.0
  for group, three in offers {
    groups.push(Group { first: choices.size, end: choices.size + 3 })
    capacities.push(0.0)
    for offer in three {
      var rows = List<Size>()
      for row in 0..4 {
        if offer.in_row[row] { rows.push(row) }
      }

      amount = F64(offer.units) / 256.0
      for row in rows { totals[row] += amount }
      capacities[group] += amount
      known_value += amount * F64(offer.price)
      prices.push(F64(offer.price))
      choices.push(Choice { group, rows })
    }
  }

  program = Program { choices, groups }
  var simplex = Simplex(program, capacities, totals, prices, prices.map(_ => true))
  :solved(amounts) = solve(edit simplex, program) else panic("a solution exists")
  expect amounts.all(amount => amount >= -tolerance)
  expect math.dot(amounts, prices) >= known_value - 1e-6
  for at, group in groups {
    expect (math.sum(amounts[group.first..group.end]) - capacities[at]).abs() < 1e-9
  }
}
