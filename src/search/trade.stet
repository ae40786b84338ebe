// Raises chances that no move between two panels can. Such a move may have to cost someone who's
// worse off, where several at once would make it up to them. So this weighs all the known panels
// afresh, as a linear program with a row for each person.
import random { Rng }
import ./budget { Budget }
import ./finder { find_panel_above, usual_steps }
import ./mix { Entry, Mix }
import ./model { Model, Terms }
import ./simplex { Choice, Group, Outcome, Program, Simplex, tolerance }

// How many solutions in a row may be lost in rounding to whole numbers, before a raise ends.
const rounding_tries = 20

// The solver can't tell apart shares that are much closer than one part in this many.
const finest_division = 100_000

// The search for a panel that gets past an obstacle may take as long as finding this many panels.
const panel_effort = 5

// Raises everyone's chance together, and leaves behind each who can't be raised even alone.
pub fn trade_up(
  model: Model,
  edit mix: Mix,
  ideal: [F64],
  cap: Int,
  edit rng: Rng,
  edit budget: Budget,
) {
  if cap < mix.numbers() or budget.left < fewest_steps(model, mix) { return }

  var known = mix.entries.map(entry => entry.members)
  var rising = model.everyone().filter(person => ideal[person] > 0.0)
  while not rising.is_empty() and not budget.is_spent() and not is_near(mix, ideal) {
    _ = raise(model, edit mix, edit known, rising, edit rng, edit budget)
    lowest = rising.min_by(person => mix.chances[person]) else panic("someone is rising")
    if not raise(model, edit mix, edit known, [lowest], edit rng, edit budget) {
      rising.retain(person => person != lowest)
    }
  }
}

// How many steps the earlier stages should leave for trades, since with many numbers they can use
// any budget up on tiny moves. It's none in a large pool, where trades wouldn't get far.
pub fn steps_to_save(model: Model, mix: Mix, budget: Budget) -> Int {
  if budget.left / 30 >= fewest_steps(model, mix) { budget.left / 2 } else { 0 }
}

// Each person takes at least one program, which has about a pivot for each person.
fn fewest_steps(model: Model, mix: Mix) -> Int {
  model.people.size * model.people.size * pivot_steps(model, mix.entries.size)
}

// Whether nobody is more than a number short of their ideal share, once that's rounded down.
fn is_near(mix: Mix, ideal: [F64]) -> Bool {
  numbers = F64(mix.numbers())
  for person, chance in mix.chances {
    if F64(chance + 2) <= ideal[person] * numbers { return false }
  }

  true
}

// Raises the lowest chance among these people, at the cost of only those who stay at least as high.
// Returns whether it rose.
fn raise(
  model: Model,
  edit mix: Mix,
  edit known: List<List<Size>>,
  people: [Size],
  edit rng: Rng,
  edit budget: Budget,
) -> Bool {
  start = lowest_chance(mix, people)

  // Usually they can't gain at all, so the least gain that the solver can see is tried first.
  least = mix.numbers().ceil_div(finest_division)
  var gain = least, most = mix.numbers() - start, tries = 0
  while most >= least and tries < rounding_tries and not budget.is_spent() {
    goal = lowest_chance(mix, people) + gain
    var floors = mix.chances.map(chance => min(chance, goal))
    for person in people { floors[person] = goal }
    match weigh_above(model, edit known, floors, mix.numbers(), edit rng, edit budget) {
      some(weights) => {
        tries += 1
        rounded =
          round_off(model, edit known, weights, floors, mix.numbers(), edit rng, edit budget)
        if rounded is some(traded) and traded.is_fairer_than(mix) {
          (mix, most, tries) = (traded, most - gain, 0)
        }
      }
      none => most = gain - 1
    }

    gain = rng.between(least, max(most, least))
  }

  lowest_chance(mix, people) > start
}

fn lowest_chance(mix: Mix, people: [Size]) -> Int {
  people.map(person => mix.chances[person]).min() else panic("there's someone to raise")
}

// Hands out the whole numbers in the weights, and then weighs the few that are left again, so that
// those who lost by the rounding get them. Returns none if that leaves no way to meet the floors.
fn round_off(
  model: Model,
  edit known: List<List<Size>>,
  take first_weights: List<F64>,
  floors: [Int],
  numbers: Int,
  edit rng: Rng,
  edit budget: Budget,
) -> Mix? {
  var entries = List<Entry>(), weights = first_weights
  loop {
    var wholes = weights.map(weight => (weight + 1e-6).floor().to_int_clamped(0, numbers))
    if wholes.sum() == 0 { wholes[try weights.find_max_by(weight => weight)] = 1 }
    for at, weight in wholes {
      if weight > 0 { entries.push(Entry { members: known[at], weight }) }
    }

    mix = Mix.of_entries(floors.size, entries)
    left = numbers - mix.numbers()
    if left <= 0 {
      return if left == 0 { mix } else { none }
    }

    owed = List.filled_by(floors.size, person => max(floors[person] - mix.chances[person], 0))
    weights = try weigh_above(model, edit known, owed, left, edit rng, edit budget)
  }
}

// A part of the numbers for each known panel, maybe in fractions, that gives everyone their floor.
// It adds to the known panels while they aren't enough, and returns none when it finds no more that
// would help.
fn weigh_above(
  model: Model,
  edit known: List<List<Size>>,
  floors: [Int],
  numbers: Int,
  edit rng: Rng,
  edit budget: Budget,
) -> List<F64>? {
  shares = floors.map(floor => F64(floor) / F64(numbers))
  loop {
    match solve_with(model, known, shares, edit rng, edit budget) {
      :solved(amounts) => return amounts[..known.size].map(share => share * F64(numbers))
      :blocked(obstacle) => {
        better = try better_panel(model, known, obstacle.weights, edit rng, edit budget)
        known.push(better)
      }
      :unfinished => return none
    }
  }
}

// The first group shares the numbers among the panels. Then each person has a group that tops their
// row up to one more than their floor, which it can only do if they have that floor.
fn solve_with(
  model: Model,
  panels: [List<Size>],
  floors: [F64],
  edit rng: Rng,
  edit budget: Budget,
) -> Outcome {
  var program = Program {
    choices: panels.map(rows => Choice { group: 0, rows }),
    groups: [Group { first: 0, end: panels.size }],
  }

  for person in 0..floors.size { program.add_group([[person]]) }

  // Any solution will do, and with other prices the next may round better.
  prices = program.choices.map(_ => rng.float())
  capacities = program.groups.map(_ => 1.0)
  totals = floors.map(floor => floor + 1.0)
  var simplex = Simplex(program, capacities, totals, prices, prices.map(_ => true))

  steps = pivot_steps(model, panels.size)
  budget.in_units(steps, (edit pivots) => simplex.solve(program, edit pivots))
}

// A pivot goes over the matrix and every panel, and some 20 of those entries make a person's part
// of a step.
fn pivot_steps(model: Model, panels: Size) -> Int {
  people = model.people.size
  1 + (people + panels * model.panel_size / people) / 20
}

// A panel whose members weigh more than those of any known one.
fn better_panel(
  model: Model,
  known: [List<Size>],
  weights: [F64],
  edit rng: Rng,
  edit budget: Budget,
) -> List<Size>? {
  largest = try weights.max()

  // The noise breaks ties, and adds less than the tolerance to a panel's price.
  noise = tolerance / F64(model.panel_size)
  prices = weights.map(weight => weight / largest + noise * rng.float())
  best = try known.map(members => members.sum(person => prices[person])).max()
  budget.at_most(panel_effort * usual_steps(model), (edit part) => {
    find_panel_above(model, Terms {}, prices, best + tolerance, edit part)
  })
}
