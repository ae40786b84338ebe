// Fills a panel with fractions of people, each of whom has a share between a floor and the cap.
import math
import random { Rng }
import ../evidence/argument { Bound }
import ./budget { Budget, steps_for }
import ./cap { Cap }
import ./cover { Standing }
import ./model { Model }
import ./simplex { Obstacle, Outcome, Program, Simplex, sum_rows, tolerance }

// Why the panel can't be filled: the model's rows, with these weights, fall short by `shortfall`. A
// person's price is how fast a lower floor for them would mend that, or if it's negative, a higher
// cap.
pub data Squeeze { weights: List<F64>, prices: List<F64>, shortfall: F64 }

// The evidence in a squeeze that was found under a cap.
pub fn Squeeze.bound(self, model: Model) -> Bound {
  largest = @prices.map(price => price.abs()).max() else panic("a panel has members")
  weights = @weights.map(weight => weight / largest)
  model.bound(@prices.map(price => price / largest), [:bounded(weights)])
}

pub type Filling = filled | blocked(Squeeze) | unfinished

pub type Fractions {
  is_allowed: List<Bool>,
  // The households that have a row, in the order of those rows, which follow the model's.
  watched: List<Size> = [],
}

pub fn Fractions.new(standings: [Standing]) -> Fractions {
  Fractions { is_allowed: standings.map(standing => standing != :ruled_out) }
}

// The floors are shares of a seat.
pub fn Fractions.fill(
  edit self,
  model: Model,
  floors: [F64],
  cap: Cap,
  edit rng: Rng,
  edit budget: Budget,
) -> Filling {
  if cap.binds() {
    return @fill_within(model, floors, cap.share(), edit rng, edit budget)
  }

  // Each person gets their floor, and the model's program fills the panel from what's left.
  var capacities = copy model.capacities, totals = copy model.totals
  var is_allowed = model.program.choices.map(_ => true)
  for at, person in model.people {
    choice = model.program.choices[person.choice]
    capacities[choice.group] -= floors[at]
    for row in choice.rows { totals[row] -= floors[at] }
    is_allowed[person.choice] = @is_allowed[at]
  }

  // Any solution will do, so the prices only break ties.
  prices = model.program.choices.map(_ => rng.float())
  var simplex = Simplex(model.program, capacities, totals, prices, is_allowed)
  match simplex.solve(model.program, edit budget) {
    :solved(_) => :filled
    :blocked(Obstacle { weights, shortfall, regrets }) => {
      :blocked(Squeeze { weights, shortfall, prices: model.people.map(one => regrets[one.choice]) })
    }
    :unfinished => :unfinished
  }
}

// What holds the highest chance up, if the budget lets any be found. This starts with a cap that's
// too low, and comes up to the one at which each obstacle in turn would vanish.
pub fn highest_squeeze(
  model: Model,
  standings: [Standing],
  edit rng: Rng,
  edit budget: Budget,
) -> Squeeze? {
  floors = standings.map(_ => 0.0)
  var fractions = Fractions(standings), most = 0.0, last: Squeeze? = none
  while most < 1.0
      and fractions.fill_within(model, floors, most, edit rng, edit budget) is :blocked(squeeze) {
    rate = -math.sum_of(squeeze.prices, price => min(price, 0.0))
    if rate <= 0.0 { break }
    most += squeeze.shortfall / rate
    last = squeeze
  }

  last
}

// The model's program can't hold a cap, as a household's group may give its whole seat to one
// member. So here each person is a group, and a household gets a row once a solution overfills it.
// `most` is the share of a seat that anyone may have.
fn Fractions.fill_within(
  edit self,
  model: Model,
  floors: [F64],
  most: F64,
  edit rng: Rng,
  edit budget: Budget,
) -> Filling {
  loop {
    program = @program(model)
    amounts = match @solve(model, program, floors, most, edit rng, edit budget) {
      :solved(amounts) => amounts
      :blocked(obstacle) => return :blocked(@squeeze(model, program, obstacle))
      :unfinished => return :unfinished
    }

    watched = @watched.size
    for at, household in model.households {
      seats = household.sum(person => floors[person] + amounts[program.groups[person].first])
      if seats > 1.0 + tolerance { @watched.push_unique(at) }
    }

    if @watched.size == watched { return :filled }
  }
}

// There's a group for each person, then one to take up the room in each quota and watched
// household.
fn Fractions.program(self, model: Model) -> Program {
  var rows = model.everyone().map(person => model.choice_of(person).rows)
  for at, household in @watched {
    for person in model.households[household] { rows[person].push(model.row_count() + at) }
  }

  var program = Program { choices: [], groups: [] }
  for own in rows { program.add_group([own]) }
  for row in model.quota_rows() { program.add_group([[row]]) }
  for at in 0..@watched.size { program.add_group([[model.row_count() + at]]) }
  program
}

fn Fractions.solve(
  self,
  model: Model,
  program: Program,
  floors: [F64],
  most: F64,
  edit rng: Rng,
  edit budget: Budget,
) -> Outcome {
  seats = @watched.map(_ => 1.0)
  rooms =
    model.everyone().map(person => if @is_allowed[person] { most - floors[person] } else { 0.0 })
  capacities = rooms + model.quota_rows().map(row => model.ranges[row].room()) + seats
  var totals = model.totals + seats
  for person, floor in floors {
    for row in program.choices[program.groups[person].first].rows { totals[row] -= floor }
  }

  prices = program.choices.map(_ => rng.float())
  var simplex = Simplex(program, capacities, totals, prices, prices.map(_ => true))

  // A pivot costs more for the households' rows of the matrix.
  steps = steps_for(@watched.size * totals.size, model.people.size)
  budget.in_units(steps, (edit pivots) => simplex.solve(program, edit pivots))
}

fn Fractions.squeeze(self, model: Model, program: Program, obstacle: Obstacle) -> Squeeze {
  prices = model.everyone().map(person => {
    if not @is_allowed[person] { return 0.0 }
    -sum_rows(obstacle.weights, program.choices[program.groups[person].first])
  })

  Squeeze { weights: obstacle.weights[..model.row_count()], prices, shortfall: obstacle.shortfall }
}
