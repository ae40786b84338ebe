// Shares the numbers among known panels, as a linear program. Each row is some people, whose seats
// have to come to between a floor and a cap.
import random { Rng }
import ./budget { Budget, steps_for }
import ./mix { Entry, Mix }
import ./model { Model }
import ./simplex { Choice, Group, Obstacle, Outcome, Program, Simplex }

// How many solutions in a row may be lost in rounding to whole numbers, before a search gives up.
pub const rounding_tries = 20

// The solver can't tell apart amounts that are much closer than one part in this many.
pub const finest_division = 100_000

// For each row, the fewest and the most seats that it may get from this many numbers.
pub data Wants { floors: List<Int>, caps: List<Int>, numbers: Int }

// The seats that a row may have on average: from its floor, to this much more.
pub data Band { floor: F64, width: F64 }

// What's left to meet, once some numbers have given each row these seats.
pub fn Wants.after(self, seats: [Int], numbers: Int) -> Wants {
  Wants {
    floors: List.filled_by(seats.size, row => max(@floors[row] - seats[row], 0)),
    caps: List.filled_by(seats.size, row => @caps[row] - seats[row]),
    numbers: @numbers - numbers,
  }
}

// Where each row is one person, those whose chance is below their floor or above their cap.
pub fn Wants.outside(self, mix: Mix) -> List<Size> {
  everyone: List<Size> = List.filled_by(mix.chances.size, person => person)
  everyone.filter(person => not (@floors[person] <= mix.chances[person] <= @caps[person]))
}

// `sizes` has the people in each row. Returns none if a row's cap is in the way of its own floor.
pub fn Wants.bands(self, sizes: [Int]) -> List<Band>? {
  var bands = List<Band>()
  for row, size in sizes {
    is_capped = @caps[row] < size * @numbers
    if is_capped and @caps[row] < @floors[row] { return none }
    width = if is_capped { F64(@caps[row] - @floors[row]) / F64(@numbers) } else { F64(size) }
    bands.push(Band { floor: F64(@floors[row]) / F64(@numbers), width })
  }

  bands
}

// A panel is given as the row of each member. The first group shares the numbers among the panels.
// Then each row has a group that tops it up to the end of its band, which it can only do from
// inside.
pub fn weigh(
  model: Model,
  panels: [List<Size>],
  bands: [Band],
  numbers: Int,
  edit rng: Rng,
  edit budget: Budget,
) -> Outcome {
  var program = Program {
    choices: panels.map(rows => Choice { group: 0, rows }),
    groups: [Group { first: 0, end: panels.size }],
  }

  for row in 0..bands.size { program.add_group([[row]]) }

  // Any solution will do, and with other prices the next may round better.
  prices = program.choices.map(_ => rng.float())

  // With many numbers, the shares are scaled up so that one number can't pass for a rounding error.
  scale = F64(numbers.ceil_div(finest_division))
  capacities = [scale] + bands.map(band => band.width * scale)
  totals = bands.map(band => (band.floor + band.width) * scale)
  var simplex = Simplex(program, capacities, totals, prices, prices.map(_ => true))

  steps = pivot_steps(model, bands.size, panels.size)
  match budget.in_units(steps, (edit pivots) => simplex.solve(program, edit pivots)) {
    :solved(amounts) => :solved(amounts.map(amount => amount / scale))
    :blocked(obstacle) => :blocked(Obstacle { ..obstacle, shortfall: obstacle.shortfall / scale })
    :unfinished => :unfinished
  }
}

// A pivot goes over the matrix and every panel.
pub fn pivot_steps(model: Model, rows: Size, panels: Size) -> Int {
  steps_for(rows * rows + panels * model.panel_size, model.people.size)
}

// The whole numbers in the panels' weights, or if there are none, one for the heaviest panel.
pub fn whole_parts(panels: [List<Size>], weights: [F64], numbers: Int) -> List<Entry>? {
  var wholes = weights.map(weight => (weight + 1e-6).floor().to_int_clamped(0, numbers))
  if wholes.sum() == 0 { wholes[try weights.find_max_by(weight => weight)] = 1 }
  entries = List.filled_by(wholes.size, at => Entry { members: panels[at], weight: wholes[at] })
  entries.filter(entry => entry.weight > 0)
}
