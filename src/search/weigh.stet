// Shares the numbers among known panels, as a linear program, and adds panels while those aren't
// enough. Each row is some people, whose seats have to come to between a floor and a cap.
import random { Rng }
import ../evidence/argument { Argument }
import ./budget { Budget, steps_for }
import ./mix { Entry, Mix }
import ./model { Model }
import ./simplex { Choice, Group, Obstacle, Outcome, Program, Simplex }
import ./supply { Supply }

// How many solutions in a row may be lost in rounding to whole numbers, before a search gives up.
pub const rounding_tries = 20

// The solver can't tell apart amounts that are much closer than one part in this many.
pub const finest_division = 100_000

// For each row, the fewest and the most seats that it may get from this many numbers.
pub data Wants { floors: List<Int>, caps: List<Int>, numbers: Int }

// The seats that a row may have on average: from its floor, to this much more.
pub data Band { floor: F64, width: F64 }

// Why no panels would do: at these prices, one for each person, the best falls short by
// `shortfall`. The argument is the supply's, that no other panel is better.
pub data Blockage { prices: List<F64>, shortfall: F64, argument: Argument }

// A solution has a part of the numbers for each known panel, maybe in fractions.
pub type Weighing = solved(List<F64>) | blocked(Blockage) | unfinished

pub type Weigher {
  // For each person, their row.
  rows: List<Size>,
  // For each row, how many people it has.
  pub readonly sizes: List<Int>,
  pub readonly known: List<List<Size>>,
  supply: Supply,
}

// What's left to meet, once some numbers have given each row these seats.
fn Wants.after(self, seats: [Int], numbers: Int) -> Wants {
  Wants {
    floors: List.filled_by(seats.size, row => max(@floors[row] - seats[row], 0)),
    caps: List.filled_by(seats.size, row => @caps[row] - seats[row]),
    numbers: @numbers - numbers,
  }
}

// Where each row is one person, those whose chance is below their floor or above their cap.
pub fn Wants.outside(self, mix: Mix) -> List<Size> {
  everyone: List<Size> = List.filled_by(mix.chances.size, person => person)
  everyone.filter(person => not (@floors[person] <= mix.chances[person] <= @caps[person]))
}

// `sizes` has the people in each row. Returns none if a row's cap is in the way of its own floor.
fn Wants.bands(self, sizes: [Int]) -> List<Band>? {
  var bands = List<Band>()
  for row, size in sizes {
    is_capped = @caps[row] < size * @numbers
    if is_capped and @caps[row] < @floors[row] { return none }
    width = if is_capped { F64(@caps[row] - @floors[row]) / F64(@numbers) } else { F64(size) }
    bands.push(Band { floor: F64(@floors[row]) / F64(@numbers), width })
  }

  bands
}

// `rows` has each person's row, and those run from 0 with no gap. Some panel has to be known.
pub fn Weigher.new(
  take rows: List<Size>,
  take known: List<List<Size>>,
  take supply: Supply,
) -> Weigher {
  var sizes = List<Int>()
  for row in rows {
    sizes.grow_to(row + 1, 0)
    sizes[row] += 1
  }

  Weigher { rows, sizes, known, supply }
}

pub fn Weigher.weigh(
  edit self,
  model: Model,
  wants: Wants,
  edit rng: Rng,
  edit budget: Budget,
) -> Weighing {
  bands = wants.bands(@sizes) else return :unfinished
  @weigh_within(model, bands, wants.numbers, edit rng, edit budget)
}

// Weighs the known panels. While an obstacle stops them, it prices each person by their row's
// weight in that obstacle, and adds a panel that does better at those prices.
pub fn Weigher.weigh_within(
  edit self,
  model: Model,
  bands: [Band],
  numbers: Int,
  edit rng: Rng,
  edit budget: Budget,
) -> Weighing {
  is_capped = bands.any(band => band.width < 1.0)
  loop {
    obstacle = match @solve(model, bands, numbers, edit rng, edit budget) {
      :solved(shares) => return :solved(shares[..@known.size].map(share => share * F64(numbers)))
      :blocked(obstacle) => obstacle
      :unfinished => return :unfinished
    }

    scale = @supply.scale_of(obstacle.weights, is_capped)
    prices = @rows.map(row => obstacle.weights[row] / scale)
    match @supply.better_panel(model, @known, prices, edit rng, edit budget) {
      :above(members) => @known.push(members)
      :bounded(argument) =>
        return :blocked(Blockage { prices, shortfall: obstacle.shortfall / scale, argument })
      :undecided => return :unfinished
    }
  }
}

// The first group shares the numbers among the known panels. Then each row has a group that tops it
// up to the end of its band, which it can only do from inside.
fn Weigher.solve(
  self,
  model: Model,
  bands: [Band],
  numbers: Int,
  edit rng: Rng,
  edit budget: Budget,
) -> Outcome {
  var program = Program {
    choices: @known.map(members => Choice { group: 0, rows: members.map(person => @rows[person]) }),
    groups: [Group { first: 0, end: @known.size }],
  }

  for row in 0..bands.size { program.add_group([[row]]) }

  // Any solution will do, and with other prices the next may round better.
  prices = program.choices.map(_ => rng.float())

  // With many numbers, the shares are scaled up so that one number can't pass for a rounding error.
  scale = F64(numbers.ceil_div(finest_division))
  capacities = [scale] + bands.map(band => band.width * scale)
  totals = bands.map(band => (band.floor + band.width) * scale)
  var simplex = Simplex(program, capacities, totals, prices, prices.map(_ => true))

  steps = pivot_steps(model, bands.size, @known.size)
  match budget.in_units(steps, (edit pivots) => simplex.solve(program, edit pivots)) {
    :solved(amounts) => :solved(amounts.map(amount => amount / scale))
    :blocked(obstacle) => :blocked(Obstacle { ..obstacle, shortfall: obstacle.shortfall / scale })
    :unfinished => :unfinished
  }
}

// A pivot goes over the matrix and every panel.
pub fn pivot_steps(model: Model, rows: Size, panels: Size) -> Int {
  steps_for(rows * rows + panels * model.panel_size, model.people.size)
}

// Hands out the whole numbers in a solution for these wants, and then weighs the few that are left
// again, so that those who lost by the rounding get them. Returns none if that leaves no way to
// meet the wants.
pub fn Weigher.round_off(
  edit self,
  model: Model,
  wants: Wants,
  solution: [F64],
  edit rng: Rng,
  edit budget: Budget,
) -> Mix? {
  var entries = List<Entry>(), weights = copy solution, rest = copy wants
  loop {
    wholes = try whole_parts(@known, weights, rest.numbers)
    rest = rest.after(@seats_from(wholes), wholes.sum(entry => entry.weight))
    entries += wholes
    if rest.numbers < 0 { return none }
    if rest.numbers == 0 { return Mix.of_entries(model.people.size, entries) }
    :solved(next) = @weigh(model, rest, edit rng, edit budget) else return none
    weights = next
  }
}

// For each row, the seats that these entries give it.
fn Weigher.seats_from(self, entries: [Entry]) -> List<Int> {
  var seats = @sizes.map(_ => 0)
  for entry in entries {
    for person in entry.members { seats[@rows[person]] += entry.weight }
  }

  seats
}

// The whole numbers in the panels' weights, or if there are none, one for the heaviest panel.
fn whole_parts(panels: [List<Size>], weights: [F64], numbers: Int) -> List<Entry>? {
  var wholes = weights.map(weight => (weight + 1e-6).floor().to_int_clamped(0, numbers))
  if wholes.sum() == 0 { wholes[try weights.find_max_by(weight => weight)] = 1 }
  entries = List.filled_by(wholes.size, at => Entry { members: panels[at], weight: wholes[at] })
  entries.filter(entry => entry.weight > 0)
}
