// Settles what whole panels can do within a cap, where fractions of people may promise more. It
// weighs panels with a row for each kind, so it only suits a pool of few kinds.
import random { Rng }
import ../evidence/argument { Bound }
import ./alike { even_out }
import ./budget { Budget }
import ./cover { Cover }
import ./finder { find_or_bound }
import ./mix { Entry, Mix }
import ./model { Model, Terms }
import ./simplex { tolerance }
import ./weigh { Wants, pivot_steps, rounding_tries, weigh, whole_parts }

// This breaks ties among prices. A bound is that much looser, so it's well below one number in a
// billion.
const noise = 1e-11

pub type Kinds {
  // For each person, the row of their kind.
  rows: List<Size>,
  // For each row, how many people it has, and how many of them are known to fit a panel.
  sizes: List<Int>,
  placed: List<Int>,
  terms: Terms,
  known: List<List<Size>>,
}

// A solution has a part of the numbers for each known panel, maybe in fractions.
type Weighing = solved(List<F64>) | blocked(Bound) | unfinished

pub fn Kinds.new(model: Model, cover: Cover) -> Kinds {
  rows: List<Size> =
    model.people.map(person => model.kin.position(person.kind) else panic("a kind has kin"))
  var sizes = List.filled(model.kin.size, 0), placed = List.filled(model.kin.size, 0)
  for person, row in rows {
    sizes[row] += 1
    if cover.standings[person] == :placed { placed[row] += 1 }
  }

  excluded = model.everyone().filter(person => cover.standings[person] == :ruled_out)
  Kinds { rows, sizes, placed, terms: Terms { excluded }, known: cover.panels }
}

// Each row takes about one new panel, and so one program, which has about a pivot for each row.
pub fn Kinds.are_few(self, model: Model, budget: Budget) -> Bool {
  rows = @sizes.size
  budget.left >= rows * rows * pivot_steps(model, rows, @known.size)
}

// What stops a lottery within the cap from giving this floor to everyone who's been placed. It's
// none if nothing does, or if the budget doesn't show it.
pub fn Kinds.obstacle(
  edit self,
  model: Model,
  numbers: Int,
  floor: Int,
  cap: Int,
  edit rng: Rng,
  edit budget: Budget,
) -> Bound? {
  if not @are_few(model, budget) { return none }
  :blocked(bound) =
    @weigh(model, @wants(numbers, floor, cap), edit rng, edit budget) else return none
  bound
}

// Any mix that's within the cap, however unfair.
pub fn Kinds.mix_within(
  edit self,
  model: Model,
  numbers: Int,
  cap: Int,
  edit rng: Rng,
  edit budget: Budget,
) -> Mix? {
  for _ in 0..rounding_tries {
    if not @are_few(model, budget) { break }
    var mix = @round_off(model, @wants(numbers, 0, cap), edit rng, edit budget) else continue
    even_out(model, edit mix)
    if mix.is_within(cap) { return mix }
  }

  none
}

fn Kinds.wants(self, numbers: Int, floor: Int, cap: Int) -> Wants {
  Wants {
    floors: @placed.map(count => count * floor),
    caps: @sizes.map(size => size * cap),
    numbers,
  }
}

// Hands out the whole numbers in a solution, and weighs the few that are left again.
fn Kinds.round_off(
  edit self,
  model: Model,
  wants: Wants,
  edit rng: Rng,
  edit budget: Budget,
) -> Mix? {
  var entries = List<Entry>(), rest = copy wants
  while rest.numbers > 0 {
    :solved(weights) = @weigh(model, rest, edit rng, edit budget) else return none
    for entry in try whole_parts(@known, weights, rest.numbers) {
      var seats = @sizes.map(_ => 0)
      for person in entry.members { seats[@rows[person]] += entry.weight }
      rest = rest.after(seats, entry.weight)
      entries.push(entry)
    }
  }

  if rest.numbers == 0 { Mix.of_entries(model.people.size, entries) } else { none }
}

// Adds to the known panels while they aren't enough, until it can show that no other would help.
fn Kinds.weigh(
  edit self,
  model: Model,
  wants: Wants,
  edit rng: Rng,
  edit budget: Budget,
) -> Weighing {
  bands = wants.bands(@sizes) else return :unfinished
  loop {
    panels = @known.map(members => members.map(person => @rows[person]))
    weights = match weigh(model, panels, bands, wants.numbers, edit rng, edit budget) {
      :solved(shares) =>
        return :solved(shares[..panels.size].map(share => share * F64(wants.numbers)))
      :blocked(obstacle) => obstacle.weights
      :unfinished => return :unfinished
    }

    largest = weights.map(weight => weight.abs()).max() else panic("there's a kind")
    prices = @rows.map(row => weights[row] / largest)
    totals = @known.map(members => members.sum(person => prices[person]))
    best = totals.max() else panic("a panel is known")
    noisy = prices.map(price => price + noise * rng.float())
    match find_or_bound(model, @terms, noisy, best + tolerance, edit budget) {
      :above(members) => @known.push(members)
      :bounded(argument) => return :blocked(model.bound(prices, argument))
      :undecided => return :unfinished
    }
  }
}
