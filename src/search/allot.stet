// Shares the numbers among all of a small pool's panels, so that each person has between a floor
// and a cap: in fractions of numbers, or in whole ones.
import random { Rng }
import ./budget { Budget }
import ./cap { Cap }
import ./catalog { Catalog }
import ./fractions { Filling, Squeeze }
import ./mix { Entry, Mix }
import ./model { Model }
import ./weigh { Band, Blockage, Wants, Weigher }

// How many numbers may be moved to mend one rounding, before another is tried.
const moves_per_try = 300

// Only a few panels are weighed. Others join them from the catalog as needed.
pub type Allotter { pub readonly catalog: Frozen<Catalog>, weigher: Weigher }

// `first` is any valid panel.
pub fn Allotter.new(model: Model, take catalog: Catalog, first: [Size]) -> Allotter {
  listed = Frozen.of(catalog)
  Allotter { catalog: listed, weigher: Weigher(model.everyone(), [first], :listed(listed)) }
}

// Whether everyone could have their floor, which is a share of the numbers, if those could be
// split.
pub fn Allotter.fill(
  edit self,
  model: Model,
  floors: [F64],
  cap: Cap,
  edit rng: Rng,
  edit budget: Budget,
) -> Filling {
  bands = floors.map(floor => Band { floor, width: cap.share() - floor })
  match @weigher.weigh_within(model, bands, cap.numbers, edit rng, edit budget) {
    :solved(_) => :filled
    // The squeeze has no weights, as the quotas aren't rows here.
    :blocked(Blockage { prices, shortfall, .. }) =>
      :blocked(Squeeze { weights: [], prices, shortfall })
    :unfinished => :unfinished
  }
}

// A mix that meets the wants in whole numbers. Each try rounds another solution, and mends it. They
// may all miss one that exists.
pub fn Allotter.meet(
  edit self,
  model: Model,
  wants: Wants,
  tries: Int,
  edit rng: Rng,
  edit budget: Budget,
) -> Mix? {
  for _ in 0..tries {
    :solved(weights) = @weigher.weigh(model, wants, edit rng, edit budget) else return none
    var mix = Mix.of_entries(model.people.size, rounded(@weigher.known, weights, wants.numbers))
    if mend(model, @catalog, edit mix, wants, edit rng, edit budget) { return mix }
  }

  none
}

// The panels with the largest fractions get the odd numbers.
fn rounded(panels: [List<Size>], weights: [F64], numbers: Int) -> List<Entry> {
  var wholes = weights.map(weight => weight.floor().to_int_clamped(0, numbers))
  places = List.filled_by(wholes.size, at => at).sorted_by(at => F64(wholes[at]) - weights[at])
  for at in places[..numbers - wholes.sum()] { wholes[at] += 1 }
  entries = List.filled_by(wholes.size, at => Entry { members: panels[at], weight: wholes[at] })
  entries.filter(entry => entry.weight > 0)
}

// Moves one number at a time, from a panel that's wrong for someone who's outside their wants, to
// the panel that suits everyone best. Whoever stays outside grows more urgent, until a move mends
// that at the cost of others. Returns whether the mix now meets the wants.
fn mend(
  model: Model,
  catalog: Catalog,
  edit mix: Mix,
  wants: Wants,
  edit rng: Rng,
  edit budget: Budget,
) -> Bool {
  var urgencies = model.people.map(_ => 1.0), moves = 0
  while rng.choice(wants.outside(mix)) is some(chosen) {
    if moves == moves_per_try or not budget.step() { return false }
    moves += 1
    urgencies[chosen] += 1.0

    is_over = mix.chances[chosen] > wants.caps[chosen]
    places = List.filled_by(mix.entries.size, at => at)
    from = rng.choice(places.filter(at => mix.entries[at].members.has(chosen) == is_over))
      else panic("wants that fractions can meet are from none to all of the numbers")

    var rest = copy mix.chances
    for person in mix.entries[from].members { rest[person] -= 1 }

    // The noise only breaks ties.
    prices = model.everyone().map(person => {
      need = Int(rest[person] < wants.floors[person]) - Int(rest[person] >= wants.caps[person])
      F64(need) * urgencies[person] + rng.float() / 100.0
    })

    mix.shift(from, catalog.best(prices, edit budget), 1)
  }

  true
}
