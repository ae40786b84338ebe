// Brings the highest chances down to the cap, by moving numbers between two panels at a time.
//
// It only counts each kind's seats, since those can be evened out afterward. Every number that a
// kind has is a strain, which grows steeply with the chance that it makes, and a move has to ease
// the total.
import random { Rng }
import ./alike { even_out }
import ./budget { Budget, steps_for }
import ./cap { Cap }
import ./finder { find_panel, usual_steps }
import ./mix { Entry, Mix }
import ./model { Model, Terms }
import ./moves { least_noise, least_price, outweighs, reweighings_per_round, top_price }

// The strain of a number falls by this power of e, from the highest chance down to the cap. Whole
// numbers jam where that's too steep, so the fall is spread over at least one part in so many of
// the cap.
const steepness = 3.0
const gentlest_part = 100

// A gentle strain can leave a kind above the cap, so there it grows in each round that gets
// nowhere.
const urgency_growth = 1.005
const urgency_decay = 0.999

// A round is idle if it ends with no fewer numbers above the cap than an earlier one did. Nobody
// loses their last number until this many in a row have been.
const sparing_rounds = 20

type Load {
  // For each kind, at its first person's position, how many people it has and their numbers in all.
  sizes: List<Int>,
  totals: List<Int>,
  // The highest chance that evening out would leave.
  highest: Int,
  cap: Cap,
  // For each kind, what its strain is multiplied by.
  urgencies: List<F64>,
  // How many numbers each listed panel may give up.
  spare: List<Int>,
}

// Returns whether the mix is now within the cap.
pub fn lower_to_cap(
  model: Model,
  edit mix: Mix,
  cap: Cap,
  edit rng: Rng,
  edit budget: Budget,
) -> Bool {
  var urgencies = model.people.map(_ => 1.0), least_excess = Int.max_value()
  var idle_rounds = 0, reweighings = 0, is_sparing = true, has_moved = true
  while not mix.is_within(cap) {
    if idle_rounds == sparing_rounds { is_sparing = false }
    load = Load(model, mix, cap, urgencies, is_sparing)
    if load.highest <= cap.most { break }
    if idle_rounds >= 500 + mix.entries.size or budget.is_spent() { return false }

    budget.charge(steps_for(mix.entries.size * model.panel_size, model.people.size))
    (worst, best) = load.extremes(model, mix)
    reweighings += 1
    if reweighings <= reweighings_per_round
        and try_move(model, edit mix, load, worst, mix.entries[best].members) {
      continue
    }

    // The worst panel has most to gain, but once it has failed, the others get a turn.
    from = if has_moved { worst } else { rng.below(mix.entries.size) }
    prices = load.prices_to_relieve(model, mix.entries[from].members, edit rng)
    finding = budget.at_most(usual_steps(model), (edit part) => {
      find_panel(model, Terms {}, prices, edit rng, edit part)
    })

    has_moved = finding is :found(members) and try_move(model, edit mix, load, from, members)
    excess = model.everyone().sum(kind => load.excess(kind))
    idle_rounds = if excess < least_excess { 0 } else { idle_rounds + 1 }
    least_excess = min(excess, least_excess)
    if idle_rounds > 0 or not has_moved { urgencies = load.next_urgencies() }
    reweighings = 0
  }

  if not mix.is_within(cap) { even_out(model, edit mix) }
  true
}

fn Load.new(model: Model, mix: Mix, cap: Cap, urgencies: [F64], is_sparing: Bool) -> Load {
  var sizes = model.people.map(_ => 0), totals = model.people.map(_ => 0), highest = 0
  for at, person in model.people {
    sizes[person.kind] += 1
    totals[person.kind] += mix.chances[at]
  }

  for kind, size in sizes {
    if size > 0 { highest = max(highest, totals[kind].ceil_div(size)) }
  }

  spare = mix.entries.map(entry => entry.weight - Int(is_sparing and is_only_seat(entry, mix)))
  Load { sizes, totals, highest, cap, urgencies, spare }
}

fn is_only_seat(entry: Entry, mix: Mix) -> Bool {
  entry.members.any(person => mix.chances[person] == entry.weight)
}

// The strain of the last number that a kind would have, with this many more than now.
fn Load.strain(self, kind: Size, more: Int) -> F64 {
  chance = (@totals[kind] + more).ceil_div(@sizes[kind])
  fall = max(@highest - @cap.most, @cap.most / gentlest_part)
  @urgencies[kind] * (steepness * F64(chance - @highest) / F64(fall)).exp()
}

// How many numbers a kind has to lose.
fn Load.excess(self, kind: Size) -> Int { max(@totals[kind] - @sizes[kind] * @cap.most, 0) }

fn Load.next_urgencies(self) -> List<F64> {
  List.filled_by(@urgencies.size, kind => {
    if @excess(kind) > 0 {
      min(@urgencies[kind] * urgency_growth, top_price)
    } else {
      1.0 + (@urgencies[kind] - 1.0) * urgency_decay
    }
  })
}

// The listed panel with the most strain that has a number to spare, and the one with the least.
fn Load.extremes(self, model: Model, mix: Mix) -> (Size, Size) {
  strains = model.people.map(person => @strain(person.kind, 0))
  totals = mix.entries.map(entry => entry.members.sum(person => strains[person]))
  places = List.filled_by(totals.size, at => at)
  worst = places.max_by(at => (@spare[at] > 0, totals[at])) else panic("a mix has a panel")
  (worst, totals.find_min_by(total => total) else panic("a mix has a panel"))
}

// Prices for the best panel to give the numbers of one with these members to.
fn Load.prices_to_relieve(self, model: Model, members: [Size], edit rng: Rng) -> List<F64> {
  var prices = model.people.map(person => -@strain(person.kind, 1))

  // A member who's far below the cap keeps their seat, if that makes no difference.
  for person in members {
    prices[person] = least_price - @strain(model.people[person].kind, 0)
  }

  for edit price in prices { price += rng.float() * (price.abs() / 1000.0 + least_noise) }

  prices
}

fn try_move(model: Model, edit mix: Mix, load: Load, from: Size, to: [Size]) -> Bool {
  var changes = Map<Size, Int>()
  for person in to { changes.get_or_insert(model.people[person].kind, 0) += 1 }
  for person in mix.entries[from].members {
    changes.get_or_insert(model.people[person].kind, 0) -= 1
  }

  // Each number eases less than the one before. A move takes no notice of the low chances, so it
  // goes no further than the cap calls for.
  var low = 0, high = min(load.spare[from], load.highest - load.cap.most)
  while low < high {
    middle = (low + high) / 2
    if load.next_number_eases(changes, middle) { low = middle + 1 } else { high = middle }
  }

  if low > 0 { mix.shift(from, to, low) }
  low > 0
}

// `changes` has the seats that each kind gains or loses by a number that's moved.
fn Load.next_number_eases(self, changes: Map<Size, Int>, moved: Int) -> Bool {
  var added = 0.0, eased = 0.0
  for kind, seats in changes {
    for seat in 1..seats + 1 { added += @strain(kind, moved * seats + seat) }
    for seat in 0..-seats { eased += @strain(kind, moved * seats - seat) }
  }

  outweighs(eased, added)
}
