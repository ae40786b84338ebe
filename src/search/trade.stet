// Raises chances that no move between two panels can. Such a move may have to cost someone who's
// worse off, where several at once would make it up to them. So this weighs all the known panels
// afresh, as a linear program with a row for each person.
import random { Rng }
import ./budget { Budget }
import ./finder { find_panel_above, usual_steps }
import ./mix { Entry, Mix }
import ./model { Model, Terms }
import ./simplex { Obstacle, tolerance }
import ./weigh { Wants, finest_division, pivot_steps, rounding_tries, weigh, whole_parts }

// The search for a panel that gets past an obstacle may take as long as finding this many panels.
const panel_effort = 5

// Raises everyone's chance together, and leaves behind each who can't be raised even alone.
// Nobody goes above the cap.
pub fn trade_up(
  model: Model,
  edit mix: Mix,
  ideal: [F64],
  cap: Int,
  edit rng: Rng,
  edit budget: Budget,
) {
  if budget.left < fewest_steps(model, mix) { return }

  var known = mix.entries.map(entry => entry.members)
  var rising = model.everyone().filter(person => ideal[person] > 0.0)
  while not rising.is_empty() and not budget.is_spent() and not is_near(mix, ideal) {
    _ = raise(model, edit mix, edit known, rising, cap, edit rng, edit budget)
    lowest = rising.min_by(person => mix.chances[person]) else panic("someone is rising")
    if not raise(model, edit mix, edit known, [lowest], cap, edit rng, edit budget) {
      rising.retain(person => person != lowest)
    }
  }
}

// How many steps the earlier stages should leave for trades, since with many numbers they can use
// any budget up on tiny moves. It's none in a large pool, where trades wouldn't get far.
pub fn steps_to_save(model: Model, mix: Mix, budget: Budget) -> Int {
  if budget.left / 30 >= fewest_steps(model, mix) { budget.left / 2 } else { 0 }
}

// Each person takes at least one program, which has about a pivot for each person.
fn fewest_steps(model: Model, mix: Mix) -> Int {
  model.people.size * model.people.size * pivot_steps(model, model.people.size, mix.entries.size)
}

// Whether nobody is more than a number short of their ideal share, once that's rounded down.
fn is_near(mix: Mix, ideal: [F64]) -> Bool {
  numbers = F64(mix.numbers())
  for person, chance in mix.chances {
    if F64(chance + 2) <= ideal[person] * numbers { return false }
  }

  true
}

// Raises the lowest chance among these people, at the cost of only those who stay at least as high.
// Returns whether it rose.
fn raise(
  model: Model,
  edit mix: Mix,
  edit known: List<List<Size>>,
  people: [Size],
  cap: Int,
  edit rng: Rng,
  edit budget: Budget,
) -> Bool {
  start = lowest_chance(mix, people)

  // Usually they can't gain at all, so the least gain that the solver can see is tried first.
  least = mix.numbers().ceil_div(finest_division)
  var gain = least, most = cap - start, tries = 0
  while most >= least and tries < rounding_tries and not budget.is_spent() {
    goal = lowest_chance(mix, people) + gain
    var floors = mix.chances.map(chance => min(chance, goal))
    for person in people { floors[person] = goal }
    wants = Wants { floors, caps: floors.map(_ => cap), numbers: mix.numbers() }
    match weigh_above(model, edit known, wants, edit rng, edit budget) {
      some(weights) => {
        tries += 1
        rounded = round_off(model, edit known, weights, wants, edit rng, edit budget)
        if rounded is some(traded) and traded.is_within(cap) and traded.is_fairer_than(mix) {
          (mix, most, tries) = (traded, most - gain, 0)
        }
      }
      none => most = gain - 1
    }

    gain = rng.between(least, max(most, least))
  }

  lowest_chance(mix, people) > start
}

fn lowest_chance(mix: Mix, people: [Size]) -> Int {
  people.map(person => mix.chances[person]).min() else panic("there's someone to raise")
}

// Hands out the whole numbers in the weights, and then weighs the few that are left again, so that
// those who lost by the rounding get them. Returns none if that leaves no way to meet the wants.
fn round_off(
  model: Model,
  edit known: List<List<Size>>,
  take first_weights: List<F64>,
  wants: Wants,
  edit rng: Rng,
  edit budget: Budget,
) -> Mix? {
  var entries = List<Entry>(), weights = first_weights
  loop {
    entries += try whole_parts(known, weights, wants.numbers)
    mix = Mix.of_entries(model.people.size, entries)
    rest = wants.after(mix.chances, mix.numbers())
    if rest.numbers <= 0 {
      return if rest.numbers == 0 { mix } else { none }
    }

    weights = try weigh_above(model, edit known, rest, edit rng, edit budget)
  }
}

// A part of the numbers for each known panel, maybe in fractions, that gives everyone their floor
// and nobody more than their cap. It adds to the known panels while they aren't enough, and returns
// none when it finds no more that would help.
fn weigh_above(
  model: Model,
  edit known: List<List<Size>>,
  wants: Wants,
  edit rng: Rng,
  edit budget: Budget,
) -> List<F64>? {
  bands = try wants.bands(model.people.map(_ => 1))
  loop {
    match weigh(model, known, bands, wants.numbers, edit rng, edit budget) {
      :solved(shares) => return shares[..known.size].map(share => share * F64(wants.numbers))
      :blocked(Obstacle { weights, .. }) => {
        // Where a cap is in the way, the weights that matter are negative, and may be all there is.
        is_capped = wants.caps.any(cap => cap < wants.numbers)
        largest = try weights.map(weight => if is_capped { weight.abs() } else { weight }).max()
        scaled = weights.map(weight => weight / largest)
        known.push(try better_panel(model, known, scaled, edit rng, edit budget))
      }
      :unfinished => return none
    }
  }
}

// A panel whose members weigh more than those of any known one. The largest weight should be
// about 1.
fn better_panel(
  model: Model,
  known: [List<Size>],
  weights: [F64],
  edit rng: Rng,
  edit budget: Budget,
) -> List<Size>? {
  // The noise breaks ties, and adds less than the tolerance to a panel's price.
  noise = tolerance / F64(model.panel_size)
  prices = weights.map(weight => weight + noise * rng.float())
  best = try known.map(members => members.sum(person => prices[person])).max()
  budget.at_most(panel_effort * usual_steps(model), (edit part) => {
    find_panel_above(model, Terms {}, prices, best + tolerance, edit part)
  })
}
