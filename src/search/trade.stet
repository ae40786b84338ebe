// Raises chances that no move between two panels can. Such a move may have to cost someone who's
// worse off, where several at once would make it up to them. So this weighs all the known panels
// afresh, as a linear program with a row for each person.
import random { Rng }
import ./budget { Budget }
import ./cap { Cap }
import ./mix { Mix }
import ./model { Model }
import ./weigh { Wants, Weigher, finest_division, pivot_steps, rounding_tries }

// Raises everyone's chance together, and leaves behind each who can't be raised even alone.
// Nobody goes above the cap.
pub fn trade_up(
  model: Model,
  edit mix: Mix,
  ideal: [F64],
  cap: Cap,
  edit rng: Rng,
  edit budget: Budget,
) {
  if budget.left < fewest_steps(model, mix) { return }

  var weigher = Weigher(model.everyone(), mix.entries.map(entry => entry.members), :quick)
  var rising = model.everyone().filter(person => ideal[person] > 0.0)
  while not rising.is_empty() and not budget.is_spent() and not is_near(mix, ideal) {
    _ = raise(model, edit mix, edit weigher, rising, cap, edit rng, edit budget)
    lowest = rising.min_by(person => mix.chances[person]) else panic("someone is rising")
    if not raise(model, edit mix, edit weigher, [lowest], cap, edit rng, edit budget) {
      rising.retain(person => person != lowest)
    }
  }
}

// How many steps the earlier stages should leave for trades, since with many numbers they can use
// any budget up on tiny moves. It's none in a large pool, where trades wouldn't get far.
pub fn steps_to_trade(model: Model, mix: Mix, budget: Budget) -> Int {
  if budget.left / 30 >= fewest_steps(model, mix) { budget.left / 2 } else { 0 }
}

// Each person takes at least one program, which has about a pivot for each person.
fn fewest_steps(model: Model, mix: Mix) -> Int {
  model.people.size * model.people.size * pivot_steps(model, model.people.size, mix.entries.size)
}

// Whether nobody is more than a number short of their ideal share, once that's rounded down.
fn is_near(mix: Mix, ideal: [F64]) -> Bool {
  numbers = F64(mix.numbers())
  for person, chance in mix.chances {
    if F64(chance + 2) <= ideal[person] * numbers { return false }
  }

  true
}

// Raises the lowest chance among these people, at the cost of only those who stay at least as high.
// Returns whether it rose.
fn raise(
  model: Model,
  edit mix: Mix,
  edit weigher: Weigher,
  people: [Size],
  cap: Cap,
  edit rng: Rng,
  edit budget: Budget,
) -> Bool {
  start = lowest_chance(mix, people)

  // Usually they can't gain at all, so the least gain that the solver can see is tried first.
  least = mix.numbers().ceil_div(finest_division)
  var gain = least, most = cap.most - start, tries = 0
  while most >= least and tries < rounding_tries and not budget.is_spent() {
    goal = lowest_chance(mix, people) + gain
    var floors = mix.chances.map(chance => min(chance, goal))
    for person in people { floors[person] = goal }
    wants = Wants { floors, caps: floors.map(_ => cap.most), numbers: mix.numbers() }
    if weigher.weigh(model, wants, edit rng, edit budget) is :solved(solution) {
      tries += 1
      rounded = weigher.round_off(model, wants, solution, edit rng, edit budget)
      if rounded is some(traded) and traded.is_within(cap) and traded.is_fairer_than(mix) {
        (mix, most, tries) = (traded, most - gain, 0)
      }
    } else {
      most = gain - 1
    }

    gain = rng.between(least, max(most, least))
  }

  lowest_chance(mix, people) > start
}

fn lowest_chance(mix: Mix, people: [Size]) -> Int {
  people.map(person => mix.chances[person]).min() else panic("there's someone to raise")
}
