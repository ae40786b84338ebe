// Settles the chances in a small pool. Moves between two panels can stall far from the fairest, so
// this works out each person's fair chance from every panel there is, and then rounds them.
import random { Rng }
import ./budget { Budget }
import ./cap { Cap }
import ./catalog { Catalog, steps_to_list }
import ./cover { Standing }
import ./ideal { raise_levels }
import ./mix { Mix }
import ./model { Model }
import ./weigh { Wants, rounding_tries }
import ./allot { Allotter }

// A fair chance that's within this of a whole number is taken as whole.
const nearly_whole = 1e-4

// A chance may be this many numbers beyond the whole ones on either side of the fair one. Without a
// limit, a number for a low chance could cost a higher one many.
const usual_slack = 2

// The slacks to round within, in turn. Only the lowest chance is worth more than the usual one.
const slacks: List<Int> = [0, usual_slack, 3, 4, 8, 16]

// For each person, their fair chance if a number could be split. It's none if they fit no panel.
type Fair { chances: List<F64?>, cap: Cap }

// How many steps the earlier stages should leave for settling. It's none unless they're likely to
// be enough, which takes the list of panels and some ten steps for each pair of people.
pub fn steps_to_settle(model: Model, budget: Budget) -> Int {
  listing = steps_to_list(model) else return 0
  steps = budget.left - budget.left / 4
  if steps >= listing + 10 * model.people.size * model.people.size { steps } else { 0 }
}

// Returns none if the pool is too large, or the budget too small. The start has to be within the
// cap. The result is too, its lowest chance is no lower, and it leaves out nobody new.
pub fn settle(model: Model, start: Mix, cap: Cap, edit rng: Rng, edit budget: Budget) -> Mix? {
  var allotter = Allotter(model, try Catalog.of(model, edit budget), start.entries[0].members)
  fair = try Fair.of(model, edit allotter, cap, edit rng, edit budget)
  var mix = fair.round(model, edit allotter, start, edit rng, edit budget) else copy start
  fair.raise_each(model, edit allotter, edit mix, edit rng, edit budget)

  // With few numbers, the start may have made better use of the odd ones.
  if fair.within(usual_slack).outside(start).is_empty() {
    var raised = copy start
    fair.raise_each(model, edit allotter, edit raised, edit rng, edit budget)
    if raised.is_fairer_than(mix) { mix = raised }
  }

  mix
}

fn Fair.of(
  model: Model,
  edit allotter: Allotter,
  cap: Cap,
  edit rng: Rng,
  edit budget: Budget,
) -> Fair? {
  placed = allotter.catalog.placed()
  standings =
    model.everyone().map(person => if placed.has(person) { Standing.placed } else { :ruled_out })
  ideal = raise_levels(model, standings, cap, floors => {
    allotter.fill(model, floors, cap, edit rng, edit budget)
  })

  if ideal.is_guessed { return none }
  var chances = List<F64?>.filled(model.people.size, none)
  for person in placed { chances[person] = ideal.shares[person] * F64(cap.numbers) }
  Fair { chances, cap }
}

fn round_down(chance: F64) -> Int {
  (chance + nearly_whole).floor().to_int() else panic("a chance is a part of the numbers")
}

fn round_up(chance: F64) -> Int { -round_down(-chance) }

fn Fair.within(self, slack: Int) -> Wants {
  Wants {
    floors: @chances.map(chance => max(round_down(chance else 0.0) - slack, 0)),
    caps: @chances.map(chance => min(round_up(chance else 0.0) + slack, @cap.most)),
    numbers: @cap.numbers,
  }
}

// A mix that's near the fair chances, with as high a lowest chance as can be found.
fn Fair.round(
  self,
  model: Model,
  edit allotter: Allotter,
  start: Mix,
  edit rng: Rng,
  edit budget: Budget,
) -> Mix? {
  placed = model.everyone().filter(person => @chances[person] is not none)
  so_far = placed.map(person => start.chances[person]).min() else panic("a panel has members")
  var lowest =
    round_down(@chances.filter_map(chance => chance).min() else panic("a panel has members"))
  while lowest > so_far and not budget.is_spent() {
    floors = @chances.map(chance => if chance is none { 0 } else { lowest })
    if @reach(model, edit allotter, floors, edit rng, edit budget) is some(mix) { return mix }
    lowest -= 1
  }

  kept = start.chances.map(chance => min(chance, max(so_far, 1)))
  @reach(model, edit allotter, kept, edit rng, edit budget)
}

// A mix that gives everyone their floor, with as little slack as can be found.
fn Fair.reach(
  self,
  model: Model,
  edit allotter: Allotter,
  floors: [Int],
  edit rng: Rng,
  edit budget: Budget,
) -> Mix? {
  for slack in slacks {
    var wants = @within(slack)
    for person, floor in floors { wants.floors[person] = max(wants.floors[person], floor) }

    // There may be no such mix, so most of the steps are kept for wants that are easier.
    mix = budget.at_most(budget.left.ceil_div(4), (edit part) => {
      allotter.meet(model, wants, rounding_tries, edit rng, edit part)
    })

    if mix is not none { return mix }
  }

  none
}

// Gives each person in turn, from the lowest up, any numbers that only cost those who stay at least
// as high. Nobody goes any further beyond the usual slack.
fn Fair.raise_each(
  self,
  model: Model,
  edit allotter: Allotter,
  edit mix: Mix,
  edit rng: Rng,
  edit budget: Budget,
) {
  var rising = model.everyone().filter(person => @chances[person] is not none)
  while rising.min_by(person => mix.chances[person]) is some(lowest) {
    goal = mix.chances[lowest] + 1
    var wants = @within(usual_slack)
    for person, chance in mix.chances {
      wants.floors[person] = min(chance, max(wants.floors[person], goal))
      wants.caps[person] = max(chance, wants.caps[person])
    }

    wants.floors[lowest] = goal
    match allotter.meet(model, wants, 1, edit rng, edit budget) {
      some(raised) => mix = raised
      none => rising.retain(person => person != lowest)
    }
  }
}
