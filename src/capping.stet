// The stages that only run when there's a cap: meeting it or ruling it out, and finding how low it
// holds the ceiling.
import random { Rng }
import ./evidence/argument { Bound }
import ./evidence/ceiling { find_ceiling, forced_chance }
import ./evidence/eligibility { Eligibility }
import ./search/budget { Budget }
import ./search/cap { Cap }
import ./search/cover { Cover }
import ./search/fractions { highest_squeeze }
import ./search/ideal { uncapped_bounds }
import ./search/kinds { Kinds }
import ./search/lower { lower_to_cap }
import ./search/mix { Mix }
import ./search/model { Model }

// Each of these is one part in so many of the steps that are left. Covering everyone saves the
// first for meeting the cap, and lowering the chances saves the second for weighing whole panels.
const meeting_part = 4
const whole_panels_part = 2

// These are the most that may go on the least cap that fractions of people allow, on tightening the
// ceiling, and on the ceiling that there would be with no cap.
const least_cap_part = 2
const tightening_part = 10
const uncapped_part = 3

pub type Meeting =
  | met(Mix)
  // Every lottery gives someone at least this many numbers.
  | too_low(Int)
  | undecided

// Meeting a cap matters more than finding everyone a panel, so that has to leave it these steps.
pub fn steps_to_meet(cap: Cap, budget: Budget) -> Int {
  if cap.binds() { budget.left / meeting_part } else { 0 }
}

// Looks for a first mix that's within the cap. The cover's own panels will do if it doesn't bind.
pub fn meet_cap(
  model: Model,
  cover: Cover,
  eligibility: Eligibility,
  cap: Cap,
  edit rng: Rng,
  edit budget: Budget,
) -> Meeting {
  claim if result is :too_low(least) {
    least > cap.most and eligibility.rules.pool.forces_chance(cap.numbers, least)
  }

  var mix = Mix(model.people.size, cover.panels, cap.numbers)
  if mix.is_within(cap) { return :met(mix) }

  squeeze = budget.at_most(budget.left / least_cap_part, (edit part) => {
    highest_squeeze(model, cover.standings, edit rng, edit part)
  })

  var least: Int? = none, kinds = Kinds(model, cover)
  if squeeze is some(found) {
    least = forced_chance(eligibility, cap.numbers, cap.most, found.bound(model))
  }

  if least is none {
    saved = if kinds.are_few(model, budget) { budget.left / whole_panels_part } else { 0 }
    is_met = budget.at_most(budget.left - saved, (edit part) => {
      lower_to_cap(model, edit mix, cap, edit rng, edit part)
    })

    if is_met { return :met(mix) }
  }

  // Whole panels may need a higher cap than fractions of people do, so each figure is tried as one.
  loop {
    tried = Cap { ..cap, most: least else cap.most }
    bound = kinds.obstacle(model, 0, tried, edit rng, edit budget) else break
    least = forced_chance(eligibility, cap.numbers, tried.most, bound) else break
  }

  if least is some(figure) { return :too_low(figure) }
  :met(kinds.mix_within(model, cap, edit rng, edit budget) else return :undecided)
}

// Adds the bounds that a cap calls for: those that bring its ceiling down, and those that tell
// whether the numbers would be too few even without it.
pub fn add_capped_bounds(
  model: Model,
  cover: Cover,
  eligibility: Eligibility,
  cap: Cap,
  edit bounds: List<Bound>,
  edit rng: Rng,
  edit budget: Budget,
) {
  budget.at_most(budget.left / tightening_part, (edit part) => {
    tighten_ceiling(model, cover, eligibility, cap, edit bounds, edit rng, edit part)
  })

  bounds += budget.at_most(budget.left / uncapped_part, (edit part) => {
    uncapped_bounds(model, cover.standings, cap.numbers, edit rng, edit part)
  })
}

// Near the least cap, fractions of people can promise far more than whole panels give, even to
// someone who's squeezed out. So each ceiling is tried as a floor, which may give a lower one.
fn tighten_ceiling(
  model: Model,
  cover: Cover,
  eligibility: Eligibility,
  cap: Cap,
  edit bounds: List<Bound>,
  edit rng: Rng,
  edit budget: Budget,
) {
  var kinds = Kinds(model, cover)
  var ceiling = find_ceiling(eligibility, cap.numbers, cap.most, bounds)
  while ceiling > 0 {
    bounds.push(kinds.obstacle(model, ceiling, cap, edit rng, edit budget) else return)
    lower = find_ceiling(eligibility, cap.numbers, cap.most, bounds.last_items(1))
    if lower >= ceiling { return }
    ceiling = lower
  }

  // The cap isn't to blame if the numbers are too few anyway.
  bounds.push(kinds.obstacle(model, 1, Cap.of_all(cap.numbers), edit rng, edit budget) else return)
}
