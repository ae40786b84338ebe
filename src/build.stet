// Runs the stages of the search, and publishes what they arrive at.
import random { Rng }
import ./evidence/argument { Bound, refutes }
import ./evidence/ceiling { find_ceiling, forced_chance }
import ./evidence/eligibility { Eligibility }
import ./evidence/rules { Case, Rules }
import ./lottery { Lottery, Numbers, Proposal, publish }
import ./pool { Pool, Quota }
import ./search/balance { balance }
import ./search/budget { Budget }
import ./search/cap { Cap }
import ./search/cover { Cover, cover_everyone }
import ./search/finder { find_with_restarts }
import ./search/fractions { highest_squeeze }
import ./search/ideal { bounds_from, ideal_chances, uncapped_bounds }
import ./search/kinds { Kinds }
import ./search/lower { lower_to_cap }
import ./search/mix { Mix }
import ./search/model { Finding, Model, Terms }

pub type BuildError =
  // No panel meets these quotas together. If the list is empty, the pool has too few households.
  | impossible(List<Quota>)
  | search_ran_out
  | bad_cap(cap: Int, numbers: Int)
  // Every lottery gives someone at least this many numbers, which is more than the cap.
  | cap_too_low(Int)

BuildError is Shown {
  fn text(self) -> Text {
    match self {
      :impossible([]) => "the volunteers come from fewer households than the panel has seats"
      :impossible(quotas) => {
        ranges = quotas.map(quota => "{quota.min} to {quota.max} with {quota.label()}")
        "no panel of this size, with one person from a household, has {ranges.join(" and ")}"
      }
      :search_ran_out => {
        "the search budget ran out before a valid panel, or a lottery within the cap, was found or "
          + "ruled out"
      }
      :bad_cap(cap, numbers) => "a cap has to be from 1 to {numbers}, and can't be {cap}"
      :cap_too_low(least) =>
        "the cap can't be met, as every lottery gives someone at least {least} numbers"
    }
  }
}

// `most` is the cap, which is all the numbers if none was given.
pub fn build(pool: Pool, seed: Int, numbers: Numbers, most: Int, steps: Size) -> Lottery
    fails BuildError {
  claim (fails :bad_cap(_, _)) == not (1 <= most <= numbers)
  claim if succeeds { identical(result.pool, pool) and result.numbers == numbers }
  claim if succeeds { result.cap == most }
  claim if fails :impossible(quotas) { pool.is_conflict(quotas) }
  claim if fails :cap_too_low(least) { least > most and pool.forces_chance(numbers, least) }

  if not (1 <= most <= numbers) { fail :bad_cap(most, numbers) }
  cap = Cap { most, numbers }
  var rng = random.new(seed), budget = Budget(steps)
  shuffled = pool.shuffled(edit rng)
  model = Model(shuffled, pool.quotas)
  first = match any_panel(model, edit rng, edit budget) {
    :found(members) => members
    :impossible(argument) => {
      if not refutes(argument, Rules(pool, pool.quotas), Case {}) { fail :search_ran_out }
      fail :impossible(conflicting_quotas(pool, shuffled, edit rng, edit budget))
    }
    :undecided => fail :search_ran_out
  }

  // Meeting a cap matters more than finding everyone a panel, so some steps are saved for it.
  saved = if cap.binds() { budget.left / 4 } else { 0 }
  cover = budget.at_most(budget.left - saved, (edit part) => {
    cover_everyone(model, first, edit rng, edit part)
  })

  ids = shuffled.volunteers.keys()
  examples = cover.panels.map(members => members.map(person => ids[person]))
  eligibility = Eligibility(pool, examples, cover.exclusions)

  start = meet_cap(model, cover, eligibility, cap, edit rng, edit budget)
  ideal = budget.at_most(budget.left / 3, (edit part) => {
    ideal_chances(model, cover.standings, cap, edit rng, edit part)
  })

  var bounds = bounds_from(ideal.squeeze, model, cap)
  if cap.binds() {
    budget.at_most(budget.left / 10, (edit part) => {
      tighten_ceiling(model, cover, eligibility, cap, edit bounds, edit rng, edit part)
    })

    // This tells whether the numbers would be too few even without the cap.
    bounds += budget.at_most(budget.left / 3, (edit part) => {
      uncapped_bounds(model, cover.standings, numbers, edit rng, edit part)
    })
  }

  mix = balance(model, start, ideal.shares, cap, edit rng, edit budget)

  proposals = mix.entries.map(entry => {
    members = pool.in_order(entry.members.map(person => ids[person]))
    Proposal { members, weight: entry.weight }
  })

  publish(eligibility, numbers, most, proposals, bounds)
}

// A first mix that's within the cap.
fn meet_cap(
  model: Model,
  cover: Cover,
  eligibility: Eligibility,
  cap: Cap,
  edit rng: Rng,
  edit budget: Budget,
) -> Mix fails BuildError {
  claim never fails :impossible(_)
  claim never fails :bad_cap(_, _)
  claim if fails :cap_too_low(least) {
    least > cap.most and eligibility.rules.pool.forces_chance(cap.numbers, least)
  }

  var mix = Mix(model.people.size, cover.panels, cap.numbers)
  if mix.is_within(cap) { return mix }

  squeeze = budget.at_most(budget.left / 2, (edit part) => {
    highest_squeeze(model, cover.standings, edit rng, edit part)
  })

  var least: Int? = none, kinds = Kinds(model, cover)
  if squeeze is some(found) {
    least = forced_chance(eligibility, cap.numbers, cap.most, found.bound(model))
  }

  if least is none {
    saved = if kinds.are_few(model, budget) { budget.left / 2 } else { 0 }
    is_met = budget.at_most(budget.left - saved, (edit part) => {
      lower_to_cap(model, edit mix, cap, edit rng, edit part)
    })

    if is_met { return mix }
  }

  // Whole panels may need a higher cap than fractions of people do, so each figure is tried as one.
  while kinds.obstacle(model, 0, Cap { ..cap, most: least else cap.most }, edit rng, edit budget)
      is some(bound) {
    least = forced_chance(eligibility, cap.numbers, least else cap.most, bound) else break
  }

  if least is some(figure) { fail :cap_too_low(figure) }
  kinds.mix_within(model, cap, edit rng, edit budget) else fail :search_ran_out
}

// Near the least cap, fractions of people can promise far more than whole panels give, even to
// someone who's squeezed out. So each ceiling is tried as a floor, which may give a lower one.
fn tighten_ceiling(
  model: Model,
  cover: Cover,
  eligibility: Eligibility,
  cap: Cap,
  edit bounds: List<Bound>,
  edit rng: Rng,
  edit budget: Budget,
) {
  var kinds = Kinds(model, cover)
  var ceiling = find_ceiling(eligibility, cap.numbers, cap.most, bounds)
  while ceiling > 0 {
    bounds.push(kinds.obstacle(model, ceiling, cap, edit rng, edit budget) else return)
    lower = find_ceiling(eligibility, cap.numbers, cap.most, bounds.last_items(1))
    if lower >= ceiling { return }
    ceiling = lower
  }

  // The cap isn't to blame if the numbers are too few anyway.
  bounds.push(kinds.obstacle(model, 1, Cap.of_all(cap.numbers), edit rng, edit budget) else return)
}

fn any_panel(model: Model, edit rng: Rng, edit budget: Budget) -> Finding {
  find_with_restarts(model, Terms {}, model.people.map(_ => 0.0), edit rng, edit budget)
}

// Narrows an impossible pool's quotas down, by dropping each that it's shown to be impossible
// without.
fn conflicting_quotas(
  pool: Pool,
  shuffled: Pool,
  edit rng: Rng,
  edit budget: Budget,
) -> List<Quota> {
  proved require pool.is_conflict(pool.quotas)
  claim pool.is_conflict(result)

  var conflict = copy pool.quotas
  for done, quota in pool.quotas {
    // Wherever the budget ends this, what's left still conflicts.
    invariant pool.is_conflict(conflict)

    if budget.is_spent() { break }
    others = conflict.filter(other => other != quota)
    steps = budget.left / (pool.quotas.size - done)
    finding =
      budget.at_most(steps, (edit part) => any_panel(Model(shuffled, others), edit rng, edit part))
    if finding is :impossible(argument) and refutes(argument, Rules(pool, others), Case {}) {
      conflict = others
    }
  }

  conflict
}
