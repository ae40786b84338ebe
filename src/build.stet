// Runs the stages of the search, and publishes what they arrive at. search/README.md says which
// stage runs when.
import random { Rng }
import ./capping { add_capped_bounds, meet_cap, steps_to_meet }
import ./evidence/argument { refutes }
import ./evidence/eligibility { Eligibility }
import ./evidence/rules { Case, Rules }
import ./lottery { Lottery, Numbers, Proposal, publish }
import ./pool { Pool, Quota }
import ./search/balance { balance }
import ./search/budget { Budget }
import ./search/cap { Cap }
import ./search/cover { cover_everyone }
import ./search/finder { find_with_restarts }
import ./search/ideal { bounds_from, ideal_chances }
import ./search/model { Finding, Model, Terms }

// The ideal chances may take one part in this many of the steps that are left.
const ideal_part = 3

pub type BuildError =
  // No panel meets these quotas together. If the list is empty, the pool has too few households.
  | impossible(List<Quota>)
  | search_ran_out
  | bad_cap(cap: Int, numbers: Int)
  // Every lottery gives someone at least this many numbers, which is more than the cap.
  | cap_too_low(Int)

BuildError is Shown {
  fn text(self) -> Text {
    match self {
      :impossible([]) => "the volunteers come from fewer households than the panel has seats"
      :impossible(quotas) => {
        ranges = quotas.map(quota => "{quota.min} to {quota.max} with {quota.label()}")
        "no panel of this size, with one person from a household, has {ranges.join(" and ")}"
      }
      :search_ran_out => {
        "the search budget ran out before a valid panel, or a lottery within the cap, was found or "
          + "ruled out"
      }
      :bad_cap(cap, numbers) => "a cap has to be from 1 to {numbers}, and can't be {cap}"
      :cap_too_low(least) =>
        "the cap can't be met, as every lottery gives someone at least {least} numbers"
    }
  }
}

// `most` is the cap, which is all the numbers if none was given.
pub fn build(pool: Pool, seed: Int, numbers: Numbers, most: Int, steps: Size) -> Lottery
    fails BuildError {
  claim (fails :bad_cap(_, _)) == not (1 <= most <= numbers)
  claim if succeeds { identical(result.pool, pool) and result.numbers == numbers }
  claim if succeeds { result.cap == most }
  claim if fails :impossible(quotas) { pool.is_conflict(quotas) }
  claim if fails :cap_too_low(least) { least > most and pool.forces_chance(numbers, least) }

  if not (1 <= most <= numbers) { fail :bad_cap(most, numbers) }
  cap = Cap { most, numbers }
  var rng = random.new(seed), budget = Budget(steps)
  shuffled = pool.shuffled(edit rng)
  model = Model(shuffled, pool.quotas)
  first = match any_panel(model, edit rng, edit budget) {
    :found(members) => members
    :impossible(argument) => {
      if not refutes(argument, Rules(pool, pool.quotas), Case {}) { fail :search_ran_out }
      fail :impossible(conflicting_quotas(pool, shuffled, edit rng, edit budget))
    }
    :undecided => fail :search_ran_out
  }

  cover = budget.at_most(budget.left - steps_to_meet(cap, budget), (edit part) => {
    cover_everyone(model, first, edit rng, edit part)
  })

  ids = shuffled.volunteers.keys()
  examples = cover.panels.map(members => members.map(person => ids[person]))
  eligibility = Eligibility(pool, examples, cover.exclusions)

  start = match meet_cap(model, cover, eligibility, cap, edit rng, edit budget) {
    :met(mix) => mix
    :too_low(least) => fail :cap_too_low(least)
    :undecided => fail :search_ran_out
  }

  ideal = budget.at_most(budget.left / ideal_part, (edit part) => {
    ideal_chances(model, cover.standings, cap, edit rng, edit part)
  })

  var bounds = bounds_from(ideal.squeeze, model, cap)
  if cap.binds() {
    add_capped_bounds(model, cover, eligibility, cap, edit bounds, edit rng, edit budget)
  }

  mix = balance(model, start, ideal.shares, cap, edit rng, edit budget)
  proposals = mix.entries.map(entry => {
    members = pool.in_order(entry.members.map(person => ids[person]))
    Proposal { members, weight: entry.weight }
  })

  publish(eligibility, numbers, most, proposals, bounds)
}

fn any_panel(model: Model, edit rng: Rng, edit budget: Budget) -> Finding {
  find_with_restarts(model, Terms {}, model.people.map(_ => 0.0), edit rng, edit budget)
}

// Narrows an impossible pool's quotas down, by dropping each that it's shown to be impossible
// without.
fn conflicting_quotas(
  pool: Pool,
  shuffled: Pool,
  edit rng: Rng,
  edit budget: Budget,
) -> List<Quota> {
  proved require pool.is_conflict(pool.quotas)
  claim pool.is_conflict(result)

  var conflict = copy pool.quotas
  for done, quota in pool.quotas {
    // Wherever the budget ends this, what's left still conflicts.
    invariant pool.is_conflict(conflict)

    if budget.is_spent() { break }
    others = conflict.filter(other => other != quota)
    steps = budget.left / (pool.quotas.size - done)
    finding =
      budget.at_most(steps, (edit part) => any_panel(Model(shuffled, others), edit rng, edit part))
    if finding is :impossible(argument) and refutes(argument, Rules(pool, others), Case {}) {
      conflict = others
    }
  }

  conflict
}
