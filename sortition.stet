// Selects a citizens' panel by lot, so that it meets quotas and the volunteers' chances are as even
// as those quotas allow.

pub module

import ./src/build
import ./src/lottery
import ./src/pool
import ./src/refill

pub type Volunteer = pool.Volunteer
pub type Quota = pool.Quota
pub type Pool = pool.Pool
pub type InputError = pool.InputError

pub type Lottery = lottery.Lottery
pub type Numbers = lottery.Numbers
pub type Panel = lottery.Panel
pub type Reason = lottery.Reason
pub type DrawError = lottery.DrawError
pub type BuildError = build.BuildError

pub type Refill = refill.Refill
pub type RefillError = refill.RefillError

// A search's steps. Each is about one pass over the volunteers.
pub const default_budget = 300_000

// Collects valid panels, and shares the numbers 0 to `numbers - 1` among them so as to raise the
// lowest chances. Nobody gets more of them than `cap`, which is from 1 to `numbers`. The same
// arguments always give the same lottery.
pub fn build_lottery(
  pool: Pool,
  seed: Int,
  numbers: Numbers = 10_000,
  budget: Size = default_budget,
  cap: Int? = none,
) -> Lottery fails BuildError uses nothing {
  spec most = cap else numbers

  claim (fails :bad_cap(_, _)) == not (1 <= most <= numbers)
  claim if succeeds { identical(result.pool, pool) and result.numbers == numbers }
  claim if succeeds {
    result.cap == most and every _, chance in result.chances { chance <= most }
  }

  claim if fails :impossible(quotas) {
    pool.is_conflict(quotas) and every members: List<Text> { not pool.is_valid_panel(members) }
  }

  // A cap is only ruled out if every lottery would exceed it, and never when there's none.
  claim if fails :cap_too_low(least) { least > most and pool.forces_chance(numbers, least) }

  build.build(pool, seed, numbers, cap else numbers, budget)
}

// Chooses replacements by lot, so that the panel is valid again and everyone who stayed keeps their
// seat. `withdrawn` is everyone who has dropped out or declined so far, whether or not they're
// among `members`. The quotas of the `waived` categories are set aside for this call, and listed if
// they're missed, but a maximum of 0 still keeps people from being brought in.
pub fn replace_dropouts(
  pool: Pool,
  members: [Text],
  withdrawn: [Text],
  seed: Int,
  budget: Size = default_budget,
  waived: [Text] = [],
) -> Refill fails RefillError uses nothing {
  claim if succeeds { refill.is_honest_refill(pool, members, withdrawn, result) }
  claim if succeeds {
    every quota in pool.quotas {
      waived.has(quota.category) or pool.meets(quota, result.members)
    }
  }

  claim if fails :impossible {
    refill.has_no_unbarred_refill(pool, refill.unwaived(pool, waived), members, withdrawn)
  }

  claim if fails :unknown_category(name) { refill.is_first_unknown(pool, waived, name) }
  claim if succeeds {
    every name in waived { pool.has_category(name) }
  }

  refill.fill_seats(pool, members, withdrawn, :exact, seed, budget, waived)
}

// Like `replace_dropouts`, but if it finds no valid refill, it returns the closest that it finds,
// counted in seats over or under the quotas that aren't waived. The panel's size and the rule on
// households still hold, and nobody is brought in who counts toward a quota whose maximum is 0.
pub fn closest_replacements(
  pool: Pool,
  members: [Text],
  withdrawn: [Text],
  seed: Int,
  budget: Size = default_budget,
  waived: [Text] = [],
) -> Refill fails RefillError uses nothing {
  claim if succeeds { refill.is_honest_refill(pool, members, withdrawn, result) }
  claim if fails :impossible { refill.has_no_unbarred_refill(pool, [], members, withdrawn) }
  claim if fails :unknown_category(name) { refill.is_first_unknown(pool, waived, name) }
  claim if succeeds {
    every name in waived { pool.has_category(name) }
  }

  refill.fill_seats(pool, members, withdrawn, :closest, seed, budget, waived)
}
