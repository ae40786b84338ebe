// Who has been shown to fit some panel, and who has been shown to fit none.
import ../pool { Pool }
import ./argument { Argument, refutes }
import ./rules { Case, Limit, Rules }

// The search's argument that no panel has any of these people.
pub data Exclusion { people: Frozen<Set<Text>>, argument: Argument }

pub type Eligibility {
  pub readonly rules: Rules,
  pub readonly fit: Set<Text>,
  pub readonly unfit: Set<Text>,
}
  claim @rules.quotas == @rules.pool.quotas
  claim every id in @fit { @rules.pool.has_panel_with(id) }
  claim every id in @unfit { not @rules.pool.has_panel_with(id) }

// A panel that isn't valid shows nothing, and nor does an argument that doesn't hold.
pub fn Eligibility.new(pool: Pool, panels: [List<Text>], exclusions: [Exclusion]) -> Eligibility {
  claim identical(result.rules.pool, pool)

  rules = Rules(pool, pool.quotas)
  var fit = Set<Text>(), unfit = Set<Text>()
  for members in panels {
    if pool.allows(members) { fit.extend(members) }
  }

  for exclusion in exclusions {
    if exclusion.holds(rules) { unfit.add_all(exclusion.people) }
  }

  Eligibility { rules, fit, unfit }
}

fn Exclusion.holds(self, rules: Rules) -> Bool {
  proved require rules.quotas == rules.pool.quotas
  claim if result {
    every id in @people { not rules.pool.has_panel_with(id) }
  }

  refutes(@argument, rules, Case { minimums: [Limit { people: @people, seats: 1 }] })
}
