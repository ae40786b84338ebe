// Fills the seats of members who drop out.
import random
import ./evidence/argument { refutes }
import ./evidence/rules { Case, Limit, Rules }
import ./pool { Pool, Quota }
import ./search/budget { Budget }
import ./search/finder { find_with_restarts }
import ./search/model { Model, Terms }
import ./search/repair { closest_panel }

pub data Refill {
  replacements: List<Text>,
  // The whole panel: those who stayed, and then the replacements.
  members: List<Text>,
  // The quotas that it doesn't meet.
  missed: List<Quota>,
}

pub type RefillError = unknown_volunteer(Text) | repeated_member(Text) | impossible | search_ran_out

RefillError is Shown {
  fn text(self) -> Text {
    match self {
      :unknown_volunteer(id) => "{id} isn't one of the volunteers"
      :repeated_member(id) => "{id} is on the panel twice"
      :impossible => "the volunteers who are left can't complete the panel within the rules"
      :search_ran_out => "the search budget ran out before replacements were found or ruled out"
    }
  }
}

// Whether a refill has to meet the quotas, or may come as close as it can if it finds no way to.
pub type Fit = exact | closest

pub fn fill_seats(
  pool: Pool,
  members: [Text],
  withdrawn: [Text],
  fit: Fit,
  seed: Int,
  steps: Size,
) -> Refill fails RefillError {
  claim if succeeds { is_honest_refill(pool, members, withdrawn, result) }
  claim if succeeds and fit == :exact { pool.is_valid_panel(result.members) }
  claim if fails :impossible {
    has_no_refill(pool, binding_quotas(pool, fit), members, withdrawn)
  }

  check_ids(pool, members, withdrawn)
  stayers = members.filter(id => not withdrawn.has(id))
  if not pool.are_apart(stayers) { fail :impossible }
  replacements = find_replacements(pool, stayers, withdrawn, fit, seed, steps)
  panel = stayers + replacements
  if not pool.can_seat(panel) or replacements.any(id => withdrawn.has(id) or members.has(id)) {
    panic("the search fills the panel with volunteers who are free to serve")
  }

  if fit == :exact and not pool.allows(panel) { panic("an exact refill meets the quotas") }
  Refill { replacements, members: panel, missed: pool.missed_quotas(panel) }
}

fn check_ids(pool: Pool, members: [Text], withdrawn: [Text]) fails RefillError {
  claim never fails :impossible
  claim if succeeds {
    every i in 0..members.size {
      every j in 0..i { members[i] != members[j] }
    }
  }

  // A misspelled dropout would otherwise keep their seat.
  for id in members + withdrawn {
    if not pool.volunteers.has(id) { fail :unknown_volunteer(id) }
  }

  for at, id in members {
    if members[..at].has(id) { fail :repeated_member(id) }
  }
}

fn find_replacements(
  pool: Pool,
  stayers: [Text],
  withdrawn: [Text],
  fit: Fit,
  seed: Int,
  steps: Size,
) -> List<Text> fails RefillError {
  claim if fails :impossible {
    every panel: List<Text> {
      not (pool.is_panel_for(binding_quotas(pool, fit), panel)
        and keeps_to(stayers, withdrawn, panel))
    }
  }

  var rng = random.new(seed), budget = Budget(steps)
  shuffled = pool.shuffled(edit rng)
  ids = shuffled.volunteers.keys()
  model = Model(shuffled, pool.quotas)
  terms = Terms {
    required: model.everyone().filter(person => stayers.has(ids[person])),
    excluded: model.everyone().filter(person => withdrawn.has(ids[person])),
  }

  // With equal prices, the search's own noise is the lot.
  var finding = budget.at_most(if fit == :exact { steps } else { steps / 2 }, (edit part) => {
    find_with_restarts(model, terms, ids.map(_ => 0.0), edit rng, edit part)
  })

  if fit == :closest and finding is not :found(_) {
    finding = closest_panel(model, terms, edit rng, edit budget)
  }

  match finding {
    :found(panel) => {
      pool.in_order(panel.filter(person => not terms.required.has(person)).map(at => ids[at]))
    }
    :impossible(argument) => {
      rules = Rules(pool, binding_quotas(pool, fit))
      if refutes(argument, rules, refills_of(stayers, withdrawn)) { fail :impossible }
      fail :search_ran_out
    }
    :undecided => fail :search_ran_out
  }
}

pub fn binding_quotas(pool: Pool, fit: Fit) -> List<Quota> {
  match fit {
    :exact => pool.quotas
    :closest => []
  }
}

fn refills_of(stayers: [Text], withdrawn: [Text]) -> Case {
  claim every panel: List<Text> {
    if keeps_to(stayers, withdrawn, panel) { result.covers(panel) }
  }

  var case = Case { caps: [Limit(withdrawn, 0)] }
  for id in stayers { case.floors.push(Limit([id], 1)) }
  case
}

spec fn keeps_to(stayers: [Text], withdrawn: [Text], panel: [Text]) -> Bool {
  (every id in stayers { panel.has(id) }) and every id in panel { not withdrawn.has(id) }
}

// Whether every panel that meets these quotas unseats someone who stayed, or has someone who
// withdrew.
pub spec fn has_no_refill(pool: Pool, quotas: [Quota], before: [Text], withdrawn: [Text]) -> Bool {
  every after: List<Text> {
    if pool.is_panel_for(quotas, after) {
      (any id in before { not withdrawn.has(id) and not after.has(id) })
        or any id in after { withdrawn.has(id) }
    }
  }
}

pub spec fn is_honest_refill(pool: Pool, before: [Text], withdrawn: [Text], after: Refill) -> Bool {
  pool.is_full_panel(after.members)
    and (every id in before { withdrawn.has(id) or after.members.has(id) })
    and (every id in after.members { not withdrawn.has(id) })
    and (every id in after.replacements { not pool.is_barred(id) })
    and (every id: Text {
      after.replacements.has(id) == (after.members.has(id) and not before.has(id))
    })
    and every quota: Quota {
      after.missed.has(quota) == (pool.quotas.has(quota) and not pool.meets(quota, after.members))
    }
}
