// Fills the seats of members who drop out.
import random
import ./evidence/argument { refutes }
import ./evidence/rules { Case, Limit, Rules }
import ./pool { Pool, Quota }
import ./search/budget { Budget }
import ./search/closest { closest_panel }
import ./search/finder { find_with_restarts }
import ./search/model { Model, Terms }
import ./spelling { quoted }

pub data Refill {
  replacements: List<Text>,
  // The whole panel: those who stayed, and then the replacements.
  members: List<Text>,
  // The quotas that it doesn't meet, waived or not, in the pool's order.
  missed: List<Quota>,
}

pub type RefillError =
  | unknown_volunteer(Text)
  | repeated_member(Text)
  | unknown_category(Text)
  | impossible
  | search_ran_out

RefillError is Shown {
  fn text(self) -> Text {
    match self {
      :unknown_volunteer(id) => "{id} isn't one of the volunteers"
      :repeated_member(id) => "{id} is on the panel twice"
      :unknown_category(name) =>
        "{quoted(name)} can't be waived, as no category of that name has quotas"
      :impossible => "the volunteers who are left can't complete the panel within the rules"
      :search_ran_out => "the search budget ran out before replacements were found or ruled out"
    }
  }
}

// Whether a refill has to meet the quotas that aren't waived, or may come as close as it can if it
// finds no way to. Neither brings in someone whom a quota bars, even a waived one.
pub type Fit = exact | closest

pub fn fill_seats(
  pool: Pool,
  members: [Text],
  withdrawn: [Text],
  fit: Fit,
  seed: Int,
  steps: Size,
  waived: [Text] = [],
) -> Refill fails RefillError {
  claim if succeeds { is_honest_refill(pool, members, withdrawn, result) }
  claim if succeeds and fit == :exact { pool.is_panel_for(unwaived(pool, waived), result.members) }
  claim if fails :impossible and fit == :exact and waived.is_empty() {
    has_no_refill(pool, pool.quotas, members, withdrawn)
  }

  claim if fails :impossible and fit == :exact {
    has_no_unbarred_refill(pool, unwaived(pool, waived), members, withdrawn)
  }

  claim if fails :impossible and fit == :closest {
    has_no_unbarred_refill(pool, [], members, withdrawn)
  }

  claim if fails :unknown_category(name) { is_first_unknown(pool, waived, name) }
  claim if succeeds {
    every name in waived { pool.has_category(name) }
  }

  check_ids(pool, members, withdrawn)
  if waived.first_where(name => not pool.quotas.any(quota => quota.category == name))
      is some(name) {
    fail :unknown_category(name)
  }

  stayers = members.filter(id => not withdrawn.has(id))
  if not pool.are_apart(stayers) { fail :impossible }
  in_force = pool.quotas.filter(quota => not waived.has(quota.category))
  replacements = find_replacements(pool, in_force, stayers, withdrawn, fit, seed, steps)
  panel = stayers + replacements
  if not pool.can_seat(panel) or replacements.any(id => withdrawn.has(id) or members.has(id)) {
    panic("the search fills the panel with volunteers who are free to serve")
  }

  if replacements.any(id => pool.bars(id)) { panic("the search leaves out whom a quota bars") }
  missed = pool.missed_quotas(panel)
  if fit == :exact and missed.any(quota => not waived.has(quota.category)) {
    panic("an exact refill meets the quotas that aren't waived")
  }

  Refill { replacements, members: panel, missed }
}

fn check_ids(pool: Pool, members: [Text], withdrawn: [Text]) fails RefillError {
  claim never fails :impossible
  claim never fails :unknown_category(_)
  claim if succeeds {
    every i in 0..members.size {
      every j in 0..i { members[i] != members[j] }
    }
  }

  // A misspelled dropout would otherwise keep their seat.
  for id in members + withdrawn {
    if not pool.volunteers.has(id) { fail :unknown_volunteer(id) }
  }

  for at, id in members {
    if members[..at].has(id) { fail :repeated_member(id) }
  }
}

// The search never sees the pool's other quotas, so they can't sway the lot.
fn find_replacements(
  pool: Pool,
  in_force: [Quota],
  stayers: [Text],
  withdrawn: [Text],
  fit: Fit,
  seed: Int,
  steps: Size,
) -> List<Text> fails RefillError {
  claim if fails :impossible {
    every panel: List<Text> {
      not (pool.is_panel_for(binding_quotas(in_force, fit), panel)
        and keeps_to(
          stayers,
          kept_out(pool, binding_quotas(in_force, fit), stayers, withdrawn),
          panel,
        ))
    }
  }

  var rng = random.new(seed), budget = Budget(steps)
  shuffled = pool.shuffled(edit rng)
  ids = shuffled.volunteers.keys()
  model = Model(shuffled, in_force)
  terms = Terms {
    required: positions_of(stayers, ids),
    excluded: positions_of(kept_out(pool, in_force, stayers, withdrawn), ids),
  }

  saved_rng = copy rng

  // With equal prices, the search's own noise is the lot.
  var finding = budget.at_most(if fit == :exact { steps } else { steps / 2 }, (edit part) => {
    find_with_restarts(model, terms, ids.map(_ => 0.0), edit rng, edit part)
  })

  binding = binding_quotas(in_force, fit)
  unavailable = kept_out(pool, binding, stayers, withdrawn)
  if fit == :closest and finding is not :found(_) {
    // This search starts the same way wherever the budget cut that one off, so that a larger budget
    // only takes it further.
    if finding is :undecided { rng = copy saved_rng }
    excluded = positions_of(unavailable, ids)
    finding = closest_panel(model, Terms { ..terms, excluded }, edit rng, edit budget)
  }

  match finding {
    :found(panel) => {
      pool.in_order(panel.filter(person => not terms.required.has(person)).map(at => ids[at]))
    }
    :impossible(argument) => {
      rules = Rules(pool, binding)
      if refutes(argument, rules, refills_of(stayers, unavailable)) { fail :impossible }
      fail :search_ran_out
    }
    :undecided => fail :search_ran_out
  }
}

fn positions_of(chosen: [Text], ids: [Text]) -> List<Size> {
  wanted = Set.of(chosen)
  var positions = List<Size>()
  for at, id in ids {
    if wanted.has(id) { positions.push(at) }
  }

  positions
}

// Who can't be on the panel. While all the quotas bind, they keep out whom they bar by themselves.
fn kept_out(pool: Pool, binding: [Quota], stayers: [Text], withdrawn: [Text]) -> List<Text> {
  if binding == pool.quotas { return withdrawn }
  withdrawn + pool.volunteers.keys().filter(id => pool.bars(id) and not stayers.has(id))
}

fn binding_quotas(in_force: [Quota], fit: Fit) -> List<Quota> {
  match fit {
    :exact => in_force
    :closest => []
  }
}

fn refills_of(stayers: [Text], unavailable: [Text]) -> Case {
  claim every panel: List<Text> {
    if keeps_to(stayers, unavailable, panel) { result.covers(panel) }
  }

  var case = Case { maximums: [Limit(unavailable, 0)] }
  for id in stayers { case.minimums.push(Limit([id], 1)) }
  case
}

spec fn keeps_to(stayers: [Text], unavailable: [Text], panel: [Text]) -> Bool {
  (every id in stayers { panel.has(id) }) and every id in panel { not unavailable.has(id) }
}

pub spec fn is_first_unknown(pool: Pool, waived: [Text], name: Text) -> Bool {
  waived.first_where(each => not pool.has_category(each)) == name
}

pub spec fn unwaived(pool: Pool, waived: [Text]) -> [Quota] {
  pool.quotas.filter(quota => not waived.has(quota.category))
}

// Whether every panel that meets these quotas unseats someone who stayed, or has someone who
// withdrew.
pub spec fn has_no_refill(pool: Pool, quotas: [Quota], before: [Text], withdrawn: [Text]) -> Bool {
  every after: List<Text> {
    if pool.is_panel_for(quotas, after) {
      (any id in before { not withdrawn.has(id) and not after.has(id) })
        or any id in after { withdrawn.has(id) }
    }
  }
}

// Whether every panel that meets these quotas unseats someone who stayed, has someone who withdrew,
// or brings in someone whom any of the pool's quotas bars.
pub spec fn has_no_unbarred_refill(
  pool: Pool,
  quotas: [Quota],
  before: [Text],
  withdrawn: [Text],
) -> Bool {
  every after: List<Text> {
    if pool.is_panel_for(quotas, after) {
      (any id in before { not withdrawn.has(id) and not after.has(id) }) or any id in after {
        withdrawn.has(id) or (pool.is_barred(id) and not before.has(id))
      }
    }
  }
}

pub spec fn is_honest_refill(pool: Pool, before: [Text], withdrawn: [Text], after: Refill) -> Bool {
  pool.is_full_panel(after.members)
    and (every id in before { withdrawn.has(id) or after.members.has(id) })
    and (every id in after.members { not withdrawn.has(id) })
    and (every id in after.replacements { not pool.is_barred(id) })
    and (every id: Text {
      after.replacements.has(id) == (after.members.has(id) and not before.has(id))
    })
    and every quota: Quota {
      after.missed.has(quota) == (pool.quotas.has(quota) and not pool.meets(quota, after.members))
    }
}
