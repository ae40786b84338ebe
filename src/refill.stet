// Fills the seats of members who drop out.
import random { Rng }
import ./evidence/argument { refutes }
import ./evidence/rules { Case, Limit, Rules }
import ./pool { Pool, Quota }
import ./search/budget { Budget }
import ./search/closest { closest_panel }
import ./search/finder { find_with_restarts }
import ./search/model { Finding, Model, Terms }
import ./spelling { quoted }

pub data Refill {
  replacements: List<Text>,
  // The whole panel: those who stayed, and then the replacements.
  members: List<Text>,
  // The quotas that it doesn't meet, waived or not, in the pool's order.
  missed: List<Quota>,
}

pub type RefillError =
  | unknown_volunteer(Text)
  | repeated_member(Text)
  | unknown_category(Text)
  | impossible
  | search_ran_out

RefillError is Shown {
  fn text(self) -> Text {
    match self {
      :unknown_volunteer(id) => "{id} isn't one of the volunteers"
      :repeated_member(id) => "{id} is on the panel twice"
      :unknown_category(name) =>
        "{quoted(name)} can't be waived, as no category of that name has quotas"
      :impossible => "the volunteers who are left can't complete the panel within the rules"
      :search_ran_out => "the search budget ran out before replacements were found or ruled out"
    }
  }
}

// Whether a refill has to meet the quotas that aren't waived, or may come as close as it can if it
// finds no way to. Neither brings in someone whom a quota bars, even a waived one.
pub type Fit = exact | closest

pub fn fill_seats(
  pool: Pool,
  members: [Text],
  withdrawn: [Text],
  fit: Fit,
  seed: Int,
  steps: Size,
  waived: [Text] = [],
) -> Refill fails RefillError {
  claim if succeeds { is_honest_refill(pool, members, withdrawn, result) }
  claim if succeeds and fit == :exact { pool.is_panel_for(unwaived(pool, waived), result.members) }
  claim if fails :impossible and fit == :exact {
    has_no_unbarred_refill(pool, unwaived(pool, waived), members, withdrawn)
  }

  claim if fails :impossible and fit == :closest {
    has_no_unbarred_refill(pool, [], members, withdrawn)
  }

  claim if fails :unknown_category(name) { is_first_unknown(pool, waived, name) }
  claim if succeeds {
    every name in waived { pool.has_category(name) }
  }

  check_ids(pool, members, withdrawn)
  if waived.first_where(name => not pool.quotas.any(quota => quota.category == name))
      is some(name) {
    fail :unknown_category(name)
  }

  stayers = members.filter(id => not withdrawn.has(id))
  if not pool.are_apart(stayers) { fail :impossible }
  in_force = pool.quotas.filter(quota => not waived.has(quota.category))
  replacements = match fit {
    :exact => find_exact(pool, in_force, stayers, withdrawn, seed, steps)
    :closest => find_closest(pool, in_force, stayers, withdrawn, seed, steps)
  }

  panel = stayers + replacements
  if not pool.can_seat(panel) or replacements.any(id => withdrawn.has(id) or members.has(id)) {
    panic("the search fills the panel with volunteers who are free to serve")
  }

  if replacements.any(id => pool.bars(id)) { panic("the search leaves out whom a quota bars") }
  missed = pool.missed_quotas(panel)
  if fit == :exact and missed.any(quota => not waived.has(quota.category)) {
    panic("an exact refill meets the quotas that aren't waived")
  }

  Refill { replacements, members: panel, missed }
}

fn check_ids(pool: Pool, members: [Text], withdrawn: [Text]) fails RefillError {
  claim never fails :impossible
  claim never fails :unknown_category(_)
  claim if succeeds {
    every i in 0..members.size {
      every j in 0..i { members[i] != members[j] }
    }
  }

  // A misspelled dropout would otherwise keep their seat.
  for id in members + withdrawn {
    if not pool.volunteers.has(id) { fail :unknown_volunteer(id) }
  }

  for at, id in members {
    if members[..at].has(id) { fail :repeated_member(id) }
  }
}

fn find_exact(
  pool: Pool,
  in_force: [Quota],
  stayers: [Text],
  withdrawn: [Text],
  seed: Int,
  steps: Size,
) -> List<Text> fails RefillError {
  claim if fails :impossible {
    has_no_panel(pool, in_force, stayers, kept_out_of_exact(pool, in_force, stayers, withdrawn))
  }

  var rng = random.new(seed), budget = Budget(steps)
  search = Search(pool, in_force, stayers, edit rng)
  unavailable = kept_out_of_exact(pool, in_force, stayers, withdrawn)
  finding = search.exact(unavailable, edit rng, edit budget)
  check_verdict(finding, pool, in_force, stayers, unavailable)
  search.replacements_in(finding, pool) else fail :search_ran_out
}

// Gives half of the steps to finding an exact refill, and only then looks for a close one.
fn find_closest(
  pool: Pool,
  in_force: [Quota],
  stayers: [Text],
  withdrawn: [Text],
  seed: Int,
  steps: Size,
) -> List<Text> fails RefillError {
  claim if fails :impossible {
    has_no_panel(pool, [], stayers, kept_out(pool, stayers, withdrawn))
  }

  var rng = random.new(seed), budget = Budget(steps)
  search = Search(pool, in_force, stayers, edit rng)
  var exact_rng = copy rng
  exact = budget.at_most(steps / 2, (edit part) => {
    search.exact(kept_out_of_exact(pool, in_force, stayers, withdrawn), edit exact_rng, edit part)
  })

  if search.replacements_in(exact, pool) is some(replacements) { return replacements }

  // The lot only carries on from a search that finished. Wherever the budget cut one off, the next
  // starts the same way, so that a larger budget only takes it further.
  if exact is :impossible(_) { rng = copy exact_rng }
  unavailable = kept_out(pool, stayers, withdrawn)
  finding = closest_panel(search.model, search.terms(unavailable), edit rng, edit budget)
  check_verdict(finding, pool, [], stayers, unavailable)
  search.replacements_in(finding, pool) else fail :search_ran_out
}

// Who can't be on the panel: those who withdrew, and those whom a quota bars from joining it.
fn kept_out(pool: Pool, stayers: [Text], withdrawn: [Text]) -> List<Text> {
  withdrawn + pool.volunteers.keys().filter(id => pool.bars(id) and not stayers.has(id))
}

// With no waiver, the quotas keep out whom they bar by themselves. This isn't a mere shortcut:
// naming those people too would change the search's path, and so the refill that a seed gives.
fn kept_out_of_exact(
  pool: Pool,
  in_force: [Quota],
  stayers: [Text],
  withdrawn: [Text],
) -> List<Text> {
  if in_force == pool.quotas { withdrawn } else { kept_out(pool, stayers, withdrawn) }
}

// Fails if the search found no panel for these quotas, and its argument holds.
fn check_verdict(
  finding: Finding,
  pool: Pool,
  quotas: [Quota],
  stayers: [Text],
  unavailable: [Text],
) fails RefillError {
  claim if fails :impossible { has_no_panel(pool, quotas, stayers, unavailable) }

  if finding is :impossible(argument)
      and refutes(argument, Rules(pool, quotas), refills_of(stayers, unavailable)) {
    fail :impossible
  }
}

// A request as the search sees it, where a person is a position in `ids`. The model has only the
// quotas in force, so the others can't sway the lot.
type Search { ids: List<Text>, model: Model, stayers: List<Size> }

fn Search.new(pool: Pool, in_force: [Quota], stayers: [Text], edit rng: Rng) -> Search {
  shuffled = pool.shuffled(edit rng)
  ids = shuffled.volunteers.keys()
  Search { stayers: positions_of(stayers, ids), ids, model: Model(shuffled, in_force) }
}

fn Search.terms(self, unavailable: [Text]) -> Terms {
  Terms { required: @stayers, excluded: positions_of(unavailable, @ids) }
}

// With equal prices, the search's own noise is the lot.
fn Search.exact(self, unavailable: [Text], edit rng: Rng, edit budget: Budget) -> Finding {
  find_with_restarts(@model, @terms(unavailable), @ids.map(_ => 0.0), edit rng, edit budget)
}

fn Search.replacements_in(self, finding: Finding, pool: Pool) -> List<Text>? {
  :found(panel) = finding else return none
  pool.in_order(panel.filter(person => not @stayers.has(person)).map(person => @ids[person]))
}

fn positions_of(chosen: [Text], ids: [Text]) -> List<Size> {
  wanted = Set.of(chosen)
  var positions = List<Size>()
  for at, id in ids {
    if wanted.has(id) { positions.push(at) }
  }

  positions
}

fn refills_of(stayers: [Text], unavailable: [Text]) -> Case {
  claim every panel: List<Text> {
    if keeps_to(stayers, unavailable, panel) { result.covers(panel) }
  }

  var case = Case { maximums: [Limit(unavailable, 0)] }
  for id in stayers { case.minimums.push(Limit([id], 1)) }
  case
}

spec fn keeps_to(stayers: [Text], unavailable: [Text], panel: [Text]) -> Bool {
  (every id in stayers { panel.has(id) }) and every id in panel { not unavailable.has(id) }
}

// Whether no panel that meets these quotas has all who stayed, and nobody who's unavailable.
spec fn has_no_panel(pool: Pool, quotas: [Quota], stayers: [Text], unavailable: [Text]) -> Bool {
  every panel: List<Text> {
    not (pool.is_panel_for(quotas, panel) and keeps_to(stayers, unavailable, panel))
  }
}

pub spec fn is_first_unknown(pool: Pool, waived: [Text], name: Text) -> Bool {
  waived.first_where(each => not pool.has_category(each)) == name
}

pub spec fn unwaived(pool: Pool, waived: [Text]) -> [Quota] {
  pool.quotas.filter(quota => not waived.has(quota.category))
}

// Whether every panel that meets these quotas unseats someone who stayed, has someone who withdrew,
// or brings in someone whom any of the pool's quotas bars.
pub spec fn has_no_unbarred_refill(
  pool: Pool,
  quotas: [Quota],
  before: [Text],
  withdrawn: [Text],
) -> Bool {
  every after: List<Text> {
    if pool.is_panel_for(quotas, after) {
      (any id in before { not withdrawn.has(id) and not after.has(id) }) or any id in after {
        withdrawn.has(id) or (pool.is_barred(id) and not before.has(id))
      }
    }
  }
}

pub spec fn is_honest_refill(pool: Pool, before: [Text], withdrawn: [Text], after: Refill) -> Bool {
  pool.is_full_panel(after.members)
    and (every id in before { withdrawn.has(id) or after.members.has(id) })
    and (every id in after.members { not withdrawn.has(id) })
    and (every id in after.replacements { not pool.is_barred(id) })
    and (every id: Text {
      after.replacements.has(id) == (after.members.has(id) and not before.has(id))
    })
    and every quota: Quota {
      after.missed.has(quota) == (pool.quotas.has(quota) and not pool.meets(quota, after.members))
    }
}
