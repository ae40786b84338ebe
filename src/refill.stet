// Fills the seats of members who drop out.
import random
import ./pool { Pool }
import ./search/budget { Budget }
import ./search/finder { find_with_restarts }
import ./search/model { Model, Terms }

// `members` is the whole panel: those who stayed, and then their new colleagues.
pub data Refill { replacements: List<Text>, members: List<Text> }

pub type RefillError = unknown_volunteer(Text) | repeated_member(Text) | impossible | search_ran_out

RefillError is Shown {
  fn text(self) -> Text {
    match self {
      :unknown_volunteer(id) => "{id} isn't one of the volunteers"
      :repeated_member(id) => "{id} is on the panel twice"
      :impossible => "no volunteers who are left make a valid panel with those who stayed"
      :search_ran_out => "the search budget ran out before replacements were found or ruled out"
    }
  }
}

pub fn fill_seats(pool: Pool, members: [Text], withdrawn: [Text], seed: Int, steps: Size) -> Refill
    fails RefillError {
  claim if succeeds { is_fair_refill(pool, members, withdrawn, result) }

  check_ids(pool, members, withdrawn)
  stayers = members.filter(id => not withdrawn.has(id))
  replacements = find_replacements(pool, stayers, withdrawn, seed, steps)
  panel = stayers + replacements
  if not pool.allows(panel) or replacements.any(id => withdrawn.has(id) or members.has(id)) {
    panic("the search completes a valid panel, from volunteers who are free")
  }

  Refill { replacements, members: panel }
}

fn check_ids(pool: Pool, members: [Text], withdrawn: [Text]) fails RefillError {
  // A misspelled dropout would otherwise keep their seat.
  for id in members + withdrawn {
    if not pool.volunteers.has(id) { fail :unknown_volunteer(id) }
  }

  for at, id in members {
    if members[..at].has(id) { fail :repeated_member(id) }
  }
}

fn find_replacements(
  pool: Pool,
  stayers: [Text],
  withdrawn: [Text],
  seed: Int,
  steps: Size,
) -> List<Text> fails RefillError {
  ids = pool.volunteers.keys()
  model = Model(pool, pool.quotas)
  terms = Terms {
    required: model.everyone().filter(person => stayers.has(ids[person])),
    excluded: model.everyone().filter(person => withdrawn.has(ids[person])),
  }

  // With equal prices, the search's own noise is the lot.
  var rng = random.new(seed), budget = Budget(steps)
  match find_with_restarts(model, terms, ids.map(_ => 0.0), edit rng, edit budget) {
    :found(panel) => panel.filter(person => not terms.required.has(person)).map(at => ids[at])
    :impossible => fail :impossible
    :undecided => fail :search_ran_out
  }
}

pub spec fn is_fair_refill(pool: Pool, before: [Text], withdrawn: [Text], after: Refill) -> Bool {
  pool.is_valid_panel(after.members)
    and (every id in before { withdrawn.has(id) or after.members.has(id) })
    and (every id in after.members { not withdrawn.has(id) })
    and every id: Text {
      after.replacements.has(id) == (after.members.has(id) and not before.has(id))
    }
}
