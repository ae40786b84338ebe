// Finds the panel that misses the quotas by the fewest seats, by asking for one that's closer than
// the last, until there's none or the budget is spent.
import random { Rng }
import ../evidence/argument { Argument }
import ./budget { Budget }
import ./draft { Draft }
import ./finder { find_with_restarts }
import ./model { Finding, Model, Terms }

// How many random starts the quick look for a close panel makes.
const close_tries = 100

// The panel follows every rule but the quotas, so it's only impossible if those rules are.
pub fn closest_panel(strict: Model, terms: Terms, edit rng: Rng, edit budget: Budget) -> Finding {
  model = strict.without_excess_minimums()
  first = close_panel(model, terms, edit rng, edit budget)
  :found(members) = first else return first
  if model.panel_size - terms.required.size <= 1 { return first }

  // If every quota is exact, a seat that leaves one joins another, so misses differ by twos.
  least_gain = if model.has_only_exact_quotas() { 2.0 } else { 1.0 }
  prices = model.people.map(_ => 0.0)
  var closest = members
  while model.seats_missed(closest) >= least_gain {
    eased = model.with_leeway(model.seats_missed(closest) - least_gain)
    :found(closer) = find_with_restarts(eased, terms, prices, edit rng, edit budget) else break
    closest = closer
  }

  :found(closest)
}

// For when no panel is valid. Takes a quick look for one that follows the other rules, and misses
// the quotas by few seats in all. With one seat to fill, it finds the best there is.
fn close_panel(model: Model, terms: Terms, edit rng: Rng, edit budget: Budget) -> Finding {
  var drafts = List<Draft>()
  while drafts.size < close_tries and not budget.is_spent() {
    lots = model.people.map(_ => rng.float())

    // These appeals are all less than one seat's harm, so they only break ties.
    appeals = model.people.map(_ => rng.float())
    var draft =
      Draft.rounded(model, terms, lots, appeals) else return :impossible(wrong_size(model, terms))
    if draft.reseat(model, edit budget) { drafts.push(draft) }
  }

  closest = drafts.min_by(draft => model.total_miss(draft.counts)) else return :undecided
  :found(closest.members.sorted())
}

// The argument, from the panel's size alone, that too many are required or too few are available.
fn wrong_size(model: Model, terms: Terms) -> Argument {
  [:dead_end([if terms.required.size > model.panel_size { -1.0 } else { 1.0 }])]
}
