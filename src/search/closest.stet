// Finds the panel that misses the quotas by the fewest seats, by asking for one that's closer than
// the last, until there's none or the budget is spent.
import random { Rng }
import ./budget { Budget }
import ./finder { find_with_restarts }
import ./model { Finding, Model, Terms }
import ./repair { close_panel }

// The panel follows every rule but the quotas, so it's only impossible if those rules are.
pub fn closest_panel(strict: Model, terms: Terms, edit rng: Rng, edit budget: Budget) -> Finding {
  model = strict.without_excess_minimums()
  first = close_panel(model, terms, edit rng, edit budget)
  :found(members) = first else return first
  if model.panel_size - terms.required.size <= 1 { return first }

  // If every quota is exact, a seat that leaves one joins another, so misses differ by twos.
  least_gain = if model.has_only_exact_quotas() { 2.0 } else { 1.0 }
  prices = model.people.map(_ => 0.0)
  var closest = members
  while model.seats_missed(closest) >= least_gain {
    eased = model.with_leeway(model.seats_missed(closest) - least_gain)
    :found(closer) = find_with_restarts(eased, terms, prices, edit rng, edit budget) else break
    closest = closer
  }

  :found(closest)
}
