// Where a weighing gets a better panel, when those that it knows aren't enough. The stages that
// weigh panels differ in this, and in whether a row is a person or a kind.
import random { Rng }
import ./budget { Budget }
import ./catalog { Catalog }
import ./finder { Pricing, find_or_bound, find_panel_above, usual_steps }
import ./model { Model, Terms }
import ./simplex { tolerance }

// This breaks ties in a thorough search. A bound is that much looser, so it's well below one number
// in a billion.
const bound_noise = 1e-11

// A quick search may take as long as finding this many panels.
const quick_effort = 5

// A listed panel whose total price leads by less than this is taken as tied.
const least_lead = 1e-9

pub type Supply =
  // A search that ends with a panel or an argument that there's none, if the budget allows. People
  // of one kind have to share a row.
  | thorough(Terms)
  // A search that soon gives up, and shows nothing if it does.
  | quick
  // Every panel of a small pool. It's sure when there's none better, but its argument is empty.
  | listed(Frozen<Catalog>)

// What an obstacle's weights are divided by, so that the prices that matter are up to 1. A negative
// weight matters where a cap is in the way, and in a bound, whose prices are from -1 to 1. The
// two scales seldom differ, but a seed's list could depend on which one a quick search gets.
pub fn Supply.scale_of(self, weights: [F64], is_capped: Bool) -> F64 {
  is_signed = self is :quick and not is_capped
  weights.map(weight => if is_signed { weight } else { weight.abs() }).max()
    else panic("there's a row")
}

// Looks for a panel whose members have a higher total price than those of any known one.
pub fn Supply.better_panel(
  self,
  model: Model,
  known: [List<Size>],
  prices: [F64],
  edit rng: Rng,
  edit budget: Budget,
) -> Pricing {
  match self {
    :thorough(terms) => {
      noisy = prices.map(price => price + bound_noise * rng.float())
      find_or_bound(model, terms, noisy, best_total(known, prices) + tolerance, edit budget)
    }
    :quick => {
      // The noise breaks ties, and adds less than the tolerance to a panel's price.
      noise = tolerance / F64(model.panel_size)
      noisy = prices.map(price => price + noise * rng.float())
      found = budget.at_most(quick_effort * usual_steps(model), (edit part) => {
        find_panel_above(model, Terms {}, noisy, best_total(known, noisy) + tolerance, edit part)
      })

      if found is some(members) { :above(members) } else { :undecided }
    }
    :listed(catalog) => {
      best = catalog.best(prices, edit budget)
      lead = best.sum(person => prices[person]) - best_total(known, prices)
      if lead < least_lead { :bounded([]) } else { :above(best) }
    }
  }
}

fn best_total(panels: [List<Size>], prices: [F64]) -> F64 {
  totals = panels.map(members => members.sum(person => prices[person]))
  totals.max() else panic("a panel is known")
}
