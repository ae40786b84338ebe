// The search's reasons for saying that there's no panel, or none above some price, and a check of
// them that doesn't trust it.
import ./rules { Case, Limit, Rules }
import ./tariff { Tariff }

// A step deals with the latest case that's still open.
pub type Step =
  // Splits it in two. These people have at least these seats, which comes next, or they have fewer.
  | split(Limit)
  // Closes it, with weights for a tariff that none of its panels could afford.
  | dead_end(List<F64>)
  // Closes it, with weights for a tariff that limits the total price of its panels.
  | bounded(List<F64>)

pub type Argument = List<Step>

// What the search offers to show that no panel costs more than some allowance.
pub type Bound =
  // A weight for each of the rules' rows, from which each person's cost follows.
  | weighted(List<F64>)
  // A price from -1 to 1 for each person, and an argument about how high a panel's total can be.
  | argued(prices: Map<Text, F64>, argument: Argument)

// Whether the argument shows that no panel of this case follows the rules.
pub fn refutes(argument: [Step], rules: Rules, case: Case) -> Bool {
  claim if result {
    every members: List<Text> { not rules.admits(case, members) }
  }

  argued_tariff(Map(), argument, rules, case) is some(tariff) and tariff.affords_no_panel()
}

// A tariff that affords every panel of this case. It's none if the bound's argument doesn't hold.
pub fn Bound.tariff(self, rules: Rules, case: Case) -> Tariff? {
  claim if result is some(tariff) {
    every members: List<Text> {
      if rules.admits(case, members) { tariff.affords(members) }
    }
  }

  match self {
    :weighted(weights) => Tariff(rules, case, weights)
    :argued(prices, argument) => argued_tariff(prices, argument, rules, case)
  }
}

// The prices, with the allowance that the argument shows to be enough.
fn argued_tariff(prices: Map<Text, F64>, argument: [Step], rules: Rules, case: Case) -> Tariff? {
  claim if result is some(tariff) {
    every members: List<Text> {
      if rules.admits(case, members) { tariff.affords(members) }
    }
  }

  var open: List<Case> = [case], tariff = Tariff.of_prices(prices)
  for step in argument {
    invariant every members: List<Text> {
      if rules.admits(case, members) {
        tariff.affords(members) or any each in open { each.covers(members) }
      }
    }

    latest = open.pop() else break
    match step {
      :split(limit) => {
        fewer = Limit { ..limit, seats: limit.seats - 1 }
        open.push(Case { ..latest, maximums: latest.maximums + [fewer] })
        open.push(Case { ..latest, minimums: latest.minimums + [limit] })
      }
      :dead_end(weights) => if not Tariff(rules, latest, weights).affords_no_panel() { return none }
      :bounded(weights) => if not tariff.widen(rules, latest, weights) { return none }
    }
  }

  if open.is_empty() { tariff } else { none }
}
