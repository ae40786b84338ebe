// The search's reasons for saying that there's no panel, and a check of them that doesn't trust it.
import ./rules { Case, Limit, Rules }
import ./tariff { Tariff }

// A step deals with the latest case that's still open.
pub type Step =
  // Splits it in two. These people have at least these seats, which comes next, or they have fewer.
  | split(Limit)
  // Closes it, with weights for a tariff that none of its panels could afford.
  | dead_end(List<F64>)

pub type Argument = List<Step>

// Whether the argument shows that no panel of this case follows the rules.
pub fn refutes(argument: [Step], rules: Rules, case: Case) -> Bool {
  claim if result {
    every members: List<Text> { not rules.admits(case, members) }
  }

  var open: List<Case> = [case]
  for step in argument {
    invariant every members: List<Text> {
      if rules.admits(case, members) {
        any each in open { each.covers(members) }
      }
    }

    latest = open.pop() else break
    match step {
      :split(limit) => {
        fewer = Limit { ..limit, seats: limit.seats - 1 }
        open.push(Case { ..latest, caps: latest.caps + [fewer] })
        open.push(Case { ..latest, floors: latest.floors + [limit] })
      }
      :dead_end(weights) => if not Tariff(rules, latest, weights).affords_no_panel() {
        return false
      }
    }
  }

  open.is_empty()
}
