// Collects enough panels to put everyone on one, and finds out who fits none.
import random { Rng }
import ../evidence/argument { Argument }
import ../evidence/eligibility { Exclusion }
import ./budget { Budget }
import ./finder { find_panel, usual_steps }
import ./model { Model, Terms }

// A person is open until they're found on a panel, or shown to fit none.
pub type Standing = open | placed | ruled_out

pub type Cover {
  // Each panel places someone whom the earlier ones don't.
  pub readonly panels: List<List<Size>> = [],
  pub readonly exclusions: List<Exclusion> = [],
  pub readonly standings: List<Standing>,
}

// `first` is any valid panel.
pub fn cover_everyone(model: Model, first: [Size], edit rng: Rng, edit budget: Budget) -> Cover {
  var cover = Cover { standings: model.people.map(_ => Standing.open) }
  cover.add(first)
  var steps = usual_steps(model)
  cover.try_open_people(model, steps, edit rng, edit budget)

  // Some people can be neither placed nor ruled out in any sensible time, so those who need more
  // tries leave half of the budget for everyone else's chances.
  budget.at_most(budget.left / 2, (edit part) => {
    while cover.standings.has(:open) and not part.is_spent() {
      steps += min(steps, part.left)
      cover.try_open_people(model, steps, edit rng, edit part)
    }
  })

  cover
}

fn Cover.add(edit self, members: [Size]) {
  for person in members { @standings[person] = :placed }
  @panels.push(members)
}

fn Cover.rule_out(edit self, model: Model, kind: Size, take argument: Argument) {
  for at, person in model.people {
    if person.kind == kind { @standings[at] = :ruled_out }
  }

  @exclusions.push(Exclusion { people: model.kin[kind], argument })
}

fn Cover.try_open_people(edit self, model: Model, steps: Int, edit rng: Rng, edit budget: Budget) {
  for person in model.everyone() {
    if @standings[person] != :open or budget.is_spent() { continue }

    // The other seats go to open people where they can, so that few panels are needed.
    prices = @standings.map(standing => rng.float() + if standing == :open { 1.0 } else { 0.0 })
    terms = Terms { required: [person] }
    match budget.at_most(
      steps,
      (edit part) => find_panel(model, terms, prices, edit rng, edit part),
    ) {
      :found(members) => @add(members)
      :impossible(argument) => @rule_out(model, model.people[person].kind, argument)
      :undecided => {}
    }
  }
}
