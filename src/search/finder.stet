// Finds one valid panel, or shows that there's none, by branch and bound.
import math
import random { Rng }
import ../evidence/argument { Argument, Step }
import ../evidence/rules { Limit }
import ./budget { Budget }
import ./model { Finding, Model, Terms }
import ./repair { NearMiss, repair }
import ./simplex { Simplex }

// A share of a seat that's within this of 0 or 1 is taken as whole.
const nearly_whole = 1e-6

// A person is first tried on the panel. If that leads nowhere, their whole kind is left off, apart
// from those who were seated before, since any of them would lead nowhere too.
type Decision = seat(Size) | pass_over(Size)

// Returns the first panel that it comes to, which tends to have a high total price but may not have
// the highest. Prices should differ, as ties can stall it.
pub fn find_panel(
  model: Model,
  terms: Terms,
  prices: [F64],
  edit rng: Rng,
  edit budget: Budget,
) -> Finding {
  var decisions = List<Decision>(), argument = Argument(), has_tried_repair = false
  loop {
    near_miss = match dive(model, terms, prices, none, edit decisions, edit argument, edit budget) {
      :whole(members) => return :found(members)
      :unfinished => return :undecided
      :dead_end(near_miss) => near_miss
    }

    if not has_tried_repair and near_miss is some(start) {
      has_tried_repair = true

      // Only backtracking can rule a panel out, so it keeps the steps beyond one per possible swap.
      steps = min(budget.left - budget.left / 8, model.people.size * model.panel_size)
      repaired =
        budget.at_most(steps, (edit part) => repair(model, terms, start, edit rng, edit part))

      if repaired is some(members) { return :found(members) }
    }

    if not go_back(edit decisions) { return :impossible(argument) }
  }
}

// Passes over the last person who was seated, or returns false if there's none.
fn go_back(edit decisions: List<Decision>) -> Bool {
  while decisions.last() is some(:pass_over(_)) { _ = decisions.pop() }
  some(:seat(person)) = decisions.pop() else return false
  decisions.push(:pass_over(person))
  true
}

// An unlucky early decision can waste any number of steps, so this starts over now and then, with
// a little new noise in the prices and twice the steps.
pub fn find_with_restarts(
  model: Model,
  terms: Terms,
  prices: [F64],
  edit rng: Rng,
  edit budget: Budget,
) -> Finding {
  var steps = usual_steps(model)
  while not budget.is_spent() {
    noisy = prices.map(price => price + rng.float())
    finding =
      budget.at_most(steps, (edit part) => find_panel(model, terms, noisy, edit rng, edit part))
    if finding is not :undecided { return finding }
    steps += min(steps, budget.left)
  }

  :undecided
}

// Returns a panel whose total price is above `least`. Unlike `find_panel`, this only comes back
// without one if there's none, or if the budget runs out.
pub fn find_panel_above(
  model: Model,
  terms: Terms,
  prices: [F64],
  least: F64,
  edit budget: Budget,
) -> List<Size>? {
  var simplex = try simplex_for(model, terms, [], prices)
  :solved(amounts) = simplex.solve(model.program, edit budget) else return none

  // Whole people can't do better than fractions of them.
  shares = model.people.map(person => amounts[person.choice])
  if math.dot(shares, prices) <= least { return none }

  next = nearest_to_seated(model, shares) else return seated_in(model, shares)
  with_next = Terms { ..terms, required: terms.required + [next] }
  without_next = Terms { ..terms, excluded: terms.excluded + [next] }

  // allow(may-not-terminate): each call settles one more person, and takes a step.
  find_panel_above(model, with_next, prices, least, edit budget)
    else find_panel_above(model, without_next, prices, least, edit budget)
}

// A panel whose total price is above some figure, or the argument that no panel's is.
pub type Pricing = above(List<Size>) | bounded(Argument) | undecided

// Looks for a panel whose total price is above `least`, and argues for that bound if there's none.
// It passes over a whole kind at once, so people of one kind need prices that differ only by noise.
pub fn find_or_bound(
  model: Model,
  terms: Terms,
  prices: [F64],
  least: F64,
  edit budget: Budget,
) -> Pricing {
  var decisions = List<Decision>(), argument = Argument()
  loop {
    match dive(model, terms, prices, least, edit decisions, edit argument, edit budget) {
      :whole(members) => return :above(members)
      :unfinished => return :undecided
      :dead_end(_) => if not go_back(edit decisions) { return :bounded(argument) }
    }
  }
}

// Of those who have just a part of a seat, the one with the largest.
fn nearest_to_seated(model: Model, shares: [F64]) -> Size? {
  in_part = model.everyone().filter(person => nearly_whole < shares[person] < 1.0 - nearly_whole)
  in_part.max_by(person => shares[person])
}

fn seated_in(model: Model, shares: [F64]) -> List<Size> {
  model.everyone().filter(person => shares[person] > 0.5)
}

// Several times the steps that a panel takes, if the search seldom has to go back.
pub fn usual_steps(model: Model) -> Int { 10 * model.row_count() * (model.row_count().isqrt() + 4) }

// A dead end has the solution just before it, unless the dive began at it.
type Dive = whole(List<Size>) | dead_end(NearMiss?) | unfinished

// Keeps the decisions so far, and seats more people until the panel is whole or impossible, or
// until its total price can't be above `least`.
fn dive(
  model: Model,
  terms: Terms,
  prices: [F64],
  least: F64?,
  edit decisions: List<Decision>,
  edit argument: Argument,
  edit budget: Budget,
) -> Dive {
  var simplex = simplex_for(model, terms, decisions, prices) else return :dead_end(none)
  var last: NearMiss? = none
  loop {
    shares = match simplex.solve(model.program, edit budget) {
      :solved(amounts) => model.people.map(person => amounts[person.choice])
      :blocked(obstacle) => {
        argument.push(:dead_end(obstacle.weights))
        return :dead_end(last)
      }
      :unfinished => return :unfinished
    }

    if least is some(total) and math.dot(shares, prices) <= total {
      argument.push(:bounded(model.row_weights(prices, simplex.worth)))
      return :dead_end(last)
    }

    next = nearest_to_seated(model, shares) else return :whole(seated_in(model, shares))

    // The advantages are the first solution's, since each decision distorts them.
    advantages = last.take().map(earlier => earlier.advantages) else model.advantages(simplex.worth)
    last = NearMiss { shares, advantages }
    decisions.push(:seat(next))
    argument.push(:split(seats_of_kind(model, terms, decisions, model.people[next].kind)))
    for rival in model.rivals_of(next) { simplex.ban(model.program, rival) }
  }
}

// The argument counts a kind's seats and doesn't name who has them, so that passing over the rest
// of a kind is just the other side of a split.
fn seats_of_kind(model: Model, terms: Terms, decisions: [Decision], kind: Size) -> Limit {
  required = terms.required.count(person => model.people[person].kind == kind)
  seated =
    decisions.count(decision => decision is :seat(person) and model.people[person].kind == kind)
  Limit { people: model.kin[kind], seats: required + seated }
}

fn simplex_for(model: Model, terms: Terms, decisions: [Decision], prices: [F64]) -> Simplex? {
  is_allowed = try allowed_choices(model, terms, decisions)
  Simplex(model.program, model.capacities, model.totals, model.choice_prices(prices), is_allowed)
}

// Returns none if the terms contradict each other.
fn allowed_choices(model: Model, terms: Terms, decisions: [Decision]) -> List<Bool>? {
  var is_allowed = List.filled(model.program.choices.size, true)
  var is_seated = List.filled(model.people.size, false)
  for person in terms.excluded { is_allowed[model.people[person].choice] = false }
  for decision in terms.required.map(person => Decision.seat(person)) + decisions {
    match decision {
      :seat(person) => {
        if not is_allowed[model.people[person].choice] { return none }
        is_seated[person] = true
        for rival in model.rivals_of(person) { is_allowed[rival] = false }
      }
      :pass_over(person) => for at, other in model.people {
        if other.kind == model.people[person].kind and not is_seated[at] {
          is_allowed[other.choice] = false
        }
      }
    }
  }

  is_allowed
}
