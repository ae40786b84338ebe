// Mends a panel that misses a few quotas, by swapping one member at a time. With many exact quotas,
// this finds a panel long before backtracking would, but it can't show that there's none.
import random { Rng }
import ./budget { Budget }
import ./draft { Draft }
import ./model { Model, Terms }

// Someone who's swapped out sits out for up to this many swaps, so that the swap isn't just undone.
const longest_rest = 5

// For each person, their share of a seat in a solution that meets the terms, and what seating them
// adds to a panel's price, once the quotas that they use up are counted.
pub data NearMiss { shares: List<F64>, advantages: List<F64> }

// Starts from those with the largest shares of a seat.
pub fn repair(
  model: Model,
  terms: Terms,
  start: NearMiss,
  edit rng: Rng,
  edit budget: Budget,
) -> List<Size>? {
  appeals = scale_advantages(start.advantages)
  var draft = try Draft.rounded(model, terms, start.shares, appeals), swaps = 0
  while model.total_miss(draft.counts) > model.leeway {
    if not budget.step() { return none }
    swaps += 1
    draft.update_urgencies(model)

    leaver = try draft.best_to_unseat(model, swaps)
    draft.unseat(model, leaver)
    draft.hold(leaver, until: swaps + rng.between(1, longest_rest))

    joiner = try draft.best_to_seat(model, swaps)
    draft.seat(model, joiner)
    draft.hold(joiner, until: swaps + 2)
  }

  draft.members.sorted()
}

// Prices may be of any size, so these are measured against the closer calls among them. They're
// capped so that a quota's urgency can always outgrow them.
fn scale_advantages(advantages: [F64]) -> List<F64> {
  sizes = advantages.map(advantage => advantage.abs()).sorted_by(size => size)
  close_call = max(sizes[sizes.size / 4], F64.smallest_normal())
  advantages.map(advantage => (advantage / close_call).clamp(-10.0, 10.0))
}
