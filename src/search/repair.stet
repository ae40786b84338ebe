// Mends a panel that misses a few quotas, by swapping one member at a time. With many exact quotas,
// this finds a panel long before backtracking would, but it can't show that there's none.
import random { Rng }
import ./budget { Budget }
import ./model { Model, Terms }
import ./simplex { sum_rows }

// Someone who's swapped out sits out for up to this many swaps, so that the swap isn't just undone.
const longest_rest = 5

// For each person, their share of a seat in a solution that meets the terms, and what seating them
// adds to a panel's price, once the quotas that they use up are counted.
pub data NearMiss { shares: List<F64>, advantages: List<F64> }

type Draft {
  members: List<Size>,
  // For each row, how many members count toward it, and how much a miss there matters.
  counts: List<F64>,
  urgencies: List<F64>,
  is_home_seated: List<Bool>,
  // For each person, how much harm to the quotas their price makes up for.
  appeals: List<F64>,
  // For each person, the swap from which they may be moved in or out.
  movable_from: List<Int>,
}

// Starts from those with the largest shares of a seat.
pub fn repair(
  model: Model,
  terms: Terms,
  start: NearMiss,
  edit rng: Rng,
  edit budget: Budget,
) -> List<Size>? {
  var draft = try Draft.rounded(model, terms, start), swaps = 0
  while not draft.meets_quotas(model) {
    if not budget.step() { return none }
    swaps += 1
    draft.update_urgencies(model)

    leaver = try draft.best_to_unseat(model, swaps)
    draft.unseat(model, leaver)
    draft.movable_from[leaver] = swaps + rng.between(1, longest_rest)

    joiner = try draft.best_to_seat(model, swaps)
    draft.seat(model, joiner)
    draft.movable_from[joiner] = swaps + 2
  }

  draft.members.sorted()
}

fn Draft.rounded(model: Model, terms: Terms, start: NearMiss) -> Draft? {
  var draft = Draft {
    members: [],
    counts: model.totals.map(_ => 0.0),
    urgencies: model.totals.map(_ => 1.0),
    is_home_seated: model.households.map(_ => false),
    appeals: scale_advantages(start.advantages),
    movable_from: model.people.map(_ => 0),
  }

  for person in terms.required + terms.excluded { draft.movable_from[person] = Int.max_value() }
  free = model.everyone().filter(person => draft.movable_from[person] == 0)
  for person in terms.required + free.sorted_by(person => -start.shares[person]) {
    if draft.members.size == model.panel_size { break }
    if not draft.is_home_seated[model.choice_of(person).group] { draft.seat(model, person) }
  }

  if draft.members.size == model.panel_size { draft } else { none }
}

// Prices may be of any size, so these are measured against the closer calls among them. They're
// capped so that a quota's urgency can always outgrow them.
fn scale_advantages(advantages: [F64]) -> List<F64> {
  sizes = advantages.map(advantage => advantage.abs()).sorted_by(size => size)
  close_call = max(sizes[sizes.size / 4], F64.smallest_normal())
  advantages.map(advantage => (advantage / close_call).clamp(-10.0, 10.0))
}

fn Draft.seat(edit self, model: Model, person: Size) {
  @members.push(person)
  @is_home_seated[model.choice_of(person).group] = true
  for row in model.choice_of(person).rows { @counts[row] += 1.0 }
}

fn Draft.unseat(edit self, model: Model, person: Size) {
  @members.retain(member => member != person)
  @is_home_seated[model.choice_of(person).group] = false
  for row in model.choice_of(person).rows { @counts[row] -= 1.0 }
}

fn Draft.meets_quotas(self, model: Model) -> Bool {
  for row, count in @counts {
    if model.miss(row, count) > 0.0 { return false }
  }

  true
}

// A quota that stays missed grows more urgent, until a swap mends it at the cost of others.
fn Draft.update_urgencies(edit self, model: Model) {
  for row, count in @counts {
    @urgencies[row] += (1.0 - @urgencies[row]) / 1000.0
    if model.miss(row, count) > 0.0 { @urgencies[row] += 0.02 }
  }
}

// For each row, the harm in changing its count by this much.
fn Draft.harms(self, model: Model, change: F64) -> List<F64> {
  List.filled_by(@counts.size, row => {
    @urgencies[row] * (model.miss(row, @counts[row] + change) - model.miss(row, @counts[row]))
  })
}

fn Draft.best_to_unseat(self, model: Model, swap_number: Int) -> Size? {
  harms = @harms(model, -1.0)
  movable = @members.filter(person => @movable_from[person] <= swap_number)
  movable.min_by(person => sum_rows(harms, model.choice_of(person)) + @appeals[person])
}

fn Draft.best_to_seat(self, model: Model, swap_number: Int) -> Size? {
  harms = @harms(model, 1.0)
  movable = model.everyone().filter(person => {
    @movable_from[person] <= swap_number and not @is_home_seated[model.choice_of(person).group]
  })

  movable.min_by(person => sum_rows(harms, model.choice_of(person)) - @appeals[person])
}
