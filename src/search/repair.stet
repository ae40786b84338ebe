// Mends a panel that misses a few quotas, by swapping one member at a time. With many exact quotas,
// this finds a panel long before backtracking would, but it can't show that there's none.
import random { Rng }
import ../evidence/argument { Argument }
import ./budget { Budget }
import ./model { Finding, Model, Terms }
import ./simplex { sum_rows }

// Someone who's swapped out sits out for up to this many swaps, so that the swap isn't just undone.
const longest_rest = 5

// How many random starts the quick look for a close panel makes.
const close_tries = 100

// For each person, their share of a seat in a solution that meets the terms, and what seating them
// adds to a panel's price, once the quotas that they use up are counted.
pub data NearMiss { shares: List<F64>, advantages: List<F64> }

type Draft {
  members: List<Size>,
  // For each row, how many members count toward it, and how much a miss there matters.
  counts: List<F64>,
  urgencies: List<F64>,
  is_home_seated: List<Bool>,
  // For each person, how much harm to the quotas their price makes up for.
  appeals: List<F64>,
  // For each person, the swap from which they may be moved in or out.
  movable_from: List<Int>,
}

// Starts from those with the largest shares of a seat.
pub fn repair(
  model: Model,
  terms: Terms,
  start: NearMiss,
  edit rng: Rng,
  edit budget: Budget,
) -> List<Size>? {
  appeals = scale_advantages(start.advantages)
  var draft = try Draft.rounded(model, terms, start.shares, appeals), swaps = 0
  while model.total_miss(draft.counts) > model.leeway {
    if not budget.step() { return none }
    swaps += 1
    draft.update_urgencies(model)

    leaver = try draft.best_to_unseat(model, swaps)
    draft.unseat(model, leaver)
    draft.movable_from[leaver] = swaps + rng.between(1, longest_rest)

    joiner = try draft.best_to_seat(model, swaps)
    draft.seat(model, joiner)
    draft.movable_from[joiner] = swaps + 2
  }

  draft.members.sorted()
}

// For when no panel is valid. Takes a quick look for one that follows the other rules, and misses
// the quotas by few seats in all. With one seat to fill, it finds the best there is.
pub fn close_panel(model: Model, terms: Terms, edit rng: Rng, edit budget: Budget) -> Finding {
  var drafts = List<Draft>()
  while drafts.size < close_tries and not budget.is_spent() {
    lots = model.people.map(_ => rng.float())

    // These appeals are all less than one seat's harm, so they only break ties.
    appeals = model.people.map(_ => rng.float())
    var draft =
      Draft.rounded(model, terms, lots, appeals) else return :impossible(wrong_size(model, terms))
    if draft.settle(model, edit budget) { drafts.push(draft) }
  }

  closest = drafts.min_by(draft => model.total_miss(draft.counts)) else return :undecided
  :found(closest.members.sorted())
}

// The argument, from the panel's size alone, that too many are required or too few are available.
fn wrong_size(model: Model, terms: Terms) -> Argument {
  [:dead_end([if terms.required.size > model.panel_size { -1.0 } else { 1.0 }])]
}

// Gives each seat in turn to whoever suits it best, until none changes hands. Returns false if the
// budget ran out first.
fn Draft.settle(edit self, model: Model, edit budget: Budget) -> Bool {
  loop {
    var is_settled = true
    for member in @members.filter(person => @movable_from[person] == 0) {
      if not budget.step() { return false }
      @unseat(model, member)
      best = @best_to_seat(model, 0) else panic("the member could take the seat back")
      @seat(model, best)
      if best != member { is_settled = false }
    }

    if is_settled { return true }
  }
}

// Returns none if the terms and the households leave no way to fill just the panel's seats.
fn Draft.rounded(model: Model, terms: Terms, shares: [F64], take appeals: List<F64>) -> Draft? {
  var draft = Draft {
    members: [],
    counts: List.filled(model.row_count(), 0.0),
    urgencies: List.filled(model.row_count(), 1.0),
    is_home_seated: model.households.map(_ => false),
    appeals,
    movable_from: model.people.map(_ => 0),
  }

  for person in terms.required + terms.excluded { draft.movable_from[person] = Int.max_value() }
  free = model.everyone().filter(person => draft.movable_from[person] == 0)
  for person in terms.required + free.sorted_by(person => -shares[person]) {
    if draft.members.size == model.panel_size { break }
    if not draft.is_home_seated[model.choice_of(person).group] { draft.seat(model, person) }
  }

  is_full = draft.members.size == model.panel_size
  if is_full and draft.members.first_items(terms.required.size) == terms.required {
    draft
  } else {
    none
  }
}

// Prices may be of any size, so these are measured against the closer calls among them. They're
// capped so that a quota's urgency can always outgrow them.
fn scale_advantages(advantages: [F64]) -> List<F64> {
  sizes = advantages.map(advantage => advantage.abs()).sorted_by(size => size)
  close_call = max(sizes[sizes.size / 4], F64.smallest_normal())
  advantages.map(advantage => (advantage / close_call).clamp(-10.0, 10.0))
}

fn Draft.seat(edit self, model: Model, person: Size) {
  @members.push(person)
  @is_home_seated[model.choice_of(person).group] = true
  for row in model.choice_of(person).rows { @counts[row] += 1.0 }
}

fn Draft.unseat(edit self, model: Model, person: Size) {
  @members.retain(member => member != person)
  @is_home_seated[model.choice_of(person).group] = false
  for row in model.choice_of(person).rows { @counts[row] -= 1.0 }
}

// A quota that stays missed grows more urgent, until a swap mends it at the cost of others.
fn Draft.update_urgencies(edit self, model: Model) {
  for row, count in @counts {
    @urgencies[row] += (1.0 - @urgencies[row]) / 1000.0
    if model.miss(row, count) > 0.0 { @urgencies[row] += 0.02 }
  }
}

// For each row, the harm in changing its count by this much.
fn Draft.harms(self, model: Model, change: F64) -> List<F64> {
  List.filled_by(@counts.size, row => {
    @urgencies[row] * (model.miss(row, @counts[row] + change) - model.miss(row, @counts[row]))
  })
}

fn Draft.best_to_unseat(self, model: Model, swap_number: Int) -> Size? {
  harms = @harms(model, -1.0)
  movable = @members.filter(person => @movable_from[person] <= swap_number)
  movable.min_by(person => sum_rows(harms, model.choice_of(person)) + @appeals[person])
}

fn Draft.best_to_seat(self, model: Model, swap_number: Int) -> Size? {
  harms = @harms(model, 1.0)
  movable = model.everyone().filter(person => {
    @movable_from[person] <= swap_number and not @is_home_seated[model.choice_of(person).group]
  })

  movable.min_by(person => sum_rows(harms, model.choice_of(person)) - @appeals[person])
}
