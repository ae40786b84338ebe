// A full panel that keeps to the terms and the households, but may miss some quotas. Its members
// are swapped one at a time to bring it closer.
import ./budget { Budget }
import ./model { Model, Terms }
import ./simplex { sum_rows }

pub type Draft {
  pub readonly members: List<Size>,
  // For each row, how many members count toward it, and how much a miss there matters.
  pub readonly counts: List<F64>,
  urgencies: List<F64>,
  is_home_seated: List<Bool>,
  // For each person, how much harm to the quotas their price makes up for.
  appeals: List<F64>,
  // For each person, the swap from which they may be moved in or out.
  movable_from: List<Int>,
}

// Returns none if the terms and the households leave no way to fill just the panel's seats.
pub fn Draft.rounded(model: Model, terms: Terms, shares: [F64], take appeals: List<F64>) -> Draft? {
  var draft = Draft {
    members: [],
    counts: List.filled(model.row_count(), 0.0),
    urgencies: List.filled(model.row_count(), 1.0),
    is_home_seated: model.households.map(_ => false),
    appeals,
    movable_from: model.people.map(_ => 0),
  }

  for person in terms.required + terms.excluded { draft.movable_from[person] = Int.max_value() }
  free = model.everyone().filter(person => draft.movable_from[person] == 0)
  for person in terms.required + free.sorted_by(person => -shares[person]) {
    if draft.members.size == model.panel_size { break }
    if not draft.is_home_seated[model.choice_of(person).group] { draft.seat(model, person) }
  }

  is_full = draft.members.size == model.panel_size
  if is_full and draft.members.first_items(terms.required.size) == terms.required {
    draft
  } else {
    none
  }
}

pub fn Draft.seat(edit self, model: Model, person: Size) {
  @members.push(person)
  @is_home_seated[model.choice_of(person).group] = true
  for row in model.choice_of(person).rows { @counts[row] += 1.0 }
}

pub fn Draft.unseat(edit self, model: Model, person: Size) {
  @members.retain(member => member != person)
  @is_home_seated[model.choice_of(person).group] = false
  for row in model.choice_of(person).rows { @counts[row] -= 1.0 }
}

// Keeps someone on the panel or off it, until the swap of this number.
pub fn Draft.hold(edit self, person: Size, until: Int) { @movable_from[person] = until }

// A quota that stays missed grows more urgent, until a swap mends it at the cost of others.
pub fn Draft.update_urgencies(edit self, model: Model) {
  for row, count in @counts {
    @urgencies[row] += (1.0 - @urgencies[row]) / 1000.0
    if model.miss(row, count) > 0.0 { @urgencies[row] += 0.02 }
  }
}

// For each row, the harm in changing its count by this much.
fn Draft.harms(self, model: Model, change: F64) -> List<F64> {
  List.filled_by(@counts.size, row => {
    @urgencies[row] * (model.miss(row, @counts[row] + change) - model.miss(row, @counts[row]))
  })
}

pub fn Draft.best_to_unseat(self, model: Model, swap_number: Int) -> Size? {
  harms = @harms(model, -1.0)
  movable = @members.filter(person => @movable_from[person] <= swap_number)
  movable.min_by(person => sum_rows(harms, model.choice_of(person)) + @appeals[person])
}

pub fn Draft.best_to_seat(self, model: Model, swap_number: Int) -> Size? {
  harms = @harms(model, 1.0)
  movable = model.everyone().filter(person => {
    @movable_from[person] <= swap_number and not @is_home_seated[model.choice_of(person).group]
  })

  movable.min_by(person => sum_rows(harms, model.choice_of(person)) - @appeals[person])
}

// Gives each seat in turn to whoever suits it best, until none changes hands. Returns false if the
// budget ran out first.
pub fn Draft.reseat(edit self, model: Model, edit budget: Budget) -> Bool {
  loop {
    var is_stable = true
    for member in @members.filter(person => @movable_from[person] == 0) {
      if not budget.step() { return false }
      @unseat(model, member)
      best = @best_to_seat(model, 0) else panic("the member could take the seat back")
      @seat(model, best)
      if best != member { is_stable = false }
    }

    if is_stable { return true }
  }
}
