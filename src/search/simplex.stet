// Solves one shape of linear program. Each group divides its capacity among its choices, a choice
// adds its amount to some rows, and each row has to reach an exact total. The sum of each choice's
// price times its amount is made as large as it can be.
//
// This is the dual simplex method with generalized upper bounds. A group gives its capacity to its
// leader, less what goes to its partners. There's at most one partner for each row, so the matrix
// is only as large as the rows, however many groups there are.
import math
import ./budget { Budget }

// An amount within this of a limit counts as meeting it.
pub const tolerance = 1e-7

// A slope below this is taken for a rounding error.
const least_slope = 1e-8

pub data Choice { group: Size, rows: List<Size> }

// A group's choices are those from `first` up to `end`.
pub data Group { first: Size, end: Size }

pub data Program { choices: List<Choice>, groups: List<Group> }

// Adds a group with a choice for each list of rows, and a last choice that adds to no row.
pub fn Program.add_group(edit self, choices: [List<Size>]) {
  group = @groups.size
  first = @choices.size
  for rows in choices { @choices.push(Choice { group, rows }) }
  @choices.push(Choice { group, rows: [] })
  @groups.push(Group { first, end: @choices.size })
}

// A weighted sum of the rows that falls short of its total by `shortfall`, whatever the groups
// choose. Each unit that a group has to give to a choice adds that choice's regret to it.
pub data Obstacle { weights: List<F64>, shortfall: F64, regrets: List<F64> }

// A search is unfinished if its budget ran out, or if rounding errors spoiled its answer.
pub type Outcome = solved(List<F64>) | blocked(Obstacle) | unfinished

pub type Simplex {
  capacities: List<F64>,
  totals: List<F64>,
  is_allowed: List<Bool>,
  // Each price, adjusted for the rows. No allowed choice is worth more than its group's leader, and
  // a partner is worth the same.
  pub readonly worth: List<F64>,
  leaders: List<Size>,
  // A slot without a partner holds a placeholder, whose amount has to end up as 0.
  partners: List<Size?>,
  // Turns what the leaders leave of the rows' totals into the slots' amounts.
  inverse: List<List<F64>>,
}

// Each group needs at least one choice that's allowed.
pub fn Simplex.new(
  program: Program,
  take capacities: List<F64>,
  take totals: List<F64>,
  take prices: List<F64>,
  take is_allowed: List<Bool>,
) -> Simplex {
  rows = totals.size
  leaders = program.groups.map(group => best_choice(group, prices, is_allowed))
  partners = List<Size?>.filled(rows, none)
  inverse = List.filled_by(rows, i => List.filled_by(rows, j => if i == j { 1.0 } else { 0.0 }))
  Simplex { capacities, totals, is_allowed, worth: prices, leaders, partners, inverse }
}

fn best_choice(group: Group, values: [F64], is_allowed: [Bool]) -> Size {
  var best: Size? = none
  for choice in group.first..group.end {
    if not is_allowed[choice] { continue }
    if best is some(other) and values[other] >= values[choice] { continue }
    best = choice
  }

  best else panic("a group has a choice that's allowed")
}

// Rules a choice out. The next `solve` carries on from the last, and usually takes only a few
// steps.
pub fn Simplex.ban(edit self, program: Program, choice: Size) {
  @is_allowed[choice] = false
  group = program.choices[choice].group
  if @leaders[group] == choice {
    match @slots_of(program, group).first() {
      some(slot) => @promote(program, slot)
      none => @leaders[group] = best_choice(program.groups[group], @worth, @is_allowed)
    }
  }

  if @partners.find(choice) is some(slot) { @partners[slot] = none }
}

pub fn Simplex.solve(edit self, program: Program, edit budget: Budget) -> Outcome {
  var slopes = List.filled(program.choices.size, 0.0)
  while budget.step() {
    amounts = @slot_amounts(program)
    slot = @worst_slot(amounts) else return @solution(program, amounts)

    // A choice's slope says how fast it would bring that slot's amount to 0.
    weights = @inverse[slot].map(weight => weight * amounts[slot].sign())
    for at, choice in program.choices { slopes[at] = sum_rows(weights, choice) }

    entering = @shift_worth(program, slopes, amounts[slot].abs())
      else return @obstacle(program, weights, slopes)

    @pivot(program, slot, entering)
  }

  :unfinished
}

pub fn sum_rows(values: [F64], choice: Choice) -> F64 {
  var sum = 0.0
  for row in choice.rows { sum += values[row] }
  sum
}

fn Simplex.slots_of(self, program: Program, group: Size) -> List<Size> {
  var slots = List<Size>()
  for slot, partner in @partners {
    if partner is some(choice) and program.choices[choice].group == group { slots.push(slot) }
  }

  slots
}

// Works the amounts out afresh, so that errors don't build up. A leader whose amount is negative
// changes places with a partner, so that only slots can be out of bounds.
fn Simplex.slot_amounts(edit self, program: Program) -> List<F64> {
  var rest = copy @totals
  for group, leader in @leaders {
    for row in program.choices[leader].rows { rest[row] -= @capacities[group] }
  }

  var amounts = @inverse.map(row => math.dot(row, rest))
  var given = List.filled(program.groups.size, 0.0)
  for slot, partner in @partners {
    if partner is some(choice) { given[program.choices[choice].group] += amounts[slot] }
  }

  for slot in 0..amounts.size {
    choice = @partners[slot] else continue
    group = program.choices[choice].group
    leader_amount = @capacities[group] - given[group]
    if leader_amount < -tolerance and amounts[slot] > 0.0 {
      @promote(program, slot)
      given[group] += leader_amount - amounts[slot]
      amounts[slot] = leader_amount
    }
  }

  amounts
}

// Swaps a slot's partner with its group's leader.
fn Simplex.promote(edit self, program: Program, slot: Size) {
  partner = @partners[slot] else panic("only a partner is promoted")
  group = program.choices[partner].group
  var row = List.filled(@totals.size, 0.0)
  for other in @slots_of(program, group) { add_scaled(edit row, @inverse[other], -1.0) }
  @inverse[slot] = row
  @partners[slot] = @leaders[group]
  @leaders[group] = partner
}

// The slot that's furthest out of bounds, by the steepest edge rule.
fn Simplex.worst_slot(self, amounts: [F64]) -> Size? {
  var worst: Size? = none, worst_score = 0.0
  for slot, amount in amounts {
    error = if @partners[slot] is none { amount.abs() } else { -amount }
    if error <= tolerance { continue }
    score = error * error / math.dot(@inverse[slot], @inverse[slot])
    if score > worst_score { (worst, worst_score) = (slot, score) }
  }

  worst
}

// After a shift of this size, a choice is worth as much as its group's leader.
data Crossing { shift: F64, choice: Size }

fn is_sooner(a: Crossing, b: Crossing) -> Bool { a.shift < b.shift }

// Shifts each choice's worth along its slope, and lets choices overtake their leaders, until the
// error is made up. Returns the choice that makes up the last of it, or none if none can.
fn Simplex.shift_worth(edit self, program: Program, slopes: [F64], error: F64) -> Size? {
  var firsts = List<Crossing>()
  for group in 0..program.groups.size {
    if @next_crossing(program, group, slopes) is some(crossing) { firsts.push(crossing) }
  }

  var crossings = Heap.of(firsts, is_sooner), remaining = error
  while crossings.pop(is_sooner) is some(crossing) {
    group = program.choices[crossing.choice].group
    remaining -= @capacities[group] * (slopes[crossing.choice] - slopes[@leaders[group]])

    // A leader with partners has to stay, since the matrix is written in terms of it.
    if remaining <= tolerance or not @slots_of(program, group).is_empty() {
      add_scaled(edit @worth, slopes, max(crossing.shift, 0.0))
      return crossing.choice
    }

    @leaders[group] = crossing.choice
    if @next_crossing(program, group, slopes) is some(next) { crossings.push(next, is_sooner) }
  }

  none
}

fn Simplex.next_crossing(self, program: Program, group: Size, slopes: [F64]) -> Crossing? {
  leader = @leaders[group]
  var next: Crossing? = none
  for choice in program.groups[group].first..program.groups[group].end {
    gain = slopes[choice] - slopes[leader]
    if gain <= least_slope or not @is_allowed[choice] { continue }
    shift = (@worth[leader] - @worth[choice]) / gain
    if next is some(other) and other.shift <= shift { continue }
    next = Crossing { shift, choice }
  }

  next
}

// Makes a choice the partner in a slot.
fn Simplex.pivot(edit self, program: Program, slot: Size, entering: Size) {
  choice = program.choices[entering]
  leader = program.choices[@leaders[choice.group]]
  column = @inverse.map(row => sum_rows(row, choice) - sum_rows(row, leader))
  pivot_row = @inverse[slot].map(entry => entry / column[slot])
  for at, factor in column { add_scaled(edit @inverse[at], pivot_row, -factor) }
  @inverse[slot] = pivot_row
  @partners[slot] = entering
}

fn add_scaled(edit values: [F64], others: [F64], factor: F64) {
  require values.size == others.size

  for at in 0..values.size { values[at] += factor * others[at] }
}

// This and `obstacle` check their answers against the program itself, and don't trust the matrix.
fn Simplex.solution(self, program: Program, slot_amounts: [F64]) -> Outcome {
  var amounts = List.filled(program.choices.size, 0.0)
  for group, leader in @leaders { amounts[leader] = @capacities[group] }
  for slot, partner in @partners {
    choice = partner else continue
    amounts[choice] = slot_amounts[slot]
    amounts[@leaders[program.choices[choice].group]] -= slot_amounts[slot]
  }

  var rest = copy @totals
  for at, amount in amounts {
    if amount != 0.0 {
      for row in program.choices[at].rows { rest[row] -= amount }
    }
  }

  if rest.all(error => error.abs() < 100.0 * tolerance) { :solved(amounts) } else { :unfinished }
}

fn Simplex.obstacle(self, program: Program, weights: [F64], slopes: [F64]) -> Outcome {
  var shortfall = math.dot(weights, @totals), regrets = List<F64>()
  for at, group in program.groups {
    best = slopes[best_choice(group, slopes, @is_allowed)]
    shortfall -= @capacities[at] * best
    for choice in group.first..group.end { regrets.push(best - slopes[choice]) }
  }

  // Rounding errors grow with the weights, and mustn't pass for a shortfall.
  noise = 1e-13 * math.sum_of(weights, weight => weight.abs()) * F64(program.groups.size)
  if shortfall > noise { :blocked(Obstacle { weights, shortfall, regrets }) } else { :unfinished }
}
