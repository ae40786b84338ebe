// Every valid panel of a small pool, so that the best one at any prices is never missed. Here a set
// of people has a bit for each.
import ./budget { Budget }
import ./model { Model, Range }

// A pool of this many has up to 2.7 million panels, and each further person would double that.
const most_people = 24

// Panels are shelved together if they differ only among the first this many people. Most shelves
// can then be passed over without pricing their panels.
const shelf_people = 12

// A step of the solver takes as long as checking this many sets, or pricing this many panels.
const checks_per_step = 200
const pricings_per_step = 1000

pub type Catalog { people: Size, shelves: List<List<u32>> }

data Rule { people: u32, seats: Range }

// What it costs to list the panels, or none if the pool is too large.
pub fn steps_to_list(model: Model) -> Size? {
  if model.people.size > most_people { return none }
  var sets = 1
  for seat in 0..model.panel_size { sets = sets * (model.people.size - seat) / (seat + 1) }
  sets.ceil_div(checks_per_step)
}

// The pool has to have a panel. Returns none if the pool is too large, or the budget too small.
pub fn Catalog.of(model: Model, edit budget: Budget) -> Catalog? {
  steps = try steps_to_list(model)
  if steps >= budget.left { return none }
  budget.charge(steps)

  people = model.people.size
  firsts = sets_of(0, min(people, shelf_people)).group_by(set => set.count_ones())
  rules = rules_of(model)
  var shelves = List<List<u32>>()
  for others in sets_of(shelf_people, people) {
    sets = firsts.get(model.panel_size - others.count_ones()) else continue
    shelf = sets.map(set => set | others).filter(set => {
      rules.all(rule => rule.seats.least <= (set & rule.people).count_ones() <= rule.seats.most)
    })

    if not shelf.is_empty() { shelves.push(shelf) }
  }

  Catalog { people, shelves }
}

// Every set of the people from `first` up to `end`.
fn sets_of(first: Size, end: Size) -> List<u32> {
  var sets: List<u32> = [0]
  for person in first..end { sets += sets.map(set => set | bit(person)) }
  sets
}

fn bit(person: Size) -> u32 { u32(1) << person }

// A rule for each quota, and for each household that's shared.
fn rules_of(model: Model) -> List<Rule> {
  var rules = model.quota_rows().map(row => {
    people = model.everyone().filter(person => model.choice_of(person).rows.has(row))
    Rule { people: set_of(people), seats: model.ranges[row] }
  })

  for household in model.households {
    if household.size > 1 {
      rules.push(Rule { people: set_of(household), seats: Range { least: 0, most: 1 } })
    }
  }

  rules
}

fn set_of(people: [Size]) -> u32 {
  var set: u32 = 0
  for person in people { set |= bit(person) }
  set
}

fn Catalog.members_of(self, set: u32) -> List<Size> {
  everyone: List<Size> = List.filled_by(@people, person => person)
  everyone.filter(person => (set & bit(person)) != 0)
}

// Everyone who's on some panel.
pub fn Catalog.placed(self) -> List<Size> {
  var placed: u32 = 0
  for shelf in @shelves {
    for panel in shelf { placed |= panel }
  }

  @members_of(placed)
}

// The panel whose members have the highest total price.
pub fn Catalog.best(self, prices: [F64], edit budget: Budget) -> List<Size> {
  totals = Totals(prices)

  // For each count of seats, the most that the first people could add.
  var tops: List<F64> = [0.0]
  for at, price in prices.first_items(shelf_people).sorted_by(price => -price) {
    tops.push(tops[at] + price)
  }

  first_people = bit(shelf_people) - 1
  var best: u32 = 0, highest = -F64.infinity(), pricings = @shelves.size
  for shelf in @shelves {
    bound = totals.of(shelf[0] & ~first_people) + tops[(shelf[0] & first_people).count_ones()]
    if bound <= highest { continue }
    pricings += shelf.size
    for panel in shelf {
      total = totals.of(panel)
      if total > highest { (best, highest) = (panel, total) }
    }
  }

  budget.charge(1 + pricings / pricings_per_step)
  @members_of(best)
}

// For each byte of a set, the total price of the people that each value of it stands for.
type Totals { by_byte: [[F64; 256]; most_people / 8] }

fn Totals.new(prices: [F64]) -> Totals {
  var by_byte = [[0.0; 256]; most_people / 8]
  for person, price in prices {
    edit totals = by_byte[person / 8]
    own = 1 << (person % 8)
    for earlier in 0..own { totals[own + earlier] = totals[earlier] + price }
  }

  Totals { by_byte }
}

fn Totals.of(self, set: u32) -> F64 {
  bytes = set.le_bytes()
  @by_byte[0][bytes[0]] + @by_byte[1][bytes[1]] + @by_byte[2][bytes[2]]
}
