// A pool as a linear program, in which a volunteer may have a fraction of a seat. In the search, a
// person is a position in the pool's volunteers. Ties go to the first, so see `Pool.shuffled`.
import ../evidence/argument { Argument, Bound }
import ../pool { Pool, Quota }
import ./simplex { Choice, Group, Program, sum_rows }

pub data Person {
  choice: Size,
  // People of one kind can take each other's place on any panel.
  kind: Size,
}

// Who has to be on the panel, and who can't be. Nobody is listed twice.
pub data Terms { required: List<Size> = [], excluded: List<Size> = [] }

// A panel's members are in ascending order.
pub type Finding = found(List<Size>) | impossible(Argument) | undecided

// The fewest and the most seats that some people may have between them.
pub data Range { least: Int, most: Int }

// Each household is a group, which chooses one of its members or nobody. Each quota is a row, with
// a group that takes up the room between its minimum and maximum. The last row is the panel's size.
pub type Model {
  pub readonly program: Program,
  pub readonly capacities: List<F64>,
  pub readonly totals: List<F64>,
  // For each row, the seats that it may have, without any leeway.
  pub readonly ranges: List<Range>,
  // For each quota's row, the choice that takes up its room.
  room_choices: List<Size>,
  pub readonly people: List<Person>,
  // The people in each household, in the order of the program's first groups.
  pub readonly households: List<List<Size>>,
  // The ids of the people of each kind.
  pub readonly kin: Map<Size, Frozen<Set<Text>>>,
  pub readonly panel_size: Int,
  // How many seats a panel may be over or under its quotas, in all.
  pub readonly leeway: F64 = 0.0,
}

// The quotas may be just some of the pool's.
pub fn Model.new(pool: Pool, quotas: [Quota]) -> Model {
  ids = pool.volunteers.keys()
  households = households_in(pool)
  var program = Program { choices: [], groups: [] }
  var people = List.filled(ids.size, Person { choice: 0, kind: 0 })
  var kinds = Map<(List<Size>, Size?), Size>()
  for group, household in households {
    var choices = List<List<Size>>()
    for person in household {
      rows = rows_of(pool, quotas, ids[person])
      shared_home: Size? = if household.size > 1 { group } else { none }
      kind = kinds.get_or_insert((rows, shared_home), person)
      people[person] = Person { choice: program.choices.size + choices.size, kind }
      choices.push(rows)
    }

    program.add_group(choices)
  }

  var ranges = List<Range>(), room_choices = List<Size>()
  for row, quota in quotas {
    // A maximum far above the panel's size would only cost precision.
    most = quota.max.clamp(quota.min, max(quota.min, pool.panel_size))
    ranges.push(Range { least: quota.min, most })
    room_choices.push(program.choices.size)
    program.add_group([[row]])
  }

  capacities = households.map(_ => 1.0) + ranges.map(range => range.room())
  ranges.push(Range { least: pool.panel_size, most: pool.panel_size })
  Model {
    program,
    capacities,
    totals: ranges.map(range => F64(range.most)),
    ranges,
    room_choices,
    people,
    households,
    kin: ids_by_kind(ids, people),
    panel_size: pool.panel_size,
  }
}

pub fn Range.room(self) -> F64 { F64(@most - @least) }

// Every panel misses the part of a minimum that's above its size, and that part could be so large
// that a float loses the other misses beside it.
pub fn Model.without_excess_minimums(self) -> Model {
  require @leeway == 0.0

  ranges = @ranges.map(range => Range {
    least: min(range.least, @panel_size),
    most: min(range.most, @panel_size),
  })

  Model { ..self, totals: ranges.map(range => F64(range.most)), ranges }
}

// The leeway is one more group, which shares its seats among the ways to miss a quota. A choice
// can't take from a row, so each starts from one seat in every quota, and the totals allow for
// that.
pub fn Model.with_leeway(self, leeway: F64) -> Model {
  require @leeway == 0.0

  rows = @quota_rows()
  group = @program.groups.size
  var eased = Model { ..self, leeway }
  eased.program.choices.push(Choice { group, rows })
  for row in rows {
    eased.program.choices.push(Choice { group, rows: rows + [row] })
    eased.program.choices.push(Choice { group, rows: rows.filter(other => other != row) })
    eased.totals[row] += leeway
  }

  eased.program.groups.push(Group { first: @program.choices.size, end: eased.program.choices.size })
  eased.capacities.push(leeway)
  eased
}

fn ids_by_kind(ids: [Text], people: [Person]) -> Map<Size, Frozen<Set<Text>>> {
  var kin = Map<Size, Set<Text>>()
  for at, person in people { kin.get_or_insert(person.kind, Set()).add(ids[at]) }
  Map.of(kin.entry_list(), entry => (entry.key, Frozen.of(entry.value)))
}

// Someone who lives with no other volunteer is a household of one.
fn households_in(pool: Pool) -> List<List<Size>> {
  var households = List<List<Size>>(), positions = Map<Text, Size>(), person = 0
  for _, volunteer in pool.volunteers {
    at = match volunteer.household {
      some(name) => positions.get_or_insert(name, households.size)
      none => households.size
    }

    households.grow_to(at + 1, [])
    households[at].push(person)
    person += 1
  }

  households
}

fn rows_of(pool: Pool, quotas: [Quota], id: Text) -> List<Size> {
  var rows = List<Size>()
  for row, quota in quotas {
    if pool.has_trait(id, quota) { rows.push(row) }
  }

  rows.push(quotas.size)
  rows
}

pub fn Model.everyone(self) -> List<Size> { List.filled_by(@people.size, person => person) }

pub fn Model.row_count(self) -> Size { @ranges.size }

pub fn Model.quota_rows(self) -> List<Size> { List.filled_by(@room_choices.size, row => row) }

fn Model.size_row(self) -> Size { @room_choices.size }

pub fn Model.choice_of(self, person: Size) -> read Choice {
  @program.choices[@people[person].choice]
}

// How far a count of members is outside a row's range.
pub fn Model.miss(self, row: Size, count: F64) -> F64 {
  range = @ranges[row]
  (count - count.clamp(F64(range.least), F64(range.most))).abs()
}

// How far a count for each row is outside the rows' ranges, in all.
pub fn Model.total_miss(self, counts: [F64]) -> F64 {
  var missed = 0.0
  for row, count in counts { missed += @miss(row, count) }
  missed
}

// How many seats a panel is over or under its quotas, in all.
pub fn Model.seats_missed(self, members: [Size]) -> F64 {
  var counts = List.filled(@row_count(), 0.0)
  for person in members {
    for row in @choice_of(person).rows { counts[row] += 1.0 }
  }

  @total_miss(counts)
}

pub fn Model.has_only_exact_quotas(self) -> Bool { @ranges.all(range => range.least == range.most) }

// The prices have to be the same for people of one kind.
pub fn Model.bound(self, prices: [F64], take argument: Argument) -> Bound {
  var by_id = Map<Text, F64>()
  for kind, ids in @kin {
    for id in ids { by_id[id] = prices[kind] }
  }

  :argued(by_id, argument)
}

// Turns a price for each person into one for each choice.
pub fn Model.choice_prices(self, prices: [F64]) -> List<F64> {
  var by_choice = List.filled(@program.choices.size, 0.0)
  for at, person in @people { by_choice[person.choice] = prices[at] }
  by_choice
}

// What each person's choice is worth, beyond seating nobody from their household.
pub fn Model.advantages(self, worth: [F64]) -> List<F64> {
  @everyone().map(person => {
    nobody = @program.groups[@choice_of(person).group].end - 1
    worth[@people[person].choice] - worth[nobody]
  })
}

// The weight that a solution puts on each row, from what it has added to the choices' prices.
pub fn Model.row_weights(self, prices: [F64], worth: [F64]) -> List<F64> {
  var weights = @room_choices.map(choice => worth[choice]) + [0.0]
  anyone = 0
  weights[@size_row()] =
    worth[@people[anyone].choice] - prices[anyone] - sum_rows(weights, @choice_of(anyone))
  weights
}

// The choices that seating a person rules out: their housemates, and seating nobody from there.
pub fn Model.rivals_of(self, person: Size) -> List<Size> {
  own = @people[person].choice
  group = @program.groups[@choice_of(person).group]
  var rivals = List<Size>()
  for choice in group.first..group.end {
    if choice != own { rivals.push(choice) }
  }

  rivals
}
