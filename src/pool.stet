// What the organizers supply, and the rule that says which panels it allows.
import random { Rng }
import ./spelling { first_clash, quoted }

pub data Volunteer {
  id: Text,
  // A value for each category, such as "region" and "north".
  traits: Map<Text, Text>,
  // Volunteers who give the same text live together. A pool is refused if two texts differ only in
  // capitals or white space.
  household: Text? = none,
}

// From `min` to `max` of a panel's members have this value in this category.
pub data Quota { category: Text, value: Text, min: Int, max: Int }

pub type InputError =
  | size_not_positive(Int)
  | repeated_volunteer(Text)
  | blank_household(Text)
  | household_typed_two_ways(earlier_id: Text, earlier_spelling: Text, id: Text, spelling: Text)
  | bad_range(Quota)
  | repeated_quota(Quota)
  | missing_trait(id: Text, category: Text)
  | value_without_quota(id: Text, category: Text, value: Text)

InputError is Shown {
  fn text(self) -> Text {
    match self {
      :size_not_positive(size) => "a panel can't have {size} members"
      :repeated_volunteer(id) => "two volunteers have the id {id}"
      :blank_household(id) => "{id} has a blank household, where none would mean living apart"
      :household_typed_two_ways(earlier_id, earlier_spelling, id, spelling) => {
        "{earlier_id}'s household {quoted(earlier_spelling)} and {id}'s {quoted(spelling)} "
          + "differ only in capitals or white space"
      }
      :bad_range(quota) => "the quota for {quota.label()} can't be {quota.min} to {quota.max}"
      :repeated_quota(quota) => "there are two quotas for {quota.label()}"
      :missing_trait(id, category) => "{id} has no value for {category}"
      :value_without_quota(id, category, value) => {
        "{id} has {category}={value}, which has no quota, not even one from 0 to the panel's size"
      }
    }
  }
}

internal fn Quota.label(self) -> Text { "{@category}={@value}" }

// The volunteers by id, in the order given, and what's asked of a panel of them.
pub type Pool {
  pub readonly volunteers: Map<Text, Volunteer>,
  pub readonly quotas: List<Quota>,
  pub readonly panel_size: Int,
}

pub fn Pool.new(volunteers: [Volunteer], quotas: [Quota], panel_size: Int) -> Pool
    fails InputError {
  // The pool holds just what was supplied.
  claim if succeeds { result.quotas == quotas and result.panel_size == panel_size }
  claim if succeeds { result.volunteers.size == volunteers.size }
  claim if succeeds {
    every volunteer in volunteers {
      identical(result.volunteers.get(volunteer.id), some(volunteer))
    }
  }

  if panel_size < 1 { fail :size_not_positive(panel_size) }
  categories = values_by_category(quotas)

  var by_id = Map<Text, Volunteer>()
  for volunteer in volunteers {
    if by_id.has(volunteer.id) { fail :repeated_volunteer(volunteer.id) }
    check_volunteer(volunteer, categories)
    by_id[volunteer.id] = volunteer
  }

  check_households(volunteers)
  Pool { volunteers: by_id, quotas, panel_size }
}

fn values_by_category(quotas: [Quota]) -> Map<Text, Set<Text>> fails InputError {
  var categories = Map<Text, Set<Text>>()
  for quota in quotas {
    if not (0 <= quota.min <= quota.max) { fail :bad_range(quota) }
    edit values = categories.get_or_insert(quota.category, Set())
    if values.has(quota.value) { fail :repeated_quota(quota) }
    values.add(quota.value)
  }

  categories
}

fn check_volunteer(volunteer: Volunteer, categories: Map<Text, Set<Text>>) fails InputError {
  // A spreadsheet's empty cells would otherwise all be one household, with one seat between them.
  if volunteer.household is some(name) and name.is_blank() { fail :blank_household(volunteer.id) }

  // A misspelled trait would otherwise slip past its quota's maximum.
  for category, values in categories {
    value = volunteer.traits.get(category) else fail :missing_trait(volunteer.id, category)
    if not values.has(value) { fail :value_without_quota(volunteer.id, category, value) }
  }
}

// Housemates who typed their address differently could otherwise be seated together.
fn check_households(volunteers: [Volunteer]) fails InputError {
  housed = volunteers.filter(volunteer => volunteer.household is not none)
  spellings = housed.filter_map(volunteer => volunteer.household)
  (earlier, later) = first_clash(spellings) else return
  fail :household_typed_two_ways(
    housed[earlier].id,
    spellings[earlier],
    housed[later].id,
    spellings[later],
  )
}

// The same pool in an order that's drawn by lot, and owes nothing to the order of signing up. A
// search gives its ties to whoever comes first, so it has to work on one of these.
internal fn Pool.shuffled(self, edit rng: Rng) -> Pool {
  var ids = @volunteers.keys().sorted()
  rng.shuffle(edit ids)
  Pool { ..self, volunteers: Map.of(ids, id => (id, @volunteers[id])) }
}

// These volunteers, in the pool's order.
internal fn Pool.in_order(self, ids: [Text]) -> List<Text> {
  places = ids.map(id => @volunteers.position(id) else panic("they're volunteers"))
  places.sorted().map(place => @volunteers.key_at(place))
}

// Whether the volunteers with these ids make a valid panel.
pub fn Pool.allows(self, members: [Text]) -> Bool {
  claim result == @is_valid_panel(members)

  @can_seat(members) and @quotas.all(quota => @is_met(quota, members))
}

// The quotas that these volunteers would miss as a panel.
pub fn Pool.missed_quotas(self, members: [Text]) -> List<Quota> {
  claim every quota: Quota {
    result.has(quota) == (@quotas.has(quota) and not @meets(quota, members))
  }

  @quotas.filter(quota => not @is_met(quota, members))
}

// Whether they follow every rule but the quotas.
internal fn Pool.can_seat(self, members: [Text]) -> Bool {
  claim result == @is_full_panel(members)

  members.size == @panel_size and members.all(id => @volunteers.has(id)) and @are_apart(members)
}

fn Pool.is_met(self, quota: Quota, members: [Text]) -> Bool {
  claim result == @meets(quota, members)

  quota.min <= members.count(id => @has_trait(id, quota)) <= quota.max
}

internal fn Pool.has_trait(self, id: Text, quota: Quota) -> Bool {
  volunteer = @volunteers.get(id) else return false
  volunteer.traits.get(quota.category) == quota.value
}

// Whether they count toward a quota whose maximum is 0.
internal fn Pool.bars(self, id: Text) -> Bool {
  claim result == @is_barred(id)

  @quotas.any(quota => quota.max == 0 and @has_trait(id, quota))
}

// Whether nobody is here twice, and nobody with a housemate.
internal fn Pool.are_apart(self, members: [Text]) -> Bool {
  claim result == every i in 0..members.size {
    every j in 0..i { not @clash(members[i], members[j]) }
  }

  var ids = Set<Text>(), households = Set<Text>()
  for at, id in members {
    invariant every i in 0..at {
      every j in 0..i { not @clash(members[i], members[j]) }
    }

    invariant every seen: Text { ids.has(seen) == members[..at].has(seen) }
    invariant every name: Text {
      households.has(name) == any j in 0..at { @household_of(members[j]) == name }
    }

    if ids.has(id) { return false }
    ids.add(id)
    if @volunteers.get(id) is some(volunteer) and volunteer.household is some(name) {
      if households.has(name) { return false }
      households.add(name)
    }
  }

  true
}

// The rule for a panel, as SPEC.md words it.
pub spec fn Pool.is_valid_panel(self, members: [Text]) -> Bool {
  @is_full_panel(members) and every quota in @quotas { @meets(quota, members) }
}

// The rule for a panel, with only these quotas in force.
pub spec fn Pool.is_panel_for(self, quotas: [Quota], members: [Text]) -> Bool {
  @is_full_panel(members) and every quota in quotas { @meets(quota, members) }
}

// Whether these are some of the pool's quotas, and no panel meets them together.
pub spec fn Pool.is_conflict(self, quotas: [Quota]) -> Bool {
  (every quota in quotas { @quotas.has(quota) })
    and every members: List<Text> { not @is_panel_for(quotas, members) }
}

pub spec fn Pool.is_full_panel(self, members: [Text]) -> Bool {
  members.size == @panel_size
    and (every id in members { @volunteers.has(id) })
    and every i in 0..members.size {
      every j in 0..i { not @clash(members[i], members[j]) }
    }
}

pub spec fn Pool.meets(self, quota: Quota, members: [Text]) -> Bool {
  quota.min <= members.count(id => @counts_toward(id, quota)) <= quota.max
}

pub spec fn Pool.counts_toward(self, id: Text, quota: Quota) -> Bool {
  @volunteers.get(id) is some(volunteer)
    and volunteer.traits.get(quota.category) is some(value)
    and value == quota.value
}

pub spec fn Pool.has_category(self, name: Text) -> Bool {
  any quota in @quotas { quota.category == name }
}

pub spec fn Pool.is_barred(self, id: Text) -> Bool {
  any quota in @quotas { quota.max == 0 and @counts_toward(id, quota) }
}

pub spec fn Pool.clash(self, a: Text, b: Text) -> Bool {
  a == b or (@household_of(a) is not none and @household_of(a) == @household_of(b))
}

pub spec fn Pool.household_of(self, id: Text) -> Text? {
  if @volunteers.get(id) is some(volunteer) { volunteer.household } else { none }
}

pub spec fn Pool.has_panel_with(self, id: Text) -> Bool {
  any members: List<Text> { @is_valid_panel(members) and members.has(id) }
}

// Any lottery at all, as the panel that each of its numbers draws.
pub spec fn Pool.is_lottery(self, numbers: Int, draws: [List<Text>]) -> Bool {
  draws.size == numbers and every members in draws { @is_valid_panel(members) }
}

// Whether every lottery within the cap leaves someone who fits a panel with no more numbers than
// the ceiling. A cap of all the numbers is none.
pub spec fn Pool.is_ceiling(self, numbers: Int, cap: Int, ceiling: Int) -> Bool {
  ceiling >= cap or every draws: List<List<Text>> {
    if @is_lottery(numbers, draws) and keeps_to_cap(draws, cap) {
      any id: Text { @has_panel_with(id) and times_seated(draws, id) <= ceiling }
    }
  }
}

// Whether every lottery gives someone at least this many numbers.
pub spec fn Pool.forces_chance(self, numbers: Int, chance: Int) -> Bool {
  every draws: List<List<Text>> {
    if @is_lottery(numbers, draws) {
      any id: Text { times_seated(draws, id) >= chance }
    }
  }
}

pub spec fn keeps_to_cap(draws: [List<Text>], cap: Int) -> Bool {
  every id: Text { times_seated(draws, id) <= cap }
}

// So what's claimed within a cap of all the numbers holds for every lottery.
pub proof fn all_numbers_are_no_cap(pool: Pool, numbers: Int, draws: [List<Text>]) {
  claim if pool.is_lottery(numbers, draws) { keeps_to_cap(draws, numbers) }
}

pub spec fn times_seated(draws: [List<Text>], id: Text) -> Int {
  draws.count(members => members.has(id))
}
