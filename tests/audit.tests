// Checks of a lottery that several files share.
import sortition { Lottery, Pool, build_lottery, default_budget }

// This reads the rules from SPEC.md again, and calls nothing of the package's.
fn follows_the_rules(pool: Pool, members: [Text]) -> Bool {
  people = members.map(id => pool.volunteers[id])
  homes = people.filter_map(person => person.household)
  members.size == pool.panel_size
    and Set.of(members).size == members.size
    and Set.of(homes).size == homes.size
    and pool.quotas.all(quota => {
      quota.min <= people.count(person => person.traits[quota.category] == quota.value) <= quota.max
    })
}

// Draws every number in turn, as an auditor might.
pub fn audit(lottery: Lottery) {
  var seatings = Map.of(lottery.pool.volunteers.keys(), id => (id, 0))
  for number in 0..lottery.numbers {
    members = lottery.draw(number, lottery.left_out.keys()).members
    expect follows_the_rules(lottery.pool, members)
    for id in members { seatings.increment(id) }
  }

  expect seatings == lottery.chances and seatings.all((_, count) => count <= lottery.cap)
  expect lottery.left_out.keys() == seatings.keys().filter(id => seatings[id] == 0)
  expect Set.of(lottery.panels.map(panel => panel.members)).size == lottery.panels.size
  for panel in lottery.panels {
    expect panel.members == seatings.keys().filter(id => panel.members.has(id))
  }

  expect_like_chances_for_like_people(lottery)
}

fn expect_like_chances_for_like_people(lottery: Lottery) {
  people = lottery.pool.volunteers.values()
  alone = people.filter(person => {
    person.household is none or people.count(other => other.household == person.household) == 1
  })

  for _, alike in alone.group_by(person => person.traits.values()) {
    chances = alike.map(person => lottery.chances[person.id]).sorted()
    expect chances[chances.size - 1] - chances[0] <= 1
  }
}

pub fn lowest_chance(lottery: Lottery) -> Int {
  lottery.chances.values().filter(chance => chance > 0).min() else panic("someone has a chance")
}

// The list as it might be printed, with a line such as "0-4 A B" for each panel.
pub fn listing(lottery: Lottery) -> List<Text> {
  lottery.panels.map(panel => "{panel.first_number}-{panel.last_number} {panel.members.join(" ")}")
}

// What the organizers are told, where there's no lottery.
pub fn failure_of(pool: Pool, budget: Size = default_budget) -> Text {
  _ = build_lottery(pool, 1, budget: budget) catch e { return "{e}" }
  panic("there's a lottery")
}
