// Pools that several files' tests share.
import random { Rng }
import ./pool { Pool, Quota, Volunteer }

pub fn resident(id: Str, age: Str, area: Str, household: Text? = none) -> Volunteer {
  Volunteer { id, traits: Map.of_pairs([("age", "{age}"), ("area", "{area}")]), household }
}

pub fn quota(category: Str, value: Str, min: Int, max: Int) -> Quota {
  Quota { category, value, min, max }
}

// The table's first line names its columns: the id, each category, and perhaps "household", where a
// dash is none.
pub fn volunteers_in(table: Str) -> List<Volunteer> {
  lines = table.lines().map(line => line.words().map(word => "{word}"))
  lines[1..].map(cells => {
    var volunteer = Volunteer { id: cells[0], traits: Map() }
    for at in 1..cells.size {
      if lines[0][at] != "household" {
        volunteer.traits[lines[0][at]] = cells[at]
      } else if cells[at] != "-" {
        volunteer.household = cells[at]
      }
    }

    volunteer
  })
}

// Ann and Bob live together.
pub fn villagers() -> List<Volunteer> {
  [
    resident("ann", "young", "town", "mill"),
    resident("bob", "old", "town", "mill"),
    resident("cy", "young", "farm"),
    resident("di", "old", "farm"),
    resident("ed", "old", "town"),
    resident("flo", "old", "town"),
  ]
}

// One young member and one old, of whom at most one is from a farm.
pub fn village_quotas() -> List<Quota> {
  [
    quota("age", "young", 1, 1),
    quota("age", "old", 1, 1),
    quota("area", "town", 0, 2),
    quota("area", "farm", 0, 1),
  ]
}

pub fn village() -> Pool { Pool(villagers(), village_quotas(), 2) }

// Half of the seats are for the young, and half for farms.
pub fn halves(seats: Int) -> List<Quota> {
  ages = ["young", "old"].map(age => quota("age", age, seats / 2, seats / 2))
  ages + ["farm", "town"].map(area => quota("area", area, seats / 2, seats / 2))
}

// A panel is Bob with Cy, unless they're given a household, or Ann with one of the other four.
pub fn hamlet(household: Text? = none) -> Pool {
  scarce = [
    resident("Ann", "young", "farm"),
    resident("Bob", "young", "town", household),
    resident("Cy", "old", "farm", household),
  ]

  Pool(scarce + ["Di", "Ed", "Flo", "Gus"].map(id => resident(id, "old", "town")), halves(2), 2)
}

// Every panel of three has Ann or Bea, and Gus can only sit with both.
pub fn trio_pool() -> Pool {
  volunteers = volunteers_in("""
    id    age    sex
    Ann   young  women
    Bea   young  women
    Cat   old    women
    Di    old    women
    Ed    young  men
    Fred  young  men
    Gus   old    men
    """)

  quotas = [
    quota("age", "old", 0, 1),
    quota("sex", "men", 0, 1),
    quota("age", "young", 0, 3),
    quota("sex", "women", 0, 3),
  ]

  Pool(volunteers, quotas, 3)
}

// Three seats, of which the young A and B have one or two, and so do the old C, D and E.
pub fn pool_of_5() -> Pool {
  volunteers = volunteers_in("""
    id  age
    A   young
    B   young
    C   old
    D   old
    E   old
    """)

  Pool(volunteers, [quota("age", "young", 1, 2), quota("age", "old", 1, 2)], 3)
}

// Every panel has two of A to D, and one with I, J or K has three. So a cap of half the numbers
// would leave those three nothing.
pub fn pool_of_11() -> Pool {
  groups = [
    ("ABCD", "young", "town"),
    ("EF", "young", "farm"),
    ("GH", "old", "town"),
    ("IJK", "old", "farm"),
  ]
  var people = List<Volunteer>()
  for (ids, age, area) in groups {
    for id in ids.chars {
      people.push(resident("{id}", age, area, if id is 'D' | 'K' { "mill" } else { none }))
    }
  }

  quotas = [
    quota("age", "young", 3, 3),
    quota("age", "old", 1, 1),
    quota("area", "town", 3, 3),
    quota("area", "farm", 1, 1),
  ]

  Pool(people, quotas, 4)
}

// Two seats have to bring the skills a, b and c once each. Every panel has just one of the twelve
// volunteers with two skills or none, though halves of four of them would also add up.
pub fn pairs_pool() -> Pool {
  scarce = ["abc", "a", "b", "c"]
  plentiful = ["", "ab", "bc", "ac"].flat_map(skills => ["{skills}1", "{skills}2", "{skills}3"])
  volunteers = (scarce.map(id => "{id}") + plentiful).map(id => {
    Volunteer { id, traits: Map.of(["a", "b", "c"], skill => ("{skill}", "{id.contains(skill)}")) }
  })

  quotas =
    ["a", "b", "c"].flat_map(skill => [quota(skill, "true", 1, 1), quota(skill, "false", 1, 1)])
  Pool(volunteers, quotas, 2)
}

// The panels are ACE, ADF, BCF and BDE. Equal chances take a quarter of the numbers for each.
pub fn quarters_pool() -> Pool {
  var volunteers = ["A", "B", "C", "D", "E", "F"].map(id => Volunteer { id, traits: Map() })
  var quotas = List<Quota>()
  for club in ["AB", "CD", "EF", "BDF", "BCE", "ADE", "ACF"] {
    for edit person in volunteers { person.traits[club] = "{club.contains(person.id)}" }
    quotas += [quota(club, "true", 0, club.size - 1), quota(club, "false", 0, 3)]
  }

  Pool(volunteers, quotas, 3)
}

// A pool that's small enough to list every panel of. Its quotas are set around the counts of its
// first few volunteers, so that they're often tight and usually possible.
pub fn small_pool(seed: Int) -> Pool {
  var rng = random.new(seed)
  count = rng.between(4, 11)
  size = rng.between(1, count / 2 + 1)
  values = few_categories(edit rng)
  tight_pool(edit rng, count, size, values, housed: 0.3, homes: 3)
}

// The same with up to 24 volunteers, and more of them living together.
pub fn crowded_pool(seed: Int) -> Pool {
  var rng = random.new(seed)
  count = rng.between(12, 24)
  size = rng.between(1, 5)
  values = few_categories(edit rng)
  tight_pool(edit rng, count, size, values, housed: 0.5, homes: 4)
}

// The same with 20 to 24 volunteers, and many more seats and quotas.
pub fn tangled_pool(seed: Int) -> Pool {
  var rng = random.new(seed)
  count = rng.between(20, 24)
  size = rng.between(6, 16)
  values = List.filled_by(rng.between(5, 7), _ => rng.between(2, 4))
  tight_pool(edit rng, count, size, values, housed: 0.1, homes: 2)
}

fn few_categories(edit rng: Rng) -> List<Int> {
  List.filled_by(rng.between(1, 5), _ => rng.between(2, 3))
}

// Each category has its count of `values`. `housed` is the part of the volunteers who name one of
// the homes.
fn tight_pool(
  edit rng: Rng,
  count: Int,
  size: Int,
  values: [Int],
  housed: F64,
  homes: Int,
) -> Pool {
  var volunteers = List<Volunteer>(), quotas = List<Quota>()
  for id in 0..count {
    var traits = Map<Text, Text>()
    for category, choices in values { traits["c{category}"] = "v{rng.below(choices)}" }
    household: Text? = if rng.chance(housed) { "h{rng.below(homes)}" } else { none }
    volunteers.push(Volunteer { id: "p{id}", traits, household })
  }

  for category, choices in values {
    for value in 0..choices {
      near = volunteers[..size].count(person => person.traits["c{category}"] == "v{value}")
      least = max(near - rng.below(2), 0)
      quotas.push(quota("c{category}", "v{value}", least, near + rng.below(2)))
    }
  }

  Pool(volunteers, quotas, size)
}

// Every valid panel, as positions in the pool, found by trying every set of volunteers that's
// within the quotas' maximums.
pub fn every_panel(pool: Pool) -> List<List<Size>> {
  ids = pool.volunteers.keys()
  places = List.filled_by(pool.quotas.size, at => at)
  quotas_of = pool.volunteers.map((_, person) => {
    places.filter(at => person.traits[pool.quotas[at].category] == pool.quotas[at].value)
  })

  var rooms = pool.quotas.map(quota => quota.max)
  sets = sets_of(pool.panel_size, quotas_of, edit rooms)
  sets.filter(members => pool.allows(members.map(at => ids[at])))
}

// Every ascending list of this many people, who between them fit the room in each of their quotas.
fn sets_of(size: Int, quotas_of: [List<Int>], edit rooms: [Int]) -> List<List<Size>> {
  if size == 0 { return [[]] }
  var sets = List<List<Size>>()
  for last in size - 1..quotas_of.size {
    if quotas_of[last].any(at => rooms[at] == 0) { continue }
    for at in quotas_of[last] { rooms[at] -= 1 }
    for earlier in sets_of(size - 1, quotas_of[..last], edit rooms) { sets.push(earlier + [last]) }
    for at in quotas_of[last] { rooms[at] += 1 }
  }

  sets
}

// Each volunteer has two of three skills, and each skill is wanted this many times. Fractions of
// people can meet any such quotas, but whole people can't if the number is odd.
pub fn skills_pool(times: Int) -> Pool {
  var volunteers = List<Volunteer>(), quotas = List<Quota>()
  for id in 0..40 {
    // The last ten have no skill.
    pairs = List.filled_by(3, skill => ("s{skill}", "{id < 30 and id % 3 != skill}"))
    volunteers.push(Volunteer { id: "p{id}", traits: Map.of_pairs(pairs) })
  }

  for skill in 0..3 {
    quotas += [quota("s{skill}", "true", times, times), quota("s{skill}", "false", 0, 12)]
  }

  Pool(volunteers, quotas, 12)
}

// A lopsided pool. Category c has `shape[c]` values, whose quotas are even, give or take `slack`,
// though some volunteer four times as often as others.
pub fn town(count: Int, size: Int, shape: [Int], slack: Int, seed: Int) -> Pool {
  var rng = random.new(seed), volunteers = List<Volunteer>(), quotas = List<Quota>(), home = 0
  eagerness = shape.map(values => List.filled_by(values, _ => 1.0 + 3.0 * rng.float()))
  for id in 0..count {
    var traits = Map<Text, Text>()
    for category, weights in eagerness {
      traits["c{category}"] = "v{rng.weighted(weights) else panic("the weights are positive")}"
    }

    if not rng.chance(0.15) { home += 1 }
    volunteers.push(Volunteer { id: "p{id}", traits, household: "h{home}" })
  }

  for category, values in shape {
    for value in 0..values {
      seats = size / values + Int(value < size % values)
      quotas.push(quota("c{category}", "v{value}", max(seats - slack, 0), seats + slack))
    }
  }

  Pool(volunteers, quotas, size)
}
