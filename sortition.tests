import random
import ./src/fairest { fairest_shares, least_cap }
import ./src/samples {
  crowded_pool, every_panel, halves, hamlet, quota, resident, skills_pool, small_pool, tangled_pool,
  town, trio_pool, village, village_quotas, villagers, volunteers_in,
}

// This reads the rules from SPEC.md again, and calls nothing of the package's.
fn follows_the_rules(pool: Pool, members: [Text]) -> Bool {
  people = members.map(id => pool.volunteers[id])
  homes = people.filter_map(person => person.household)
  members.size == pool.panel_size
    and Set.of(members).size == members.size
    and Set.of(homes).size == homes.size
    and pool.quotas.all(quota => {
      quota.min <= people.count(person => person.traits[quota.category] == quota.value) <= quota.max
    })
}

// Draws every number in turn, as an auditor might.
fn audit(lottery: Lottery) {
  var seatings = Map.of(lottery.pool.volunteers.keys(), id => (id, 0))
  for number in 0..lottery.numbers {
    members = lottery.draw(number, lottery.left_out.keys()).members
    expect follows_the_rules(lottery.pool, members)
    for id in members { seatings.increment(id) }
  }

  expect seatings == lottery.chances and seatings.all((_, count) => count <= lottery.cap)
  expect lottery.left_out.keys() == seatings.keys().filter(id => seatings[id] == 0)
  expect Set.of(lottery.panels.map(panel => panel.members)).size == lottery.panels.size
  for panel in lottery.panels {
    expect panel.members == seatings.keys().filter(id => panel.members.has(id))
  }

  expect_like_chances_for_like_people(lottery)
}

fn expect_like_chances_for_like_people(lottery: Lottery) {
  people = lottery.pool.volunteers.values()
  alone = people.filter(person => {
    person.household is none or people.count(other => other.household == person.household) == 1
  })

  for _, alike in alone.group_by(person => person.traits.values()) {
    chances = alike.map(person => lottery.chances[person.id]).sorted()
    expect chances[chances.size - 1] - chances[0] <= 1
  }
}

test "everyone who fits a panel has a chance, and the rest are named" (seed: u32) {
  pool = small_pool(seed)
  panels = every_panel(pool)
  if panels.is_empty() {
    expect build_lottery(pool, seed) fails :impossible(_)
    return
  }

  lottery = build_lottery(pool, seed, numbers: 30, budget: 1000)
  audit(lottery)
  for person, id in pool.volunteers.keys() {
    expected: Reason? = if panels.any(panel => panel.has(person)) { none } else { :fits_no_panel }
    expect lottery.left_out.get(id) == expected
  }

  expect lottery.chances.any((_, chance) => 0 < chance <= lottery.ceiling)
}

test "however small the budget, nothing false is published" (seed: u32, budget: u8, numbers: u8) {
  pool = small_pool(seed)
  panels = every_panel(pool)
  lottery = build_lottery(pool, seed, Int(numbers % 20) + 1, budget) catch e {
    expect e is :search_ran_out or panels.is_empty()
    return
  }

  audit(lottery)
  for person, id in pool.volunteers.keys() {
    fits = panels.any(panel => panel.has(person))
    if lottery.left_out.get(id) == :fits_no_panel { expect not fits }
    if lottery.left_out.get(id) is some(:too_few_numbers | :no_number_found) { expect fits }
  }
}

test "a volunteer whom two quotas shut out between them is named" {
  // The young seat has to go to a town, so the old one has to go to a farm.
  people = [
    resident("a", "young", "town"),
    resident("b", "old", "farm"),
    resident("c", "old", "town"),
  ]
  quotas = village_quotas()[..3] + [quota("area", "farm", 1, 1)]
  lottery = build_lottery(Pool(people, quotas, 2), 1)
  expect lottery.left_out == Map.of_pairs([("c", Reason.fits_no_panel)])
  expect lottery.draw(0) fails :not_announced("c")
  expect lottery.draw(0, ["c"]).members == ["a", "b"]
}

test "those whom the numbers or the budget don't reach are told so" {
  pool = Pool(villagers(), [], 1)
  expect build_lottery(pool, 1, numbers: 4).left_out.values() == [Reason.too_few_numbers; 2]

  // The one panel that's found has someone who lives apart, and the other three can take that seat.
  hurried = build_lottery(pool, 1, budget: 2)
  expect hurried.chances.values() == [0, 0, 2500, 2500, 2500, 2500]
  expect hurried.left_out.values() == [Reason.search_ran_out; 2]
  expect build_lottery(pool, 1, budget: 0) fails :search_ran_out
}

// This many valid panels with nobody in common, so that as many numbers are enough for everyone.
fn pool_of_whole_panels(panels: Int, seed: Int) -> Pool {
  shape = [2, 3, 4, 3, 6, 4, 2]
  var rng = random.new(seed), volunteers = List<Volunteer>(), quotas = List<Quota>()
  for _ in 0..panels {
    var columns = shape.map(values => List.filled_by(12, seat => seat % values))
    for edit column in columns { rng.shuffle(edit column) }
    for seat in 0..12 {
      var traits = Map<Text, Text>()
      for category, column in columns { traits["c{category}"] = "v{column[seat]}" }
      volunteers.push(Volunteer { id: "p{volunteers.size}", traits })
    }
  }

  for category, values in shape {
    seats = 12 / values
    quotas += List.filled_by(values, value => quota("c{category}", "v{value}", seats, seats))
  }

  Pool(volunteers, quotas, 12)
}

test "nobody is told that the numbers were too few when they'd have gone round" {
  lottery = build_lottery(pool_of_whole_panels(5, 1), 1, numbers: 5, budget: 30_000)
  expect Set.of(lottery.left_out.values()).keys() == [Reason.no_number_found]
}

test "when the budget or the numbers run short, those who signed up last lose no more by it" {
  // In the first pool no two are alike, and in the second they all are.
  ids = List.filled_by(6, at => "p{at}")
  volunteers = ids.map(id => Volunteer { id, traits: Map.of_pairs([("name", id)]) })
  pool = Pool(volunteers, each(ids.map(id => quota("name", id, 0, 1)), []), 1)
  (numbers, budget) = each((3, 4), (3, 6), (3, 100))
  var losses = Map.of(ids, id => (id, 0))
  for seed in 0..600 {
    for id, _ in build_lottery(pool, seed, numbers, budget).left_out { losses.increment(id) }
  }

  // No standard deviation here is above 12.3, and this allows four.
  mean = losses.values().sum() / ids.size
  expect mean >= 300 and losses.all((_, count) => (count - mean).abs() <= 49)
}

// There's a volunteer for each mix of four two-way traits, and a panel is any two opposites. So
// nobody is better placed than anyone else, and halves of four people can meet the quotas too.
fn opposites_pool() -> Pool {
  categories = [0, 1, 2, 3]
  volunteers = List.filled_by(16, at => {
    traits = Map.of(categories, category => ("c{category}", "{(at >> category) & 1}"))
    Volunteer { id: "p{at.zero_pad(2)}", traits }
  })

  quotas = categories.flat_map(at => [quota("c{at}", "0", 1, 1), quota("c{at}", "1", 1, 1)])
  Pool(volunteers, quotas, 2)
}

test "where two seats go by lot, an early place or an early id is no advantage" {
  set_time_limit(120s)
  pool = opposites_pool()
  is_refill = each(true, false)
  var wins = Map.of(pool.volunteers.keys(), id => (id, 0))
  for seed in 0..2400 {
    members = if is_refill {
      replace_dropouts(pool, [], [], seed).members
    } else {
      build_lottery(pool, seed, numbers: 1, budget: 40).panels[0].members
    }

    for id in members { wins.increment(id) }
  }

  expect wins.all((_, count) => 235 <= count <= 365)  // That's four standard deviations.
}

// Everything that a volunteer can gain or lose by, with the members of each panel sorted.
fn outcomes(pool: Pool, seed: Int, numbers: Numbers, budget: Size, cap: Int? = none) -> Text {
  lottery = build_lottery(pool, seed, numbers, budget, cap) catch e { return "{e}" }
  listed = lottery.panels.map(panel => (panel.last_number, panel.members.sorted()))
  reasons = lottery.left_out.map((id, reason) => "{id} {reason}").sorted()
  members = lottery.panels[0].members.sorted()
  dropouts = members.first_items(3)
  refill = closest_replacements(pool, members, dropouts, seed).replacements.sorted() catch _ { [] }
  "{listed} {reasons} {lottery.ceiling} {refill}"
}

test "the order of signing up changes nothing" (seed: u32, numbers: u8, budget: u8) {
  pool = crowded_pool(seed)
  var rng = random.new(seed), volunteers = pool.volunteers.values()
  rng.shuffle(edit volunteers)
  reordered = Pool(volunteers, pool.quotas, pool.panel_size)
  expect outcomes(reordered, seed, Int(numbers) + 1, 4 * Int(budget))
    == outcomes(pool, seed, Int(numbers) + 1, 4 * Int(budget))
}

test "an impossible pool fails with the quotas that conflict" {
  young = quota("age", "young", 2, 2)
  no_farms = quota("area", "farm", 0, 0)
  quotas = [young, quota("age", "old", 0, 3), quota("area", "town", 0, 3), no_farms]
  expect build_lottery(Pool(villagers(), quotas, 3), 1) fails :impossible([young, no_farms])
  expect build_lottery(skills_pool(5), 1) fails :impossible([_, _, _])
}

// The pool with only these quotas in force.
fn relaxed(pool: Pool, kept: [Quota]) -> Pool {
  quotas = pool.quotas.map(quota => {
    if kept.has(quota) { quota } else { Quota { ..quota, min: 0, max: pool.panel_size } }
  })

  Pool(pool.volunteers.values(), quotas, pool.panel_size)
}

test "the quotas that are said to conflict do, on any budget, and a full one lists no spare" {
  set_time_limit(120s)
  var conflicts = 0
  for seed in 0..100 {
    // The quotas were set for a panel that's one seat smaller.
    fitting = small_pool(seed)
    pool = Pool(fitting.volunteers.values(), fitting.quotas, fitting.panel_size + 1)
    for budget in [1, 2, 3, 5, 8, 13, 21, 34, 55, default_budget] {
      _ = build_lottery(pool, seed, 1, budget) catch e {
        :impossible(listed) = e else continue
        conflicts += 1
        expect listed.all(quota => pool.quotas.has(quota))
        expect every_panel(relaxed(pool, listed)).is_empty()
        if budget < default_budget { continue }
        for spared in listed {
          expect not every_panel(relaxed(pool, listed.filter(quota => quota != spared))).is_empty()
        }
      }
    }
  }

  expect conflicts > 300
}

test "too few households is impossible whatever the quotas" {
  expect build_lottery(Pool(villagers(), [], each(6, Int.max_value())), 1) fails :impossible([])
  expect build_lottery(Pool([], village_quotas(), 2), 1) fails :impossible([])
}

test "a quota's range may be far beyond the panel's size" {
  huge = Int.max_value()
  old_people = quota("age", "old", 0, huge)
  audit(build_lottery(Pool(villagers(), [old_people, quota("age", "young", 1, huge)], 2), 1, 20))
  too_many = Pool(villagers(), [old_people, quota("age", "young", huge, huge)], 2)
  expect build_lottery(too_many, 1) fails :impossible([Quota { value: "young", .. }])
}

test "a panel's members are in the pool's order, whatever their ids" {
  pool = Pool(villagers()[1..].reversed(), [], 5)
  expect build_lottery(pool, 1).draw(0).members == ["flo", "ed", "di", "cy", "bob"]
}

test "the same seed gives the same list" {
  expect build_lottery(skills_pool(4), 7, 100, 2000).panels
    == build_lottery(skills_pool(4), 7, 100, 2000).panels
}

test "the village's chances are as even as its quotas allow" {
  lottery = build_lottery(village(), each(1, 2, 3))
  expect lottery.chances.values() == [5000, 2500, 5000, 2500, 2500, 2500]
  expect lottery.ceiling == 2500
}

test "housemates who typed their address alike are accepted, and kept apart" {
  people = [
    resident("Ann", "young", "town", "2 Mill Lane"),
    resident("Bob", "old", "town", "2 Mill Lane"),
    resident("Cy", "young", "town"),
    resident("Di", "old", "town"),
  ]

  lottery = build_lottery(Pool(people, village_quotas()[..2], 2), 2)
  expect lottery.panels.map(panel => panel.members.join(" ")).sorted() == ["Ann Di", "Bob Cy"]
  expect lottery.chances.values() == [5000; 4]
}

fn lowest_chance(lottery: Lottery) -> Int {
  lottery.chances.values().filter(chance => chance > 0).min() else panic("someone has a chance")
}

// A plain rival, which sees every panel. It gives each number in turn to the panel whose members
// have had fewest, by multiplicative weights.
fn rival_lowest_chance(panels: [List<Size>], numbers: Int) -> Int {
  var chances = Map.of(panels.flat_map(panel => panel), person => (person, 0))
  for _ in 0..numbers {
    neediest = panels.max_by(panel => panel.sum(person => 0.7.pow(F64(chances[person]))))
    for person in neediest else panic("there's a panel") { chances.increment(person) }
  }

  chances.values().min() else panic("a panel has members")
}

test "the lowest chance is as high as that of a rival that sees every panel" {
  set_time_limit(120s)
  for seed in 0..200 {
    pool = small_pool(seed)
    panels = every_panel(pool)
    if panels.is_empty() { continue }
    lottery = build_lottery(pool, seed, numbers: 300)
    rival = rival_lowest_chance(panels, 300)
    expect lowest_chance(lottery) >= rival and lottery.ceiling >= rival
  }
}

// The rival may split a number. Whole ones can cost a chance a few, as each that's rounded up for
// someone worse off comes out of it.
fn expect_fairest_chances(pool: Pool, seed: Int) {
  panels = every_panel(pool)
  if panels.is_empty() { return }
  lottery = build_lottery(pool, seed)
  chances = lottery.chances.values().filter(chance => chance > 0).sorted()
  fairest = fairest_shares(panels).map(share => share * F64(lottery.numbers))
  expect chances.size == fairest.size and F64(lottery.ceiling + 1) > fairest[0]
  for rank, chance in chances { expect F64(chance) >= fairest[rank] - 3.0 }
}

test "every chance, and not just the lowest, is within three numbers of the fairest" {
  set_time_limit(120s)
  for seed in 0..300 { expect_fairest_chances(small_pool(seed), seed) }
  for seed in 100..130 { expect_fairest_chances(crowded_pool(seed), seed) }
}

// p2 and p9 can share 7777 numbers evenly, at no cost to the other ten. Moves between two panels at
// a time often stop well short of that.
fn knotted_pool() -> Pool {
  volunteers = volunteers_in("""
    id   c0  c1  c2  household
    p0   0   1   1   h3
    p1   1   1   1   -
    p2   0   0   2   -
    p3   0   1   2   h3
    p4   1   0   2   h3
    p5   1   1   2   -
    p6   1   1   2   h0
    p7   1   1   2   h2
    p8   0   1   2   h0
    p9   1   0   2   h1
    p10  1   1   2   h0
    p11  1   1   2   h1
    """)

  quotas = [
    quota("c0", "0", 1, 2),
    quota("c0", "1", 1, 2),
    quota("c1", "0", 1, 1),
    quota("c1", "1", 1, 3),
    quota("c2", "0", 0, 1),
    quota("c2", "1", 0, 1),
    quota("c2", "2", 2, 3),
  ]

  Pool(volunteers, quotas, 3)
}

test "a chance is raised even where that takes several moves at once" {
  set_time_limit(120s)
  expect_fairest_chances(knotted_pool(), each(715668, each(0..40)))
}

test "chances that are tied rise together" { expect_fairest_chances(crowded_pool(4616), 4616) }

test "a trade isn't lost where its weights are seldom whole" {
  set_time_limit(120s)
  expect_fairest_chances(crowded_pool(6158), 6158)
}

test "a chance is raised even where the panel that it needs is hard to come by" {
  expect_fairest_chances(crowded_pool(2146), each(121, 317, 382))
}

test "finished trades are kept, even where a middling chance ends a few numbers lower" {
  seed = each(1987, 12790, 13222)
  expect_fairest_chances(crowded_pool(seed), seed)
}

// The same panels in a pool of 25, which is too large to settle. A quota bars those who are added.
fn padded(pool: Pool) -> Pool {
  var people = pool.volunteers.values()
  for edit person in people { person.traits["added"] = "no" }
  while people.size < 25 {
    var added = Volunteer { id: "added{people.size}", traits: people[0].traits }
    added.traits["added"] = "yes"
    people.push(added)
  }

  bar = [quota("added", "no", 0, pool.panel_size), quota("added", "yes", 0, 0)]
  Pool(people, pool.quotas + bar, pool.panel_size)
}

test "trades still even those chances out in a pool that's too large to settle" {
  set_time_limit(120s)
  for seed in 0..20 { expect_fairest_chances(padded(knotted_pool()), seed) }
  for seed in [4616, 6158, 2146, 1987, 12790, 13222] {
    expect_fairest_chances(padded(crowded_pool(seed)), seed)
  }
}

// A minimum and a maximum for each of a category's values, from 0 up.
fn numbered_quotas(category: Str, ranges: [(Int, Int)]) -> List<Quota> {
  List.filled_by(ranges.size, value => quota(category, "{value}", ranges[value].0, ranges[value].1))
}

fn pool_of_22() -> Pool {
  volunteers = volunteers_in("""
    id  a  b  c  d  e  f
    B   3  3  0  0  3  0
    C   3  0  1  1  1  1
    D   2  1  0  1  3  0
    E   1  2  0  0  2  0
    F   2  1  0  0  2  0
    G   0  0  0  1  1  1
    H   1  1  0  0  1  1
    J   0  2  1  0  3  1
    K   1  3  0  0  3  1
    L   1  2  0  0  0  0
    M   0  0  0  0  1  1
    N   0  0  0  1  0  1
    O   3  0  1  1  2  0
    P   0  3  1  0  1  0
    Q   2  3  0  0  1  1
    R   1  3  1  1  3  1
    S   2  0  0  0  0  1
    T   2  0  1  1  3  0
    U   2  2  0  1  0  1
    V   2  3  0  1  1  1
    W   3  3  1  1  0  0
    X   0  2  0  1  0  0
    """)

  var quotas = numbered_quotas("a", [(4, 6), (0, 2), (3, 5), (2, 3)])
  quotas += numbered_quotas("b", [(4, 5), (1, 3), (3, 4), (2, 4)])
  quotas += numbered_quotas("c", [(7, 8), (5, 6)])
  quotas += numbered_quotas("d", [(3, 5), (8, 10)])
  quotas += numbered_quotas("e", [(4, 5), (3, 5), (1, 3), (1, 3)])
  quotas += numbered_quotas("f", [(4, 6), (7, 9)])
  Pool(volunteers, quotas, 13)
}

test "in a pool of 22 with 18 quotas, every seed gives the fairest chances" {
  set_time_limit(120s)
  fairest = [
    ("BDEFHKLMQS", 3846),
    ("R", 4615),
    ("T", 6154),
    ("OW", 6923),
    ("JPV", 7692),
    ("GN", 8077),
    ("UX", 8846),
    ("C", 10_000),
  ]

  lottery = build_lottery(pool_of_22(), each(1..=100))
  for (ids, chance) in fairest {
    for id in ids.chars { expect (lottery.chances["{id}"] - chance).abs() <= 3 }
  }
}

test "with a billion numbers, the higher chances are as fair" {
  set_time_limit(120s)
  (pool_seed, seed) = each((4616, 715668), (850, 850), (1066, 1066))
  pool = crowded_pool(pool_seed)
  chances =
    build_lottery(pool, seed, 1_000_000_000).chances.values().filter(chance => chance > 0).sorted()
  for rank, share in fairest_shares(every_panel(pool)) {
    expect F64(chances[rank]) >= share * 1e9 - 3.0
  }
}

test "a larger budget doesn't undo the fair chances that a small one reaches" {
  set_time_limit(120s)
  pool = town(50, 12, [5, 3], 0, 98)
  seed = each(0, 3, 7)
  hurried = build_lottery(pool, seed, budget: 10_000).chances.values().sorted()
  for rank, chance in build_lottery(pool, seed).chances.values().sorted() {
    expect chance >= hurried[rank] - 50
  }
}

// Two seats have to bring the skills a, b and c once each. Every panel has just one of the twelve
// volunteers with two skills or none, though halves of four of them would also add up.
fn pairs_pool() -> Pool {
  scarce = ["abc", "a", "b", "c"]
  plentiful = ["", "ab", "bc", "ac"].flat_map(skills => ["{skills}1", "{skills}2", "{skills}3"])
  volunteers = (scarce.map(id => "{id}") + plentiful).map(id => {
    Volunteer { id, traits: Map.of(["a", "b", "c"], skill => ("{skill}", "{id.contains(skill)}")) }
  })

  quotas =
    ["a", "b", "c"].flat_map(skill => [quota(skill, "true", 1, 1), quota(skill, "false", 1, 1)])
  Pool(volunteers, quotas, 2)
}

test "the lowest chance is raised where whole people can't reach the ideal" {
  lottery = build_lottery(pairs_pool(), 1, numbers: 600)
  expect lottery.chances.values() == [150].repeat(4) + [50].repeat(12)
  expect lottery.ceiling > 60
}

test "in a lopsided town, the lowest chance comes within 2% of the ceiling" {
  set_time_limit(120s)
  lottery = build_lottery(town(150, 20, [2, 3, 4, 3], each(0, 1), 1), 1, 2000, budget: 30_000)
  audit(lottery)
  expect lottery.left_out.is_empty()
  expect lottery.ceiling >= lowest_chance(lottery) >= lottery.ceiling * 98 / 100
}

test "a lottery may have one number, or a billion" {
  audit(build_lottery(village(), 1, numbers: 1))
  lottery = build_lottery(village(), 1, numbers: 1_000_000_000)
  expect lottery.ceiling == 250_000_000 and lowest_chance(lottery) >= 249_999_990
}

// Fractions of the volunteer who fits no panel would let the others' chances reach 240.
test "the ceiling doesn't count on anyone who fits no panel" {
  lottery = build_lottery(small_pool(358), 1, numbers: 600)
  expect lottery.left_out.size == 1 and lowest_chance(lottery) == 200 and lottery.ceiling == 200
}

test "volunteers with the same traits have the same chance, even on a small budget" {
  audit(build_lottery(town(200, 10, [2, 3], 0, 1), 1, 1000, budget: each(30, 500)))
}

test "with 33 exact quotas, the lowest chance still comes within 10% of the ceiling" {
  set_time_limit(120s)
  lottery = build_lottery(town(300, 50, [2, 4, 3, 5, 3, 2, 6, 8], 0, 3), 1, budget: 150_000)
  expect lottery.left_out.is_empty() and lowest_chance(lottery) >= lottery.ceiling * 90 / 100
}

test "swapping leaves enough steps to rule people out of a small pool" {
  seed = each(60584, 62487, 79215, 129650)
  lottery = build_lottery(small_pool(seed), seed, numbers: 30, budget: 1000)
  expect lottery.left_out.all((_, reason) => reason == :fits_no_panel)
}

test "a cap is from 1 to the count of numbers" {
  cap = each(0, -1, 10_001, Int.min_value(), Int.max_value())
  expect build_lottery(hamlet(), 1, cap: cap) fails :bad_cap(cap, 10_000)
  expect build_lottery(hamlet(), 1, numbers: 9, cap: 10) fails :bad_cap(10, 9)
  expect build_lottery(skills_pool(5), 1, cap: cap) fails :bad_cap(_, _)
}

test "a cap that nobody reaches changes no chance" {
  free = build_lottery(hamlet(), 1)
  expect free.cap == 10_000 and free.chances.values() == [8000] + [2000].repeat(6)
  capped = build_lottery(hamlet(), 1, cap: 9000)
  expect capped.cap == 9000 and capped.chances == free.chances and capped.ceiling == 2000
}

test "a cap of all the numbers is the same as none" (seed: u32, numbers: u8, budget: u8) {
  pool = each(hamlet(), small_pool(seed))
  count = Int(numbers) + 1
  free = build_lottery(pool, seed, count, 4 * Int(budget)) catch _ { return }
  capped = build_lottery(pool, seed, count, 4 * Int(budget), cap: count)
  expect capped.panels == free.panels and capped.left_out == free.left_out
  expect capped.ceiling == free.ceiling and capped.cap == count and free.cap == count
}

test "quotas that conflict are reported as such, whatever the cap" {
  quotas = halves(2).map(half => {
    seats = if half.value is "young" | "farm" { 2 } else { 0 }
    Quota { ..half, min: seats, max: seats }
  })

  pool = Pool(hamlet("mill").volunteers.values(), quotas, 2)
  _ = build_lottery(pool, 1) catch :impossible(conflict) {
    expect build_lottery(pool, 1, cap: each(1, 9999)) fails :impossible(conflict)
    return
  }

  panic("only Ann is young and from a farm")
}

// Each chance may be off by a few numbers, but never above the cap.
fn expect_chances(lottery: Lottery, expected: [Int]) {
  chances = lottery.chances.values()
  expect chances.size == expected.size
  for at, chance in chances {
    expect (chance - expected[at]).abs() <= 3 and chance <= lottery.cap
  }
}

test "a cap takes from the highest chance, and the lowest are raised within it" {
  lottery = build_lottery(hamlet(), each(1, 2, 3), cap: 6000)
  audit(lottery)
  expect_chances(lottery, [6000, 4000, 4000, 1500, 1500, 1500, 1500])
  expect lottery.cap == 6000 and lottery.ceiling == 1500
}

test "the least cap that can be met is met exactly" {
  lottery = build_lottery(hamlet(), each(1, 2, 3), cap: 5000)
  expect lottery.chances.values() == [5000, 5000, 5000, 1250, 1250, 1250, 1250]
}

// The caps are whole percents: the least that can be met, and one a third of the way up from there.
fn expect_fairest_within_caps(pool: Pool, seed: Int) {
  panels = every_panel(pool)
  if panels.is_empty() { return }
  least = (100.0 * least_cap(panels) - 1e-6).ceil().to_int_clamped(1, 100)
  for percent in [least, least + (100 - least) / 3] {
    if percent == 100 { continue }
    lottery = build_lottery(pool, seed, cap: 100 * percent)
    fairest = fairest_shares(panels, F64(percent) / 100.0).map(share => share * 10_000.0)
    chances = lottery.chances.values().sorted().last_items(fairest.size)
    expect lottery.ceiling == (fairest[0] + 1e-6).floor().to_int_clamped()
    expect chances.all(chance => chance <= 100 * percent)
    for rank, chance in chances { expect F64(chance) >= fairest[rank] - 3.0 }
  }
}

test "within a cap, every chance is within three numbers of the fairest, and the ceiling exact" {
  set_time_limit(120s)
  for seed in 0..300 { expect_fairest_within_caps(small_pool(seed), seed) }
  for seed in 100..130 { expect_fairest_within_caps(crowded_pool(seed), seed) }
}

test "with many seats and quotas too, every chance is within three of the fairest, capped or not" {
  set_time_limit(120s)
  seed = each(400..450)
  expect_fairest_chances(tangled_pool(seed), seed)
  expect_fairest_within_caps(tangled_pool(seed), seed)
}

test "too few numbers are named as the reason before the cap is" {
  seed = each(0..10)
  few = build_lottery(hamlet(), seed, numbers: 4, cap: 2)
  expect few.chances.values()[..3] == [2, 2, 2]
    and few.chances.values()[3..].sorted() == [0, 0, 1, 1]
  expect few.left_out.values() == [Reason.too_few_numbers; 2]

  enough = build_lottery(hamlet(), seed, numbers: 5, cap: 3)
  expect enough.left_out.values() == [Reason.no_room_in_cap]
  expect enough.chances.values()[3..].has(0)
}

test "someone whom the cap squeezes out is named before the draw, and may still be a replacement" {
  lottery = build_lottery(trio_pool(), each(1, 2, 3), cap: 5000)
  audit(lottery)
  expect lottery.chances.values() == [5000].repeat(6) + [0] and lottery.ceiling == 0
  expect lottery.left_out == Map.of_pairs([("Gus", Reason.no_room_in_cap)])
  expect lottery.draw(0) fails :not_announced("Gus")

  refill = replace_dropouts(lottery.pool, ["Ann", "Bea", "Cat"], ["Cat", "Di", "Ed", "Fred"], 1)
  expect refill.replacements == ["Gus"]
}

test "a higher cap makes room for them" {
  lottery = build_lottery(trio_pool(), each(1, 2, 3), cap: 6000)
  expect_chances(lottery, [6000, 6000, 4000, 4000, 4000, 4000, 2000])
  expect lottery.ceiling == 2000 and lottery.left_out.is_empty()
}

test "in a lopsided town with a cap, the lowest chance comes within 2% of the ceiling" {
  set_time_limit(120s)
  lottery = build_lottery(town(150, 20, [2, 3, 4, 3], each(0, 1), 1), 1, 2000, 30_000, cap: 560)
  audit(lottery)
  expect lottery.left_out.is_empty() and lottery.chances.values().has(560)
  expect lottery.ceiling >= lowest_chance(lottery) >= lottery.ceiling * 98 / 100
}

test "a cap that can't be met fails with the least that could be" {
  seed = each(0..10)
  expect build_lottery(hamlet(), seed, cap: each(4999, 1)) fails :cap_too_low(5000)
  expect build_lottery(hamlet(), seed, numbers: 9, cap: 4) fails :cap_too_low(5)
  expect build_lottery(hamlet(), seed, 1_000_000_000, cap: 499_999_999) fails :cap_too_low(
    500_000_000
  )
  expect build_lottery(hamlet("mill"), seed, cap: 9999) fails :cap_too_low(10_000)
}

// D is on every panel, although fractions of people would need only half of them.
fn pool_of_6() -> Pool {
  people = [
    resident("A", "old", "town"),
    resident("B", "old", "farm"),
    resident("C", "young", "farm", "mill"),
    resident("D", "young", "town"),
    resident("E", "old", "town", "mill"),
    resident("F", "young", "farm"),
  ]

  Pool(people, halves(4)[..2] + [quota("area", "town", 2, 3), quota("area", "farm", 0, 4)], 4)
}

test "a cap that's one number in millions too low isn't blamed on the budget" {
  seed = each(1..=10)
  expect build_lottery(pool_of_6(), seed, 10_000_000, cap: 9_999_999) fails :cap_too_low(10_000_000)
  billion = 1_000_000_000
  for cap in [billion - 1, billion - 2, billion - 100] {
    expect build_lottery(pool_of_6(), seed, billion, cap: cap) fails :cap_too_low(billion)
  }
}

test "a cap of all the numbers lets someone have them all" {
  numbers = each(10_000_000, 1_000_000_000)
  expect build_lottery(pool_of_6(), 1, numbers, cap: numbers).chances["D"] == numbers
}

test "the errors about a cap give their figures" {
  expect "{BuildError.bad_cap(0, 9)}" == "a cap has to be from 1 to 9, and can't be 0"
  expect "{BuildError.cap_too_low(5)}"
    == "the cap can't be met, as every lottery gives someone at least 5 numbers"
}

test "the figure is that of whole people, where fractions of them could keep to less" {
  expect build_lottery(pairs_pool(), each(0..5), cap: each(1, 2499)) fails :cap_too_low(2500)
  expect build_lottery(pairs_pool(), 1, cap: 2500).chances.values()[..4] == [2500; 4]
}

// Whole numbers can call for a cap that's a little above the rival's, which may split one.
fn expect_least_cap(pool: Pool, seed: Int) {
  panels = every_panel(pool)
  if panels.is_empty() { return }
  least = (10_000.0 * least_cap(panels) - 1e-6).ceil().to_int_clamped(1, 10_000)
  for cap in [1, least - 1] {
    expect build_lottery(pool, seed, cap: cap) fails :cap_too_low(least)
  }

  cap = min(least + 1, 10_000)
  expect build_lottery(pool, seed, budget: 30_000, cap: cap).cap == cap
}

test "in a small pool, the figure is the least cap there could be, and one more is met" {
  set_time_limit(120s)
  for seed in 0..300 { expect_least_cap(small_pool(seed), seed) }
  for seed in 100..130 { expect_least_cap(crowded_pool(seed), seed) }
}

test "however many the numbers, a cap that's just too low in a small pool gets the exact figure" {
  set_time_limit(120s)
  for seed in 0..250 {
    pool = if seed < 200 { small_pool(seed) } else { crowded_pool(seed) }
    panels = every_panel(pool)
    if panels.is_empty() { continue }
    share = least_cap(panels)
    var rng = random.new(seed)
    for numbers in [10_000_000, rng.between(100_000, 1_000_000_000), 1_000_000_000] {
      least = (F64(numbers) * share - 1e-4).ceil().to_int() else panic("a share is at most 1")
      expect build_lottery(pool, seed, numbers, cap: least - 1) fails :cap_too_low(least)
    }
  }
}

test "the cap is named as the reason even where fractions of people would leave room" {
  (seed, cap) = each((9921, 5000), (10049, 7500), (13066, 5000), (14216, 5000))
  lottery = build_lottery(small_pool(seed), seed, cap: cap)
  expect lottery.ceiling == 0 and lottery.left_out.values().has(:no_room_in_cap)
  expect lottery.left_out.all((_, reason) => reason is :no_room_in_cap | :fits_no_panel)
}

test "the cap isn't named where only whole panels show that the numbers are too few anyway" {
  lottery = build_lottery(pairs_pool(), 1, numbers: 11, cap: 3)
  expect lottery.left_out.values() == [Reason.too_few_numbers]
}

// Whether some lottery keeps to the cap, and gives the floor to everyone who's on a panel. It tries
// every way to give out the numbers that are left among these panels.
fn can_reach(
  panels: [List<Size>],
  left: Int,
  floor: Int,
  cap: Int,
  chances: Map<Size, Int>,
) -> Bool {
  if chances.any((_, chance) => chance > cap or chance + left < floor) { return false }
  if left == 0 { return true }
  for at, members in panels {
    var after = copy chances
    for person in members { after.increment(person) }
    if can_reach(panels[at..], left - 1, floor, cap, after) { return true }
  }

  false
}

fn expect_only_true_verdicts(pool: Pool, seed: Int, numbers: Numbers, cap: Int, budget: Size) {
  panels = every_panel(pool)
  nothing = Map.of(panels.flat_map(panel => panel), person => (person, 0))
  lottery = build_lottery(pool, seed, numbers, budget, cap) catch e {
    match e {
      :cap_too_low(least) =>
        expect least > cap and not can_reach(panels, numbers, 0, least - 1, nothing)
      :impossible(_) => expect panels.is_empty()
      else => expect e == :search_ran_out and budget < default_budget
    }

    return
  }

  audit(lottery)
  expect lottery.cap == cap and not can_reach(panels, numbers, lottery.ceiling + 1, cap, nothing)
  reasons = lottery.left_out.values()
  if reasons.has(:no_room_in_cap) { expect not can_reach(panels, numbers, 1, cap, nothing) }
  if reasons.has(:too_few_numbers) { expect not can_reach(panels, numbers, 1, numbers, nothing) }
}

test "with any cap and budget, trying every lottery bears out what's published" {
  set_time_limit(120s)
  for seed in 0..150 {
    pool = small_pool(seed)
    if every_panel(pool).size > 15 { continue }
    for numbers in 2..6 {
      for cap in 1..numbers {
        for budget in [5, 20, 80, default_budget] {
          expect_only_true_verdicts(pool, seed, numbers, cap, budget)
        }
      }
    }
  }
}

// Every panel has two of A to D, and one with I, J or K has three. So a cap of half the numbers
// would leave those three nothing.
fn pool_of_11() -> Pool {
  groups = [
    ("ABCD", "young", "town"),
    ("EF", "young", "farm"),
    ("GH", "old", "town"),
    ("IJK", "old", "farm"),
  ]
  var people = List<Volunteer>()
  for (ids, age, area) in groups {
    for id in ids.chars {
      people.push(resident("{id}", age, area, if id is 'D' | 'K' { "mill" } else { none }))
    }
  }

  quotas = [
    quota("age", "young", 3, 3),
    quota("age", "old", 1, 1),
    quota("area", "town", 3, 3),
    quota("area", "farm", 1, 1),
  ]

  Pool(people, quotas, 4)
}

test "nobody is left out where the cap has just enough room for everyone" {
  set_time_limit(120s)
  lottery = build_lottery(pool_of_11(), each(1..=100), cap: 5001)
  expect lottery.left_out.is_empty() and lowest_chance(lottery) == 1
  expect lottery.chances.all((_, chance) => chance <= 5001)
}

test "where all the chances can be equal, they are" {
  set_time_limit(120s)
  young = ["A", "B"].map(id => resident(id, "young", "town"))
  people = young + ["C", "D", "E"].map(id => resident(id, "old", "town"))
  pool = Pool(people, [quota("age", "young", 1, 2), quota("age", "old", 1, 2)], 3)
  numbers = each(5, 10, 100, 10_000)
  for seed in 1..=100 {
    expect build_lottery(pool, seed, numbers).chances.values() == [numbers * 3 / 5; 5]
  }
}

// Unlike `lowest_chance`, this is 0 if someone who's on one of these panels is left out.
fn lowest_on(panels: [List<Size>], lottery: Lottery) -> Int {
  chances = lottery.chances.values()
  panels.flat_map(panel => panel).map(person => chances[person]).min() else panic("there's a panel")
}

test "with few numbers, trying every lottery within the cap finds no higher lowest chance" {
  set_time_limit(120s)
  for seed in 0..400 {
    pool = small_pool(seed)
    panels = every_panel(pool)
    if not (1 <= panels.size <= 15) { continue }
    nothing = Map.of(panels.flat_map(panel => panel), person => (person, 0))
    for numbers in 2..=6 {
      for cap in 1..=numbers {
        lottery = build_lottery(pool, seed, numbers, cap: cap) catch :cap_too_low(_) { continue }
        expect not can_reach(panels, numbers, lowest_on(panels, lottery) + 1, cap, nothing)
      }
    }
  }
}

// No lottery could do better than that. In some pools none does as well, but not in these.
test "with many numbers, the lowest chance is the rival's rounded down, capped or not" {
  set_time_limit(120s)
  for seed in 0..300 {
    pool = if seed < 240 { small_pool(seed) } else { crowded_pool(seed) }
    panels = every_panel(pool)
    if panels.is_empty() { continue }
    least = (100.0 * least_cap(panels) - 1e-6).ceil().to_int_clamped(1, 100)
    for percent in [least, 100] {
      share = fairest_shares(panels, F64(percent) / 100.0)[0]
      for numbers in [100, 10_000] {
        lottery = build_lottery(pool, seed, numbers, cap: numbers / 100 * percent)
        expect F64(lowest_on(panels, lottery)) == (share * F64(numbers) + 1e-6).floor()
      }
    }
  }
}

// The panels are ACE, ADF, BCF and BDE. Equal chances take a quarter of the numbers for each.
fn quarters_pool() -> Pool {
  var volunteers = ["A", "B", "C", "D", "E", "F"].map(id => Volunteer { id, traits: Map() })
  var quotas = List<Quota>()
  for club in ["AB", "CD", "EF", "BDF", "BCE", "ADE", "ACF"] {
    for edit person in volunteers { person.traits[club] = "{club.contains(person.id)}" }
    quotas += [quota(club, "true", 0, club.size - 1), quota(club, "false", 0, 3)]
  }

  Pool(volunteers, quotas, 3)
}

test "where whole numbers can't reach the ceiling, the search ends with the best that they allow" {
  numbers = each(2, 10, 10_002)
  lottery = build_lottery(quarters_pool(), each(1..=3), numbers, budget: 1 << 56)
  expect lottery.ceiling == numbers / 2 and lottery.chances.values().min() == numbers / 2 - 1
}

// README.md gives this as a limit. The evidence has no argument about whole numbers.
test "a cap that only split numbers could meet is left undecided" {
  expect build_lottery(quarters_pool(), 1, 10, cap: 4) fails :cap_too_low(5)
  expect build_lottery(quarters_pool(), 1, 10, cap: 5) fails :search_ran_out
  expect build_lottery(quarters_pool(), 1, 10, cap: 6).chances.values().min() == 4
}

test "under a cap, the order of signing up changes nothing" (seed: u32, cap: u8, budget: u8) {
  pool = crowded_pool(seed)
  var rng = random.new(seed), volunteers = pool.volunteers.values()
  rng.shuffle(edit volunteers)
  reordered = Pool(volunteers, pool.quotas, pool.panel_size)
  expect outcomes(reordered, seed, 300, 20 * Int(budget), 299 - Int(cap))
    == outcomes(pool, seed, 300, 20 * Int(budget), 299 - Int(cap))
}
