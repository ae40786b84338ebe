// How even the chances are, with a cap or without.
import sortition { Lottery, Pool, Quota, Volunteer, build_lottery }
import ../src/fairest { can_reach, fairest_shares, least_cap }
import ../src/samples {
  crowded_pool, every_panel, pairs_pool, pool_of_5, quarters_pool, quota, small_pool, tangled_pool,
  town, village, volunteers_in,
}
import ./audit { audit, lowest_chance }

// The lowest chance, in a small pool.

test "the village's chances are as even as its quotas allow" {
  lottery = build_lottery(village(), each(1, 2, 3))
  expect lottery.chances.values() == [5000, 2500, 5000, 2500, 2500, 2500]
  expect lottery.ceiling == 2500
}

test "where all the chances can be equal, they are" {
  set_time_limit(120s)
  numbers = each(5, 10, 100, 10_000)
  for seed in 1..=100 {
    expect build_lottery(pool_of_5(), seed, numbers).chances.values() == [numbers * 3 / 5; 5]
  }
}

// A plain rival, which sees every panel. It gives each number in turn to the panel whose members
// have had fewest, by multiplicative weights.
fn rival_lowest_chance(panels: [List<Size>], numbers: Int) -> Int {
  var chances = Map.of(panels.flat_map(panel => panel), person => (person, 0))
  for _ in 0..numbers {
    neediest = panels.max_by(panel => panel.sum(person => 0.7.pow(F64(chances[person]))))
    for person in neediest else panic("there's a panel") { chances.increment(person) }
  }

  chances.values().min() else panic("a panel has members")
}

test "the lowest chance is as high as that of a rival that sees every panel" {
  set_time_limit(120s)
  for seed in 0..200 {
    pool = small_pool(seed)
    panels = every_panel(pool)
    if panels.is_empty() { continue }
    lottery = build_lottery(pool, seed, numbers: 300)
    rival = rival_lowest_chance(panels, 300)
    expect lowest_chance(lottery) >= rival and lottery.ceiling >= rival
  }
}

// Unlike `lowest_chance`, this is 0 if someone who's on one of these panels is left out.
fn lowest_on(panels: [List<Size>], lottery: Lottery) -> Int {
  chances = lottery.chances.values()
  panels.flat_map(panel => panel).map(person => chances[person]).min() else panic("there's a panel")
}

test "with few numbers, trying every lottery within the cap finds no higher lowest chance" {
  set_time_limit(120s)
  for seed in 0..400 {
    pool = small_pool(seed)
    panels = every_panel(pool)
    if not (1 <= panels.size <= 15) { continue }
    nothing = Map.of(panels.flat_map(panel => panel), person => (person, 0))
    for numbers in 2..=6 {
      for cap in 1..=numbers {
        lottery = build_lottery(pool, seed, numbers, cap: cap) catch :cap_too_low(_) { continue }
        expect not can_reach(panels, numbers, lowest_on(panels, lottery) + 1, cap, nothing)
      }
    }
  }
}

// No lottery could do better than that. In some pools none does as well, but not in these.
test "with many numbers, the lowest chance is the rival's rounded down, capped or not" {
  set_time_limit(120s)
  for seed in 0..300 {
    pool = if seed < 240 { small_pool(seed) } else { crowded_pool(seed) }
    panels = every_panel(pool)
    if panels.is_empty() { continue }
    least = (100.0 * least_cap(panels) - 1e-6).ceil().to_int_clamped(1, 100)
    for percent in [least, 100] {
      share = fairest_shares(panels, F64(percent) / 100.0)[0]
      for numbers in [100, 10_000] {
        lottery = build_lottery(pool, seed, numbers, cap: numbers / 100 * percent)
        expect F64(lowest_on(panels, lottery)) == (share * F64(numbers) + 1e-6).floor()
      }
    }
  }
}

test "the lowest chance is raised where whole people can't reach the ideal" {
  lottery = build_lottery(pairs_pool(), 1, numbers: 600)
  expect lottery.chances.values() == [150].repeat(4) + [50].repeat(12)
  expect lottery.ceiling > 60
}

test "where whole numbers can't reach the ceiling, the search ends with the best that they allow" {
  numbers = each(2, 10, 10_002)
  lottery = build_lottery(quarters_pool(), each(1..=3), numbers, budget: 1 << 56)
  expect lottery.ceiling == numbers / 2 and lottery.chances.values().min() == numbers / 2 - 1
}

// Fractions of the volunteer who fits no panel would let the others' chances reach 240.
test "the ceiling doesn't count on anyone who fits no panel" {
  lottery = build_lottery(small_pool(358), 1, numbers: 600)
  expect lottery.left_out.size == 1 and lowest_chance(lottery) == 200 and lottery.ceiling == 200
}

// Every chance, in a small pool.

// The rival may split a number. Whole ones can cost a chance a few, as each that's rounded up for
// someone worse off comes out of it.
fn expect_fairest_chances(pool: Pool, seed: Int) {
  panels = every_panel(pool)
  if panels.is_empty() { return }
  lottery = build_lottery(pool, seed)
  chances = lottery.chances.values().filter(chance => chance > 0).sorted()
  fairest = fairest_shares(panels).map(share => share * F64(lottery.numbers))
  expect chances.size == fairest.size and F64(lottery.ceiling + 1) > fairest[0]
  for rank, chance in chances { expect F64(chance) >= fairest[rank] - 3.0 }
}

test "every chance, and not just the lowest, is within three numbers of the fairest" {
  set_time_limit(120s)
  for seed in 0..300 { expect_fairest_chances(small_pool(seed), seed) }
  for seed in 100..130 { expect_fairest_chances(crowded_pool(seed), seed) }
}

// The caps are whole percents: the least that can be met, and one a third of the way up from there.
fn expect_fairest_within_caps(pool: Pool, seed: Int) {
  panels = every_panel(pool)
  if panels.is_empty() { return }
  least = (100.0 * least_cap(panels) - 1e-6).ceil().to_int_clamped(1, 100)
  for percent in [least, least + (100 - least) / 3] {
    if percent == 100 { continue }
    lottery = build_lottery(pool, seed, cap: 100 * percent)
    fairest = fairest_shares(panels, F64(percent) / 100.0).map(share => share * 10_000.0)
    chances = lottery.chances.values().sorted().last_items(fairest.size)
    expect lottery.ceiling == (fairest[0] + 1e-6).floor().to_int_clamped()
    expect chances.all(chance => chance <= 100 * percent)
    for rank, chance in chances { expect F64(chance) >= fairest[rank] - 3.0 }
  }
}

test "within a cap, every chance is within three numbers of the fairest, and the ceiling exact" {
  set_time_limit(120s)
  for seed in 0..300 { expect_fairest_within_caps(small_pool(seed), seed) }
  for seed in 100..130 { expect_fairest_within_caps(crowded_pool(seed), seed) }
}

test "with many seats and quotas too, every chance is within three of the fairest, capped or not" {
  set_time_limit(120s)
  seed = each(400..450)
  expect_fairest_chances(tangled_pool(seed), seed)
  expect_fairest_within_caps(tangled_pool(seed), seed)
}

test "with a billion numbers, the higher chances are as fair" {
  set_time_limit(120s)
  (pool_seed, seed) = each((4616, 715668), (850, 850), (1066, 1066))
  pool = crowded_pool(pool_seed)
  chances =
    build_lottery(pool, seed, 1_000_000_000).chances.values().filter(chance => chance > 0).sorted()
  for rank, share in fairest_shares(every_panel(pool)) {
    expect F64(chances[rank]) >= share * 1e9 - 3.0
  }
}

test "chances that are tied rise together" { expect_fairest_chances(crowded_pool(4616), 4616) }

// p2 and p9 can share 7777 numbers evenly, at no cost to the other ten. Moves between two panels at
// a time often stop well short of that.
fn knotted_pool() -> Pool {
  volunteers = volunteers_in("""
    id   c0  c1  c2  household
    p0   0   1   1   h3
    p1   1   1   1   -
    p2   0   0   2   -
    p3   0   1   2   h3
    p4   1   0   2   h3
    p5   1   1   2   -
    p6   1   1   2   h0
    p7   1   1   2   h2
    p8   0   1   2   h0
    p9   1   0   2   h1
    p10  1   1   2   h0
    p11  1   1   2   h1
    """)

  quotas = [
    quota("c0", "0", 1, 2),
    quota("c0", "1", 1, 2),
    quota("c1", "0", 1, 1),
    quota("c1", "1", 1, 3),
    quota("c2", "0", 0, 1),
    quota("c2", "1", 0, 1),
    quota("c2", "2", 2, 3),
  ]

  Pool(volunteers, quotas, 3)
}

test "a chance is raised even where that takes several moves at once" {
  set_time_limit(120s)
  expect_fairest_chances(knotted_pool(), each(715668, each(0..40)))
}

test "a chance is raised even where the panel that it needs is hard to come by" {
  expect_fairest_chances(crowded_pool(2146), each(121, 317, 382))
}

test "the pools that are hard to trade are settled as fairly" {
  set_time_limit(120s)
  seed = each(6158, 1987, 12790, 13222)
  expect_fairest_chances(crowded_pool(seed), seed)
}

// A minimum and a maximum for each of a category's values, from 0 up.
fn numbered_quotas(category: Str, ranges: [(Int, Int)]) -> List<Quota> {
  List.filled_by(ranges.size, value => quota(category, "{value}", ranges[value].0, ranges[value].1))
}

fn pool_of_22() -> Pool {
  volunteers = volunteers_in("""
    id  a  b  c  d  e  f
    B   3  3  0  0  3  0
    C   3  0  1  1  1  1
    D   2  1  0  1  3  0
    E   1  2  0  0  2  0
    F   2  1  0  0  2  0
    G   0  0  0  1  1  1
    H   1  1  0  0  1  1
    J   0  2  1  0  3  1
    K   1  3  0  0  3  1
    L   1  2  0  0  0  0
    M   0  0  0  0  1  1
    N   0  0  0  1  0  1
    O   3  0  1  1  2  0
    P   0  3  1  0  1  0
    Q   2  3  0  0  1  1
    R   1  3  1  1  3  1
    S   2  0  0  0  0  1
    T   2  0  1  1  3  0
    U   2  2  0  1  0  1
    V   2  3  0  1  1  1
    W   3  3  1  1  0  0
    X   0  2  0  1  0  0
    """)

  var quotas = numbered_quotas("a", [(4, 6), (0, 2), (3, 5), (2, 3)])
  quotas += numbered_quotas("b", [(4, 5), (1, 3), (3, 4), (2, 4)])
  quotas += numbered_quotas("c", [(7, 8), (5, 6)])
  quotas += numbered_quotas("d", [(3, 5), (8, 10)])
  quotas += numbered_quotas("e", [(4, 5), (3, 5), (1, 3), (1, 3)])
  quotas += numbered_quotas("f", [(4, 6), (7, 9)])
  Pool(volunteers, quotas, 13)
}

test "in a pool of 22 with 18 quotas, every seed gives the fairest chances" {
  set_time_limit(120s)
  fairest = [
    ("BDEFHKLMQS", 3846),
    ("R", 4615),
    ("T", 6154),
    ("OW", 6923),
    ("JPV", 7692),
    ("GN", 8077),
    ("UX", 8846),
    ("C", 10_000),
  ]

  lottery = build_lottery(pool_of_22(), each(1..=100))
  for (ids, chance) in fairest {
    for id in ids.chars { expect (lottery.chances["{id}"] - chance).abs() <= 3 }
  }
}

// Pools of 25 or more.

// The same panels in a pool of 25, which is too large to settle. A quota bars those who are added.
fn padded(pool: Pool) -> Pool {
  var people = pool.volunteers.values()
  for edit person in people { person.traits["added"] = "no" }
  while people.size < 25 {
    var added = Volunteer { id: "added{people.size}", traits: people[0].traits }
    added.traits["added"] = "yes"
    people.push(added)
  }

  bar = [quota("added", "no", 0, pool.panel_size), quota("added", "yes", 0, 0)]
  Pool(people, pool.quotas + bar, pool.panel_size)
}

test "trades still even those chances out in a pool that's too large to settle" {
  set_time_limit(120s)
  for seed in 0..20 { expect_fairest_chances(padded(knotted_pool()), seed) }
  for seed in [4616, 2146] { expect_fairest_chances(padded(crowded_pool(seed)), seed) }
}

// In the first pool, a chance ends 21 short unless the numbers that rounding leaves are weighed
// again.
test "a trade isn't lost where its weights are seldom whole" {
  set_time_limit(120s)
  seed = each(2725, 6158)
  expect_fairest_chances(padded(crowded_pool(seed)), seed)
}

// In the first two pools, a chance ends 16 and 299 short if the trades are thrown away.
test "finished trades are kept, even where a middling chance ends a few numbers lower" {
  set_time_limit(120s)
  seed = each(1987, 12790, 13222)
  expect_fairest_chances(padded(crowded_pool(seed)), seed)
}

test "a larger budget doesn't undo the fair chances that a small one reaches" {
  set_time_limit(120s)
  pool = town(50, 12, [5, 3], 0, 98)
  seed = each(0, 3, 7)
  hurried = build_lottery(pool, seed, budget: 10_000).chances.values().sorted()
  for rank, chance in build_lottery(pool, seed).chances.values().sorted() {
    expect chance >= hurried[rank] - 50
  }
}

test "volunteers with the same traits have the same chance, even on a small budget" {
  audit(build_lottery(town(200, 10, [2, 3], 0, 1), 1, 1000, budget: each(30, 500)))
}

test "in a lopsided town, the lowest chance comes within 2% of the ceiling" {
  set_time_limit(120s)
  lottery = build_lottery(town(150, 20, [2, 3, 4, 3], each(0, 1), 1), 1, 2000, budget: 30_000)
  audit(lottery)
  expect lottery.left_out.is_empty()
  expect lottery.ceiling >= lowest_chance(lottery) >= lottery.ceiling * 98 / 100
}

test "in a lopsided town with a cap, the lowest chance comes within 2% of the ceiling" {
  set_time_limit(120s)
  lottery = build_lottery(town(150, 20, [2, 3, 4, 3], each(0, 1), 1), 1, 2000, 30_000, cap: 560)
  audit(lottery)
  expect lottery.left_out.is_empty() and lottery.chances.values().has(560)
  expect lottery.ceiling >= lowest_chance(lottery) >= lottery.ceiling * 98 / 100
}

test "with 33 exact quotas, the lowest chance still comes within 10% of the ceiling" {
  set_time_limit(120s)
  lottery = build_lottery(town(300, 50, [2, 4, 3, 5, 3, 2, 6, 8], 0, 3), 1, budget: 150_000)
  expect lottery.left_out.is_empty() and lowest_chance(lottery) >= lottery.ceiling * 90 / 100
}
