import codec
import sha256
import ./pool { Volunteer }
import ./samples {
  every_panel, quota, resident, small_pool, town, village, village_quotas, villagers,
}

fn refill(pool: Pool, members: [Text], withdrawn: [Text], seed: Int = 1) -> Refill {
  fill_seats(pool, members, withdrawn, :exact, seed, 10_000)
}

fn closest(pool: Pool, members: [Text], withdrawn: [Text], seed: Int = 1) -> Refill {
  fill_seats(pool, members, withdrawn, :closest, seed, 10_000)
}

test "a replacement fits the quotas and the households, and hasn't declined" {
  expect refill(village(), ["ann", "di"], ["di", "ed"])
    == Refill { replacements: ["flo"], members: ["ann", "flo"], missed: [] }
  expect refill(village(), ["ann", "di"], [])
    == Refill { replacements: [], members: ["ann", "di"], missed: [] }
}

test "a dropout's housemate may replace them" {
  expect refill(village(), ["ann", "di"], ["ann", "di", "ed", "flo"]).members == ["bob", "cy"]
}

test "with nobody suitable there's no refill, until the quotas are widened" {
  expect refill(village(), ["ann", "di"], ["ann"]) fails :impossible
  wider = Pool(villagers(), village_quotas()[..3] + [quota("area", "farm", 0, 2)], 2)
  expect refill(wider, ["ann", "di"], ["ann"]).replacements == ["cy"]
}

test "there's no refill if two who stayed live together" {
  expect refill(Pool(villagers(), [], 3), ["ann", "bob", "cy"], ["cy"]) fails :impossible
}

test "a slip in the ids, or too small a budget, is reported as such" {
  expect refill(village(), ["ann", "di"], ["dee"]) fails :unknown_volunteer("dee")
  expect refill(village(), ["ann", "dee"], []) fails :unknown_volunteer("dee")
  expect refill(village(), ["ann", "ann"], []) fails :repeated_member("ann")
  expect refill(village(), ["ann", "di", "ed"], []) fails :impossible
  expect fill_seats(village(), ["ann", "di"], ["di"], each(Fit.all), 1, 0) fails :search_ran_out
}

test "everyone who suits one empty seat is as likely to get it" {
  var wins = Map<Text, Int>()
  pool = Pool(villagers(), village_quotas()[2..], 2)
  for seed in 0..1200 {
    wins.increment(refill(pool, ["ed", "flo"], ["flo"], seed).replacements[0])
  }

  expect wins.keys().sorted() == ["ann", "bob", "cy", "di"]
  expect wins.all((_, count) => 255 <= count <= 345)  // That's three standard deviations.
}

test "everyone who comes equally close to suiting one empty seat is as likely to get it" {
  // Both young volunteers have withdrawn, so any of the three who are left misses the same quotas.
  var wins = Map<Text, Int>()
  pool = Pool(villagers(), village_quotas()[..2], 2)
  for seed in 0..900 {
    wins.increment(closest(pool, ["ann", "di"], ["ann", "cy"], seed).replacements[0])
  }

  expect wins.keys().sorted() == ["bob", "ed", "flo"]
  expect wins.all((_, count) => 258 <= count <= 342)  // That's three standard deviations.
}

test "there's a refill exactly when some valid panel would do" (seed: u32, leavers: [Bool; 11]) {
  pool = small_pool(seed)
  ids = pool.volunteers.keys()
  panels = every_panel(pool).map(panel => panel.map(person => ids[person]))
  members = panels.first() else return
  var withdrawn = List<Text>()
  for at, id in ids {
    if leavers[at] { withdrawn.push(id) }
  }

  suitable = panels.filter(panel => {
    not panel.any(id => withdrawn.has(id)) and members.all(id => withdrawn.has(id) or panel.has(id))
  })

  if suitable.is_empty() {
    expect refill(pool, members, withdrawn, seed) fails :impossible
  } else {
    expect suitable
      .map(panel => panel.sorted())
      .has(refill(pool, members, withdrawn, seed).members.sorted())
  }
}

test "on any budget, a refill is sound or says that it ran out" (seed: u32, steps: u8) {
  pool = small_pool(seed)
  ids = pool.volunteers.keys()
  members = (every_panel(pool).first() else return).map(person => ids[person])
  dropouts = members.first_items(2)
  fit = each(Fit.all)
  refilled = fill_seats(pool, members, dropouts, fit, seed, steps) catch e {
    if e is not :search_ran_out {
      expect fill_seats(pool, members, dropouts, fit, seed, 10_000) fails :impossible
    }

    return
  }

  expect refilled.members == members[dropouts.size..] + refilled.replacements
  expect refilled.missed.is_empty() == (seats_missed(pool, refilled.members) == 0)
}

test "the closest refill names the quotas that it misses" {
  missed = [quota("area", "farm", 0, 1)]
  expect closest(village(), ["ann", "di"], ["ann"])
    == Refill { replacements: ["cy"], members: ["di", "cy"], missed }
}

test "a refill lists those who stayed first, in the order that they were given" {
  pool = Pool(villagers(), [], 4)
  expect refill(pool, ["flo", "di", "ed", "cy"], ["di", "bob"]).members
    == ["flo", "ed", "cy", "ann"]
}

test "the closest refill never bends the size or the households" {
  expect closest(village(), ["ann", "di"], ["cy", "di", "ed", "flo"]) fails :impossible
  expect closest(village(), ["ann", "bob"], []) fails :impossible
  expect closest(village(), ["ann", "di", "ed"], []) fails :impossible
}

// A panel has one young member and one old. Cy is the only volunteer who lives away.
fn pool_with_seats_away(most: Int) -> Pool {
  people = [
    resident("Ann", "young", "town"),
    resident("Bob", "old", "town"),
    resident("Cy", "young", "away"),
    resident("Di", "old", "town"),
  ]

  Pool(people, village_quotas()[..3] + [quota("area", "away", 0, most)], 2)
}

test "the closest refill passes over someone whom a quota bars" {
  pool = pool_with_seats_away(0)
  seed = each(0..50)
  expect refill(pool, ["Ann", "Bob"], ["Ann"], seed) fails :impossible
  expect closest(pool, ["Ann", "Bob"], ["Ann"], seed)
    == Refill { replacements: ["Di"], members: ["Bob", "Di"], missed: village_quotas()[..2] }
}

test "there's no closest refill if a quota bars everyone who's left" {
  expect closest(pool_with_seats_away(0), ["Ann", "Bob"], ["Ann", "Di"]) fails :impossible
}

test "a maximum of 1 bars nobody" {
  expect fill_seats(pool_with_seats_away(1), ["Ann", "Bob"], ["Ann"], each(Fit.all), 1, 10_000)
    == Refill { replacements: ["Cy"], members: ["Bob", "Cy"], missed: [] }
}

test "a member who stays keeps their seat, though a quota would bar them" {
  missed = [quota("area", "away", 0, 0)]
  expect closest(pool_with_seats_away(0), ["Cy", "Bob"], ["Bob"])
    == Refill { replacements: ["Di"], members: ["Cy", "Di"], missed }
}

test "a waiver doesn't bring in someone whom a quota bars" {
  pool = pool_with_seats_away(0)
  seed = each(0..50)
  di = Refill { replacements: ["Di"], members: ["Bob", "Di"], missed: village_quotas()[..2] }
  expect fill_seats(pool, ["Ann", "Bob"], ["Ann"], :exact, seed, 10_000, ["area"]) fails :impossible
  expect fill_seats(pool, ["Ann", "Bob"], ["Ann"], :closest, seed, 10_000, ["area"]) == di

  fit = each(Fit.all)
  expect fill_seats(pool, ["Ann", "Bob"], ["Ann"], fit, seed, 10_000, ["age", "area"]) == di
  expect fill_seats(pool, ["Ann", "Bob"], ["Ann", "Di"], fit, seed, 10_000, [
    "age", "area",
  ]) fails :impossible
}

test "a member whom a waived quota would bar doesn't stand in the way of an exact refill" {
  pool = pool_with_seats_away(0)
  expect refill(pool, ["Cy", "Bob"], ["Bob"]) fails :impossible
  expect fill_seats(pool, ["Cy", "Bob"], ["Bob"], :exact, 1, 10_000, ["area"])
    == Refill { replacements: ["Di"], members: ["Cy", "Di"], missed: [quota("area", "away", 0, 0)] }
}

fn seats_missed(pool: Pool, members: [Text], waived: [Text] = []) -> Int {
  counted = pool.quotas.filter(quota => not waived.has(quota.category))
  counted.sum(quota => seats_outside(pool, quota, members))
}

fn seats_outside(pool: Pool, quota: Quota, members: [Text]) -> Int {
  count = members.count(id => pool.volunteers[id].traits[quota.category] == quota.value)
  max(quota.min - count, 0) + max(count - quota.max, 0)
}

fn is_in_a_quota_of_0(pool: Pool, id: Text) -> Bool {
  pool.quotas.any(quota => {
    quota.max == 0 and pool.volunteers[id].traits[quota.category] == quota.value
  })
}

// Every panel that follows the rules apart from the quotas.
fn every_full_panel(pool: Pool) -> List<List<Text>> {
  ids = pool.volunteers.keys()
  without_quotas = Pool(pool.volunteers.values(), [], pool.panel_size)
  every_panel(without_quotas).map(panel => panel.map(person => ids[person]))
}

// Every full panel that keeps those who stay and has nobody who withdrew, with its ids sorted. The
// rivals are those that also bring in nobody whom a quota bars.
data Refills { all: List<List<Text>>, rivals: List<List<Text>> }

fn every_refill(pool: Pool, members: [Text], withdrawn: [Text]) -> Refills {
  stayers = members.filter(id => not withdrawn.has(id))
  all = every_full_panel(pool)
    .filter(panel => stayers.all(id => panel.has(id)) and not withdrawn.any(id => panel.has(id)))
    .map(panel => panel.sorted())
  rivals = all.filter(panel => panel.all(id => stayers.has(id) or not is_in_a_quota_of_0(pool, id)))
  Refills { all, rivals }
}

// Any members, who needn't make a valid panel or a full one, and any who have withdrawn.
fn drawn_request(pool: Pool, edit rng: random.Rng) -> (List<Text>, List<Text>) {
  ids = pool.volunteers.keys()
  var shuffled = copy ids
  rng.shuffle(edit shuffled)
  members = shuffled.first_items(rng.between(0, pool.panel_size))
  (members, ids.filter(_ => rng.chance(0.2)))
}

test "no other refill of a small pool comes closer" {
  for seed in 0..300 {
    pool = small_pool(seed)
    members = every_full_panel(pool).first() else continue
    dropouts = members.first_items(1 + seed % 3)
    match every_refill(pool, members, dropouts).rivals
        .map(panel => seats_missed(pool, panel))
        .min() {
      some(least) => expect seats_missed(pool, closest(pool, members, dropouts).members) == least
      none => expect closest(pool, members, dropouts) fails :impossible
    }
  }
}

test "whoever was on the panel, the closest refill is the closest that brings in nobody barred" {
  var barred_stayers = 0, made_impossible = 0, made_further = 0
  for seed in 0..1000 {
    pool = small_pool(seed)
    var rng = random.new(seed)
    (members, withdrawn) = drawn_request(pool, edit rng)
    if members.any(id => not withdrawn.has(id) and is_in_a_quota_of_0(pool, id)) {
      barred_stayers += 1
    }

    Refills { all, rivals } = every_refill(pool, members, withdrawn)
    if rivals.map(panel => seats_missed(pool, panel)).min() is some(least) {
      if all.any(panel => seats_missed(pool, panel) < least) { made_further += 1 }
      after = closest(pool, members, withdrawn, seed).members
      expect rivals.has(after.sorted()) and seats_missed(pool, after) == least
    } else {
      if not all.is_empty() { made_impossible += 1 }
      expect closest(pool, members, withdrawn, seed) fails :impossible
    }
  }

  expect barred_stayers > 20 and made_impossible > 20 and made_further > 0
}

const shape: List<Int> = [2, 4, 3, 5, 3, 2, 6]

// Each quota is what the first 30 volunteers have, and up to `room` more.
fn pool_of_100(multipliers: [Int], room: Int = 0) -> Pool {
  var volunteers = List.filled_by(100, at => Volunteer { id: "p{at + 1}", traits: Map() })
  var quotas = List<Quota>()
  for category, choices in shape {
    values = List.filled_by(100, at => (at + 1).pow(3) * multipliers[category] % 101 % choices)
    for at, value in values { volunteers[at].traits["c{category}"] = "{value}" }
    for value in 0..choices {
      seats = values[..30].count(own => own == value)
      quotas.push(quota("c{category}", "{value}", seats, seats + room))
    }
  }

  Pool(volunteers, quotas, 30)
}

// The panel is the first 30 volunteers, and the first of those withdraw.
fn closest_miss(pool: Pool, dropouts: Size, seed: Int, steps: Size = 300_000) -> Int {
  ids = pool.volunteers.keys()
  seats_missed(pool, fill_seats(pool, ids[..30], ids[..dropouts], :closest, seed, steps).members)
}

test "the closest refill is found where no one swap leads to it" {
  set_time_limit(120s)
  (multipliers, dropouts) =
    each(([12, 16, 29, 30, 34, 35, 38], 8), ([7, 21, 27, 34, 36, 38, 39], 10))
  pool = pool_of_100(multipliers)
  for seed in 1..=100 { expect closest_miss(pool, dropouts, seed) == 2 }
}

fn drawn_pool_of_100(seed: Int) -> Pool {
  var rng = random.new(seed)
  pool_of_100(shape.map(_ => rng.between(1, 100)), room: Int(seed % 3 == 0))
}

test "a larger budget gives as close a refill or a closer one, until no seed or budget beats it" {
  set_time_limit(120s)
  var gains = 0
  for seed in 0..76 {
    pool = drawn_pool_of_100(seed)
    dropouts = 2 + seed % 19
    misses = [300_000, 5000, 1000, 300].map(steps => closest_miss(pool, dropouts, seed, steps))

    // This only ends because the search can tell that there's none closer.
    expect closest_miss(pool, dropouts, seed + 1, steps: 1 << 56) == misses[0]
    expect misses.is_sorted()
    if misses[0] < misses[1] { gains += 1 }
  }

  expect gains > 0
}

test "a minimum far beyond the panel's size doesn't hide how far the other quotas are missed" {
  for seed in 0..20 {
    pool = drawn_pool_of_100(seed)
    [filling, beyond] = [30, Int.max_value()].map(seats => {
      first = Quota { ..pool.quotas[0], min: seats, max: seats }
      Pool(pool.volunteers.values(), [first] + pool.quotas[1..], 30)
    }) else panic("there are two")

    ids = pool.volunteers.keys()
    members = fill_seats(beyond, ids[..30], ids[..6], :closest, seed, 300_000).members
    expect seats_missed(filling, members) == closest_miss(filling, 6, seed)
  }
}

fn categories_of(pool: Pool) -> List<Text> {
  Set.of(pool.quotas.map(quota => quota.category)).keys()
}

test "with any waiver, each kind of refill is as good as any that brings in nobody barred" {
  set_time_limit(120s)
  var exact_by_waiver = 0, still_missing = 0, impossible_by_bar = 0
  for seed in 0..1500 {
    pool = small_pool(seed)
    var rng = random.new(seed)
    (members, withdrawn) = drawn_request(pool, edit rng)
    waived = categories_of(pool).filter(_ => rng.chance(0.5))
    Refills { all, rivals } = every_refill(pool, members, withdrawn)
    least = rivals.map(panel => seats_missed(pool, panel, waived)).min()

    if least == 0 {
      if rivals.all(panel => seats_missed(pool, panel) > 0) { exact_by_waiver += 1 }
    } else if all.any(panel => seats_missed(pool, panel, waived) == 0) {
      impossible_by_bar += 1
    } else if least is not none and not waived.is_empty() {
      still_missing += 1
    }

    for fit in Fit.all {
      if least is none or (fit == :exact and least != 0) {
        expect fill_seats(pool, members, withdrawn, fit, seed, 10_000, waived) fails :impossible
        continue
      }

      after = fill_seats(pool, members, withdrawn, fit, seed, 10_000, waived)
      expect rivals.has(after.members.sorted())
        and least == seats_missed(pool, after.members, waived)
      expect after.missed
        == pool.quotas.filter(quota => seats_outside(pool, quota, after.members) > 0)
    }
  }

  expect exact_by_waiver > 50 and still_missing > 50 and impossible_by_bar > 20
}

test "a waiver gives the replacements of a pool that never had those quotas" (seed: u32) {
  // None of this town's quotas bars anyone.
  pool = town(60, 12, [2, 3, 4, 3], 0, seed)
  var rng = random.new(seed)
  waived = categories_of(pool).filter(_ => rng.chance(0.5))
  kept = pool.quotas.filter(quota => not waived.has(quota.category))
  without = Pool(pool.volunteers.values(), kept, pool.panel_size)
  members = closest(pool, [], [], seed).members
  dropouts = members.first_items(rng.between(1, 5))
  expect fill_seats(pool, members, dropouts, :closest, seed, 10_000, waived).members
    == closest(without, members, dropouts, seed).members
}

// The refills of small pools, many of which bar someone, and of towns with several seats to fill.
fn sample_refills() -> Text {
  var refills = ""
  for seed in 0..200 {
    pool = if seed < 180 { small_pool(seed) } else { town(120, 20, [2, 3, 4, 3], seed % 2, seed) }
    members = closest(pool, [], [], seed).members catch _ { continue }
    dropouts = members.first_items(1 + seed % 5)
    for fit in Fit.all {
      for steps in [5, 20, 10_000] {
        refills.add("{fill_seats(pool, members, dropouts, fit, seed, steps)}\n" catch e { "{e}\n" })
      }
    }
  }

  refills
}

// A change to the search will change this, as it does the list in test/repeatable.stet.
test "a seed gives the refill that it always has" {
  expect codec.hex(sha256.sha256(sample_refills()))
    == "768f94eec5689192a3fa69abd89ad4078382d868cd40b300370ed9fcd33b7356"
}

// These panels are just the first volunteers, so they owe nothing to the search for close refills.
test "a seed gives the exact refill, and the closest for one seat, that it always has" {
  var refills = ""
  for seed in 0..200 {
    pool = if seed < 150 { small_pool(seed) } else { town(120, 20, [2, 3, 4, 3], seed % 2, seed) }
    apart = pool.volunteers.values().group_by(person => person.household else person.id)
    members = apart.map((_, people) => people[0].id).first_items(pool.panel_size)
    for steps in [5, 20, 10_000] {
      dropouts = members[seed % 4 * members.size / 4..]
      refills.add("{fill_seats(pool, members, dropouts, :exact, seed, steps)}\n" catch e {
        "{e}\n"
      })
    }

    if members.size < pool.panel_size { continue }
    refills.add("{closest(pool, members, members[..1], seed)}\n" catch e { "{e}\n" })
  }

  expect codec.hex(sha256.sha256(refills))
    == "515ab38719fea01d60dc5b5c152556ef64b4d331ba822afd5f27d1d55a58c1fc"
}
