import random { Rng }
import ./samples { quota, resident, village, village_quotas, villagers }

test "a panel has the exact size, meets each quota and has one person from a household" {
  pool = village()
  expect pool.allows(["ann", "di"]) and pool.allows(["bob", "cy"])
  expect not pool.allows(["ann"]) and not pool.allows(["ann", "di", "ed"])
  expect not pool.allows(["ed", "flo"])   // Nobody is young.
  expect not pool.allows(["cy", "di"])    // Both are from farms.
  expect not pool.allows(["ann", "bob"])  // They live together.
}

test "a panel has only volunteers, and none of them twice" {
  pool = Pool(villagers(), [], 2)
  expect pool.allows(["ed", "flo"])
  expect not pool.allows(["ed", "ed"]) and not pool.allows(["ed", "zed"])
}

test "ids that differ only in case are different" {
  people = [resident("al", "old", "town", "Mill"), resident("Al", "old", "town", "Farm")]
  expect Pool(people, [], 2).allows(["al", "Al"])
}

test "a size or a quota that makes no sense is refused" {
  expect Pool(villagers(), [], 0) fails :size_not_positive(0)
  expect Pool([], [quota("age", "old", 2, 1)], 2) fails :bad_range(_)
  expect Pool([], [quota("age", "old", -1, 1)], 2) fails :bad_range(_)
  expect Pool([], village_quotas() + [quota("age", "old", 0, 2)], 2) fails :repeated_quota(_)
}

test "a slip in a volunteer's details is refused" {
  quotas = village_quotas()
  expect Pool(villagers() + villagers(), quotas, 2) fails :repeated_volunteer("ann")
  expect Pool([resident("al", "old", "town", " ")], quotas, 2) fails :blank_household("al")
  expect Pool([resident("al", "Old", "town")], quotas, 2) fails :value_without_quota(
    "al",
    "age",
    "Old",
  )
  expect Pool([Volunteer { id: "al", traits: Map() }], quotas, 2) fails :missing_trait("al", "age")
}

test "a pool says which quotas a panel misses" {
  expect village().missed_quotas(["ann", "di"]) == []
  expect village().missed_quotas(["ed", "flo"]) == village_quotas()[..2]
}

// Ann, Bob, Cy and Di give these households, and a panel has one young member and one old.
fn pool_living_at(homes: [Text?]) -> Pool {
  people = [("Ann", "young"), ("Bob", "old"), ("Cy", "young"), ("Di", "old")]
  volunteers = List.filled_by(4, at => {
    resident(people[at].0, people[at].1, "town", homes.get(at) else none)
  })

  Pool(volunteers, village_quotas()[..2], 2)
}

fn refusal(homes: [Text?]) -> InputError {
  _ = pool_living_at(homes) catch e { return e }
  panic("the pool is accepted")
}

test "one household that's typed in two ways is refused" {
  (anns, bobs) = each(
    ("2 Mill Lane", "2 Mill Lane "),
    ("2 Mill Lane", "2 mill  lane"),
    ("2 Mill Lane", "2\u{a0}Mill Lane"),
    ("4 Rue Émile", "4 RUE ÉMILE"),
    ("4 Rue Émile", "4 rue émile"),
  )

  expect refusal([anns, bobs]) == :household_typed_two_ways("Ann", anns, "Bob", bobs)
}

test "the refusal names the first volunteer to clash, and the earliest that they clash with" {
  expect refusal(["2 Mill Lane", "2 Mill Lane", "2 MILL LANE", "2 mill lane"])
    == :household_typed_two_ways("Ann", "2 Mill Lane", "Cy", "2 MILL LANE")
  expect refusal([none, "Mill", none, "mill"])
    == :household_typed_two_ways("Bob", "Mill", "Di", "mill")
}

test "the refusal's message shows a stray space" {
  expect "{refusal(["2 Mill Lane", "2 Mill Lane "])}"
    == `Ann's household "2 Mill Lane" and Bob's "2 Mill Lane " `
      + "differ only in capitals or white space"
}

test "any other slip is reported before two spellings are" {
  expect refusal(["Mill", "mill", " ", "\t"]) == :blank_household("Cy")
}

test "punctuation and where the words break tell households apart" {
  pool = pool_living_at(["Flat 1 12 Mill Lane", "Flat 11 2 Mill Lane", "9 High St", "9 High St."])
  expect pool.allows(["Ann", "Bob"]) and pool.allows(["Cy", "Di"])
}

// No two of these are one household, though some are close. Each is in small letters and capitals,
// with a | wherever the typist may change from one to the other.
const addresses: List<(Text, Text)> = [
  ("1 12 |m|ill| |l|ane", "1 12 |M|ILL| |L|ANE"),
  ("11 2 |m|ill| |l|ane", "11 2 |M|ILL| |L|ANE"),
  ("1 12 |m|ill|l|ane", "1 12 |M|ILL|L|ANE"),
  ("1 12 |m|ill| |l|ane.", "1 12 |M|ILL| |L|ANE."),
  ("4 |rue |é|mile", "4 |RUE |É|MILE"),
  ("4 |rue |e|mile", "4 |RUE |E|MILE"),
  ("|у|лица |м|ира 7", "|У|ЛИЦА |М|ИРА 7"),
  ("|ο|δο|ς 3", "|Ο|ΔΟ|Σ 3"),
  ("|g|ro|ß|e |s|tra|ß|e 5|a", "|G|RO|SS|E |S|TRA|ẞ|E 5|A"),
  ("|ı|ş|ı|k |i|ş|i 8", "|I|Ş|I|K |İ|Ş|İ 8"),
  ("|𐐨 6", "|𐐀 6"),
  ("東町 9", "東町 9"),
]

// Unicode's White_Space, with just the ends of the run from U+2000.
const spaces = " \t\n\u{b}\u{c}\r\u{85}\u{a0}\u{1680}\u{2000}\u{200a}\u{2028}\u{2029}\u{202f}"
  + "\u{205f}\u{3000}"

fn white_space(edit rng: Rng) -> Text {
  kinds = spaces.char_list()
  List.filled_by(rng.between(1, 3), _ => "{kinds[rng.below(kinds.size)]}").join("")
}

// The address as someone might type it, who slips this often at each chance to.
fn typed(address: Size, slips: F64, edit rng: Rng) -> Text {
  (small, capitals) = addresses[address]
  var letters = "", text = ""
  for at, piece in small.split('|').list() {
    letters.add(if rng.chance(slips) { capitals.split('|').list()[at] } else { piece })
  }

  if rng.chance(slips) { text.add(white_space(edit rng)) }
  for c in letters.chars {
    text.add(if c == ' ' and rng.chance(slips) { white_space(edit rng) } else { "{c}" })
  }

  if rng.chance(slips) { text.add(white_space(edit rng)) }
  text
}

test "a pool is refused exactly when two volunteers typed one address differently" {
  var refusals = 0
  for seed in 0..2000 {
    var rng = random.new(seed)
    slips = [0.02, 0.1, 0.5][seed % 3]
    homes = List.filled_by(rng.between(2, 8), _ => rng.below(addresses.size))
    spellings = homes.map(address => typed(address, slips, edit rng))
    people = List.filled_by(homes.size, at => resident("p{at}", "old", "town", spellings[at]))

    var pairs = List<(Size, Size)>()
    for later in 0..homes.size {
      for earlier in 0..later {
        if homes[earlier] == homes[later] and spellings[earlier] != spellings[later] {
          pairs.push((earlier, later))
        }
      }
    }

    if pairs.first() is some((earlier, later)) {
      refusals += 1
      (a, b) = (spellings[earlier], spellings[later])
      expect Pool(people, [], 1) fails :household_typed_two_ways("p{earlier}", a, "p{later}", b)
    } else {
      expect Pool(people, [], 1).volunteers.values() == people
    }
  }

  expect 500 < refusals < 1500
}
