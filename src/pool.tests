import ./samples { quota, resident, village, village_quotas, villagers }

test "a panel has the exact size, meets each quota and has one person from a household" {
  pool = village()
  expect pool.allows(["ann", "di"]) and pool.allows(["bob", "cy"])
  expect not pool.allows(["ann"]) and not pool.allows(["ann", "di", "ed"])
  expect not pool.allows(["ed", "flo"])   // Nobody is young.
  expect not pool.allows(["cy", "di"])    // Both are from farms.
  expect not pool.allows(["ann", "bob"])  // They live together.
}

test "a panel has only volunteers, and none of them twice" {
  pool = Pool(villagers(), [], 2)
  expect pool.allows(["ed", "flo"])
  expect not pool.allows(["ed", "ed"]) and not pool.allows(["ed", "zed"])
}

test "ids and households that differ only in case are different" {
  people = [resident("al", "old", "town", "Mill"), resident("Al", "old", "town", "mill")]
  expect Pool(people, [], 2).allows(["al", "Al"])
}

test "a size or a quota that makes no sense is refused" {
  expect Pool(villagers(), [], 0) fails :size_not_positive(0)
  expect Pool([], [quota("age", "old", 2, 1)], 2) fails :bad_range(_)
  expect Pool([], [quota("age", "old", -1, 1)], 2) fails :bad_range(_)
  expect Pool([], village_quotas() + [quota("age", "old", 0, 2)], 2) fails :repeated_quota(_)
}

test "a slip in a volunteer's details is refused" {
  quotas = village_quotas()
  expect Pool(villagers() + villagers(), quotas, 2) fails :repeated_volunteer("ann")
  expect Pool([resident("al", "old", "town", " ")], quotas, 2) fails :blank_household("al")
  expect Pool([resident("al", "Old", "town")], quotas, 2) fails :value_without_quota(
    "al",
    "age",
    "Old",
  )
  expect Pool([Volunteer { id: "al", traits: Map() }], quotas, 2) fails :missing_trait("al", "age")
}

test "a pool says which quotas a panel misses" {
  expect village().missed_quotas(["ann", "di"]) == []
  expect village().missed_quotas(["ed", "flo"]) == village_quotas()[..2]
}

// Ann, Bob, Cy and Di give these households, and a panel has one young member and one old.
fn pool_living_at(homes: [Text?]) -> Pool {
  people = [("Ann", "young"), ("Bob", "old"), ("Cy", "young"), ("Di", "old")]
  volunteers = List.filled_by(4, at => {
    resident(people[at].0, people[at].1, "town", homes.get(at) else none)
  })

  Pool(volunteers, village_quotas()[..2], 2)
}

test "one household that's typed in two ways is refused" {
  (anns, bobs) = each(
    ("2 Mill Lane", "2 Mill Lane "),
    ("2 Mill Lane", "2 mill  lane"),
    ("2 Mill Lane", "2\u{a0}Mill Lane"),
    ("4 Rue Émile", "4 RUE ÉMILE"),
    ("4 Rue Émile", "4 rue émile"),
  )

  expect pool_living_at([anns, bobs]) fails _
}
