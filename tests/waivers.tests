// Refills for which some categories are waived.
import sortition { Pool, Refill, RefillError, closest_replacements, replace_dropouts }
import ../src/samples { halves, quota, volunteers_in }

// Two seats, with one for each gender, each age and each area. Ann and Bob are on the panel.
fn parish(home: Str = "-") -> Pool {
  volunteers = volunteers_in("""
    id   gender  age    area  household
    Ann  woman   young  farm  -
    Bob  man     old    town  {home}
    Cat  woman   young  town  {home}
    Di   woman   young  town  -
    Ed   man     young  farm  -
    Flo  woman   old    town  -
    Gus  man     old    farm  -
    """)

  Pool(volunteers, [quota("gender", "woman", 1, 1), quota("gender", "man", 1, 1)] + halves(2), 2)
}

// Each outcome is the replacements, and then the quotas that are missed, as in "Ed: woman man".
fn tally(refill_for: fn(Int) -> Refill fails RefillError) -> Map<Text, Int> {
  var counts = Map<Text, Int>()
  for seed in 0..1200 {
    refill = refill_for(seed)
    missed = refill.missed.map(quota => quota.value)
    counts.increment("{refill.replacements.join(" ")}: {missed.join(" ")}")
  }

  counts
}

fn expect_even_lot(counts: Map<Text, Int>, outcomes: [Text]) {
  expect counts.keys().sorted() == outcomes

  // No standard deviation here is above 17.4, and this allows three.
  expect counts.all((_, count) => (count - 1200 / outcomes.size).abs() <= 52)
}

fn replace_ann(pool: Pool, waived: [Text], seed: Int = 1) -> Refill {
  replace_dropouts(pool, ["Ann", "Bob"], ["Ann"], seed, waived: waived)
}

test "a waiver makes room for a replacement, and the quotas that it costs are listed" {
  pool = parish()
  expect replace_ann(pool, []) fails :impossible
  expect replace_ann(pool, ["age"]) fails :impossible
  expect_even_lot(tally(seed => replace_ann(pool, ["gender"], seed)), ["Ed: woman man"])
  expect_even_lot(tally(seed => replace_ann(pool, ["area"], seed)), [
    "Cat: farm town", "Di: farm town",
  ])
}

test "coming near a waived quota is no advantage" {
  pool = parish()
  suitable: List<Text> = ["Cat: farm town", "Di: farm town", "Flo: young old farm town"]
  expect_even_lot(tally(seed => replace_ann(pool, ["area", "age"], seed)), suitable)
  expect_even_lot(
    tally(seed => replace_ann(pool, ["gender", "age", "area"], seed)),
    (suitable + ["Ed: woman man", "Gus: woman man young old"]).sorted(),
  )
}

test "the order of the waived names changes nothing, and nor does giving one twice" {
  pool = parish()
  for seed in 0..200 {
    expect replace_ann(pool, ["age", "area", "age"], seed)
      == replace_ann(pool, ["area", "age"], seed)
  }
}

test "a waiver doesn't bend the households" {
  pool = parish("mill")
  expect_even_lot(tally(seed => replace_ann(pool, ["area"], seed)), ["Di: farm town"])
  expect replace_dropouts(pool, ["Ann", "Bob"], ["Ann", "Di"], 1, waived: [
    "area",
  ]) fails :impossible
}

test "the closest refill counts only the quotas that aren't waived" {
  pool = parish()
  withdrawn: List<Text> = ["Ann", "Cat", "Di"]
  expect_even_lot(tally(seed => closest_replacements(pool, ["Ann", "Bob"], withdrawn, seed)), [
    "Ed: woman man",
  ])
  expect_even_lot(
    tally(seed => closest_replacements(pool, ["Ann", "Bob"], withdrawn, seed, waived: ["area"])),
    ["Ed: woman man", "Flo: young old farm town"],
  )
}

test "a waived quota that's met anyway isn't listed" {
  pool = parish()
  counts =
    tally(seed => replace_dropouts(pool, ["Ann", "Bob"], ["Ann", "Bob"], seed, waived: ["area"]))
  expect counts.keys().sorted() == ["Cat Gus: ", "Di Gus: ", "Ed Flo: "]
}

test "a waiver lasts for one request" {
  pool = parish()
  members = replace_ann(pool, ["area"]).members
  expect replace_dropouts(pool, members, ["Ann"], 1) fails :impossible
}

// Both kinds of request, for the parish's panel.
fn ask(
  is_exact: Bool,
  pool: Pool,
  withdrawn: [Text],
  waived: [Text],
  members: [Text] = ["Ann", "Bob"],
) -> Refill {
  if is_exact {
    replace_dropouts(pool, members, withdrawn, 1, waived: waived)
  } else {
    closest_replacements(pool, members, withdrawn, 1, waived: waived)
  }
}

test "the first waived name that isn't exactly a category with quotas is refused" {
  is_exact = each(true, false)
  expect ask(is_exact, parish(), ["Ann"], ["area", "Age", "income"]) fails :unknown_category("Age")
  for name in ["", "age ", "young"] {
    expect ask(is_exact, parish(), [], [name]) fails :unknown_category(name)
  }

  var earners = parish().volunteers.values()
  for edit earner in earners { earner.traits["income"] = "low" }
  pool = Pool(earners, parish().quotas, 2)
  expect ask(is_exact, pool, ["Ann"], ["income"]) fails :unknown_category("income")
  expect "{RefillError.unknown_category("age ")}"
    == `"age " can't be waived, as no category of that name has quotas`
}

test "a slip in a waived name is reported after one in the ids, and before a refill is ruled out" {
  is_exact = each(true, false)
  expect ask(is_exact, parish(), ["Ann", "Zed"], ["income"]) fails :unknown_volunteer("Zed")
  expect ask(is_exact, parish(), [], ["income"], ["Bob", "Bob"]) fails :repeated_member("Bob")
  expect ask(is_exact, parish("mill"), [], ["income"], ["Bob", "Cat"]) fails :unknown_category(
    "income"
  )
}
