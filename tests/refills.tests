// What a caller sees of a refill. src/refill.tests checks the search against every rival refill.
import sortition { Pool, closest_replacements, replace_dropouts }
import ../src/samples { pool_of_5 }

fn refusal(members: [Text], withdrawn: [Text]) -> Text {
  _ = replace_dropouts(pool_of_5(), members, withdrawn, 1) catch e { return "{e}" }
  panic("there's a refill")
}

test "a refill that fails says why" {
  expect refusal(["A", "C", "D"], ["Z"]) == "Z isn't one of the volunteers"
  expect refusal(["A", "A", "C"], []) == "A is on the panel twice"
  expect refusal(["A", "C", "D"], ["A", "B"])
    == "the volunteers who are left can't complete the panel within the rules"
}

test "with nobody young left, the closest refill misses both quotas, in the pool's order" {
  refill = closest_replacements(pool_of_5(), ["A", "C", "D"], ["A", "B"], 1)
  expect refill.members == ["C", "D", "E"]
  expect refill.missed.map(quota => quota.value) == ["young", "old"]
}

test "replacements are listed in the pool's order, whatever their ids" {
  pool = Pool(pool_of_5().volunteers.values().reversed(), pool_of_5().quotas, 3)
  refill = replace_dropouts(pool, ["A", "B", "C"], ["B", "C"], each(1..=3))
  expect refill.replacements == ["E", "D"] and refill.members == ["A", "E", "D"]
}
