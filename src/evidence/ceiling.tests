import ../pool { Pool }
import ../samples { every_panel, hamlet, village, villagers }

fn everyone_placed(pool: Pool) -> Eligibility {
  ids = pool.volunteers.keys()
  Eligibility(pool, every_panel(pool).map(panel => panel.map(person => ids[person])), [])
}

test "four people share the one old seat" {
  village_placed = everyone_placed(village())
  expect find_ceiling(village_placed, 100, 100, [:weighted([0.0, -1.0, 0.0, 0.0, 0.0])]) == 25
  expect find_ceiling(village_placed, 99, 99, [:weighted([0.0, -0.3, 0.0, 0.0, 0.0])]) == 24
}

test "without useful weights, a couple still share one seat" {
  bound = Bound.weighted(each([], [F64.nan()], [1.0, 1.0]))
  expect find_ceiling(everyone_placed(village()), 100, 100, [bound]) == 50
  expect find_ceiling(everyone_placed(Pool(villagers()[1..], [], 2)), 100, 100, []) == 100
}

// Ann is on every panel that has one of the last four, so they share her numbers.
fn ann_and_the_four(weights: List<F64>) -> Bound {
  prices: Map<Text, F64> =
    Map.of_pairs([("Ann", -1.0), ("Di", 1.0), ("Ed", 1.0), ("Flo", 1.0), ("Gus", 1.0)])
  :argued(prices, [:bounded(weights)])
}

test "four people share what the cap allows a fifth" {
  // The rows are young, old, farm, town and the panel's size.
  bound = ann_and_the_four([0.0, -1.0, 1.0, 0.0, 0.0])
  expect find_ceiling(everyone_placed(hamlet()), 100, 60, [bound]) == 15
  expect find_ceiling(everyone_placed(hamlet()), 100, 60, []) == 60
}

test "no weights, however spoiled, bring a ceiling below what can be reached" (weights: List<F64>) {
  bound = ann_and_the_four(weights.first_items(5))
  expect find_ceiling(everyone_placed(hamlet()), 100, 60, [bound]) >= 15
}

// Every panel has Ann or Bob, who are the young.
fn ann_or_bob(weights: List<F64>) -> Bound {
  prices: Map<Text, F64> = Map.of_pairs([("Ann", -1.0), ("Bob", -1.0)])
  :argued(prices, [:bounded(weights)])
}

test "if two people share a seat, one of them has half of the numbers" {
  bound = ann_or_bob([1.0])
  expect forced_chance(everyone_placed(hamlet()), 9, each(1, 4), bound) == 5
  expect forced_chance(everyone_placed(hamlet()), 9, 5, bound) is none
}

test "no weights, however spoiled, rule out a cap that can be met" (weights: List<F64>) {
  bound = ann_or_bob(weights.first_items(5))
  expect forced_chance(everyone_placed(hamlet()), 100, 50, bound) is none
}
