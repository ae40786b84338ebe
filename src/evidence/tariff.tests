import ../pool { Pool }
import ../samples { every_panel, small_pool, village, villagers }

fn village_tariff(case: Case, weights: [F64]) -> Tariff {
  Tariff(Rules(village(), village().quotas), case, weights)
}

test "five households can't fill six seats" {
  expect Tariff(Rules(Pool(villagers(), [], 6), []), Case {}, [1.0]).affords_no_panel()
  expect not Tariff(Rules(Pool(villagers(), [], 5), []), Case {}, [1.0]).affords_no_panel()
}

test "a case's own minimums and maximums count too" {
  // The rows are young, old, town, farm and the panel's size.
  one_farm = [0.0, 0.0, 0.0, -1.0, 0.0]
  both_farms = Case { minimums: [Limit(["cy"], 1), Limit(["di"], 1)] }
  expect village_tariff(both_farms, one_farm).affords_no_panel()
  expect not village_tariff(Case { minimums: [Limit(["cy"], 1)] }, one_farm).affords_no_panel()

  one_young = [1.0, 0.0, 0.0, 0.0, 0.0]
  expect village_tariff(Case { maximums: [Limit(["ann", "cy"], 0)] }, one_young).affords_no_panel()
  expect not village_tariff(Case { maximums: [Limit(["ann"], 0)] }, one_young).affords_no_panel()
}

test "no weights, however spoiled, rule out a panel that exists" (seed: u32, weights: List<F64>) {
  pool = small_pool(seed)
  tariff = Tariff(Rules(pool, pool.quotas), Case {}, weights.first_items(pool.quotas.size + 1))
  expect every_panel(pool).is_empty() or not tariff.affords_no_panel()
}
