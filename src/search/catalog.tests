import random
import ../pool { Pool, Volunteer }
import ../samples { crowded_pool, every_panel, small_pool }

fn catalog_of(pool: Pool, steps: Int = 100_000) -> Catalog? {
  var budget = Budget(steps)
  Catalog.of(Model(pool, pool.quotas), edit budget)
}

test "it has just the valid panels, and finds the best at any prices" (seed: u32) {
  pool = each(small_pool(seed), crowded_pool(seed))
  panels = every_panel(pool)
  if panels.is_empty() { return }
  catalog = catalog_of(pool) else panic("the pool is small")
  listed = catalog.shelves.flat_map(shelf => shelf).map(set => catalog.members_of(set))
  expect listed.sorted() == panels.sorted()
  expect catalog.placed() == Set.of(panels.flat_map(panel => panel)).keys().sorted()

  var rng = random.new(seed), budget = Budget(100)
  for _ in 0..5 {
    prices = pool.volunteers.keys().map(_ => F64(rng.between(-9, 9)))
    best = catalog.best(prices, edit budget)
    totals = panels.map(members => members.sum(person => prices[person]))
    expect panels.has(best) and totals.max() == best.sum(person => prices[person])
  }
}

fn without_quotas(count: Size, size: Int) -> Pool {
  Pool(List.filled_by(count, at => Volunteer { id: "p{at}", traits: Map() }), [], size)
}

test "it holds the most panels that 24 people can make, if the budget allows" {
  pool = without_quotas(24, 12)
  expect catalog_of(pool) is some(catalog) and catalog.shelves.sum(shelf => shelf.size) == 2_704_156
  expect catalog_of(pool, steps: 10_000) is none
  expect catalog_of(without_quotas(25, 1)) is none
}
