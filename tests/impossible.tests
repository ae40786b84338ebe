// Pools that have no valid panel, and what a lottery says when it fails.
import sortition { Pool, Quota, build_lottery, default_budget }
import ../src/samples {
  every_panel, pool_of_5, quota, skills_pool, small_pool, village_quotas, villagers,
}
import ./audit { failure_of }

test "an impossible pool fails with the quotas that conflict" {
  young = quota("age", "young", 2, 2)
  no_farms = quota("area", "farm", 0, 0)
  quotas = [young, quota("age", "old", 0, 3), quota("area", "town", 0, 3), no_farms]
  expect build_lottery(Pool(villagers(), quotas, 3), 1) fails :impossible([young, no_farms])
  expect build_lottery(skills_pool(5), 1) fails :impossible([_, _, _])
}

test "a lottery that fails says which quota is at fault, or that the budget ran out" {
  quotas = [quota("age", "young", 3, 3), quota("age", "old", 0, 2)]
  expect failure_of(Pool(pool_of_5().volunteers.values(), quotas, 3))
    == "no panel of this size, with one person from a household, has 3 to 3 with age=young"
  expect failure_of(pool_of_5(), budget: 0)
    == "the search budget ran out before a valid panel, or a lottery within the cap, was found or "
      + "ruled out"
}

test "too few households is impossible whatever the quotas" {
  expect build_lottery(Pool(villagers(), [], each(6, Int.max_value())), 1) fails :impossible([])
  expect build_lottery(Pool([], village_quotas(), 2), 1) fails :impossible([])
}

// The pool with only these quotas in force.
fn relaxed(pool: Pool, kept: [Quota]) -> Pool {
  quotas = pool.quotas.map(quota => {
    if kept.has(quota) { quota } else { Quota { ..quota, min: 0, max: pool.panel_size } }
  })

  Pool(pool.volunteers.values(), quotas, pool.panel_size)
}

test "the quotas that are said to conflict do, on any budget, and a full one lists no spare" {
  set_time_limit(120s)
  var conflicts = 0
  for seed in 0..100 {
    // The quotas were set for a panel that's one seat smaller.
    fitting = small_pool(seed)
    pool = Pool(fitting.volunteers.values(), fitting.quotas, fitting.panel_size + 1)
    for budget in [1, 2, 3, 5, 8, 13, 21, 34, 55, default_budget] {
      _ = build_lottery(pool, seed, 1, budget) catch e {
        :impossible(listed) = e else continue
        conflicts += 1
        expect listed.all(quota => pool.quotas.has(quota))
        expect every_panel(relaxed(pool, listed)).is_empty()
        if budget < default_budget { continue }
        for spared in listed {
          expect not every_panel(relaxed(pool, listed.filter(quota => quota != spared))).is_empty()
        }
      }
    }
  }

  expect conflicts > 300
}
