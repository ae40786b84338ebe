import ../pool { Pool }
import ../samples { every_panel, village, villagers }

fn everyone_placed(pool: Pool) -> Eligibility {
  ids = pool.volunteers.keys()
  Eligibility(pool, every_panel(pool).map(panel => panel.map(person => ids[person])), [])
}

test "four people share the one old seat" {
  expect find_ceiling(everyone_placed(village()), 100, [0.0, -1.0, 0.0, 0.0, 0.0]) == 25
  expect find_ceiling(everyone_placed(village()), 99, [0.0, -0.3, 0.0, 0.0, 0.0]) == 24
}

test "without useful weights, a couple still share one seat" {
  expect find_ceiling(everyone_placed(village()), 100, each([], [F64.nan()], [1.0, 1.0])) == 50
  expect find_ceiling(everyone_placed(Pool(villagers()[1..], [], 2)), 100, []) == 100
}
