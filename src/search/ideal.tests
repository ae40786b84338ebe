import random
import ../evidence/ceiling { find_ceiling }
import ../evidence/eligibility { Eligibility }
import ../pool { Pool }
import ../samples { hamlet, town, trio_pool, village, villagers }

fn ideal_of(pool: Pool, steps: Int = 10_000, seed: Int = 1, percent: Size = 100) -> Ideal {
  cap = Cap { most: percent, numbers: 100 }
  var rng = random.new(seed), budget = Budget(steps)
  model = Model(pool, pool.quotas)
  ideal_chances(model, model.people.map(_ => Standing.placed), cap, edit rng, edit budget)
}

fn percents(ideal: Ideal) -> Text {
  ideal.shares.map(share => (100.0 * share).to_fixed(1)).join(" ")
}

fn village_ceiling(ideal: Ideal) -> Int {
  panels: List<List<Text>> = [["ann", "di"], ["bob", "cy"], ["ann", "ed"], ["ann", "flo"]]
  billion = 1_000_000_000
  bounds = bounds_from(ideal.squeeze, Model(village(), village().quotas), Cap.of_all(billion))
  find_ceiling(Eligibility(village(), panels, []), billion, billion, bounds)
}

test "each group shares its seats evenly" {
  ideal = ideal_of(village())
  expect percents(ideal) == "50.0 25.0 50.0 25.0 25.0 25.0"
  expect village_ceiling(ideal) == 250_000_000
}

test "a full household stops rising, and the others go on" {
  expect percents(ideal_of(Pool(villagers(), [], 4))) == "50.0 50.0 75.0 75.0 75.0 75.0"
}

test "with no budget, it guesses equal chances and claims no ceiling that's too low" {
  ideal = ideal_of(village(), steps: 0)
  expect percents(ideal) == "33.3 33.3 33.3 33.3 33.3 33.3"
    and village_ceiling(ideal) >= 250_000_000
}

// If rounding errors stopped the levels early, the guess for the rest would miss some quota.
test "the chances in a pool with many levels meet every quota" {
  set_time_limit(120s)
  pool = town(200, 30, [2, 4, 3, 5, 3, 2, 6], 0, 200)
  shares = ideal_of(pool, seed: each(0..8)).shares
  for quota in pool.quotas {
    var seats = 0.0
    for at, id in pool.volunteers.keys() {
      if pool.has_trait(id, quota) { seats += shares[at] }
    }

    expect (seats - F64(quota.min)).abs() < 1e-4
  }
}

test "under a cap, the lowest chances are still raised first" {
  expect percents(ideal_of(hamlet(), percent: 60)) == "60.0 40.0 40.0 15.0 15.0 15.0 15.0"
  expect percents(ideal_of(Pool(villagers(), [], 4), percent: 75))
    == "50.0 50.0 75.0 75.0 75.0 75.0"
}

test "whoever a cap squeezes out gets nothing, and the others go on" {
  expect percents(ideal_of(trio_pool(), percent: 50)) == "50.0 50.0 50.0 50.0 50.0 50.0 0.0"
}

test "capped chances meet every quota, and overfill no household" {
  set_time_limit(120s)
  pool = town(200, 30, [2, 4, 3, 5, 3, 2, 6], 1, 1)
  percent = each(40, 60, 90)
  shares = ideal_of(pool, 30_000, percent: percent).shares
  expect shares.all(share => 0.0 < share <= F64(percent) / 100.0)
  for household in Model(pool, pool.quotas).households {
    expect household.sum(person => shares[person]) < 1.0 + 1e-6
  }

  ids = pool.volunteers.keys()
  for quota in pool.quotas {
    seats =
      List.filled_by(ids.size, at => if pool.has_trait(ids[at], quota) { shares[at] } else { 0.0 })
    expect F64(quota.min) - 1e-4 < seats.sum() < F64(quota.max) + 1e-4
  }
}
