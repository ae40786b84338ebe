import random
import ../pool { Pool }
import ../samples { every_panel, small_pool, town }

// Every share is the same, so the first draft is just the first volunteers.
fn repair_first_few(pool: Pool, terms: Terms, steps: Int) -> List<Size>? {
  var rng = random.new(1), budget = Budget(steps)
  model = Model(pool, pool.quotas)
  shares = model.people.map(_ => 0.0)
  advantages = model.people.map(_ => rng.normal())
  repair(model, terms, NearMiss { shares, advantages }, edit rng, edit budget)
}

test "swaps alone meet 25 exact quotas" {
  pool = town(500, 50, [2, 4, 3, 5, 3, 2, 6], 0, 1)
  ids = pool.volunteers.keys()
  members = repair_first_few(pool, Terms {}, 2000) else panic("swaps find a panel")
  expect pool.allows(members.map(person => ids[person]))
}

test "a repaired panel is valid, and keeps to the terms" (seed: u32) {
  pool = small_pool(seed)
  if repair_first_few(pool, Terms { required: [3], excluded: [0] }, 50) is some(members) {
    expect every_panel(pool).has(members) and members.has(3) and not members.has(0)
  }
}

test "with leeway, swaps come that close to quotas that can't be met" {
  // The quotas of each of the four categories add up to one seat too few.
  fitting = town(200, 20, [2, 4, 3, 5], 0, 1)
  pool = Pool(fitting.volunteers.values(), fitting.quotas, 21)
  model = Model(pool, pool.quotas)
  var rng = random.new(1), budget = Budget(2000)
  start = NearMiss {
    shares: model.people.map(_ => 0.0),
    advantages: model.people.map(_ => rng.normal()),
  }

  expect repair(model.with_leeway(4.0), Terms {}, start, edit rng, edit budget) is some(members)
    and model.seats_missed(members) == 4.0
}
