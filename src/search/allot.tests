import random
import ../pool { Pool }
import ../samples { crowded_pool, every_panel, hamlet, small_pool }

fn allotter_for(pool: Pool) -> Allotter {
  var budget = Budget(100_000)
  model = Model(pool, pool.quotas)
  catalog = Catalog.of(model, edit budget) else panic("the pool is small")
  Allotter(model, catalog, every_panel(pool)[0])
}

test "the very chances that some lottery gives are met, with valid panels and all the numbers" {
  set_time_limit(120s)
  for seed in 0..150 {
    pool = if seed < 100 { small_pool(seed) } else { crowded_pool(seed) }
    valid = every_panel(pool)
    if valid.is_empty() { continue }
    var rng = random.new(seed), budget = Budget(100_000), allotter = allotter_for(pool)
    entries = rng.sample(valid, min(rng.between(1, 8), valid.size)).map(members => {
      Entry { members, weight: rng.between(1, [1, 5, 1000][seed % 3]) }
    })

    planted = Mix.of_entries(pool.volunteers.size, entries)
    wants = Wants { floors: planted.chances, caps: planted.chances, numbers: planted.numbers() }
    mix = allotter.meet(Model(pool, pool.quotas), wants, 20, edit rng, edit budget)
      else panic("the planted mix meets the wants")
    expect mix.chances == planted.chances and mix.numbers() == planted.numbers()
    expect mix.entries.all(entry => entry.weight > 0 and valid.has(entry.members))
  }
}

test "a floor is filled exactly when fractions of numbers can give it to everyone" {
  var rng = random.new(1), budget = Budget(10_000), allotter = allotter_for(hamlet())
  model = Model(hamlet(), hamlet().quotas)
  (most, highest) = each((100, 0.2), (60, 0.15))
  cap = Cap { most, numbers: 100 }
  expect allotter.fill(model, [highest; 7], cap, edit rng, edit budget) is :filled
  expect allotter.fill(model, [highest + 1e-4; 7], cap, edit rng, edit budget) is :blocked(_)
}
