import random
import ../pool { Pool }
import ../samples { every_panel, small_pool }

fn traded(pool: Pool, start: Mix, steps: Int) -> Mix {
  var mix = copy start, rng = random.new(1), budget = Budget(steps)
  trade_up(Model(pool, pool.quotas), edit mix, start.chances.map(_ => 1.0), edit rng, edit budget)
  mix
}

test "on any budget, trades keep the numbers and make nothing less fair" (seed: u32, steps: u16) {
  pool = small_pool(seed)
  panels = every_panel(pool)
  if panels.is_empty() { return }
  start = Mix(pool.volunteers.size, panels, 100)
  mix = traded(pool, start, steps)
  expect mix.numbers() == 100 and not start.is_fairer_than(mix)
  expect mix.entries.all(entry => entry.weight > 0 and panels.has(entry.members))
}
