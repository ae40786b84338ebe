import random
import ../pool { Pool }
import ../samples { every_panel, small_pool }

fn traded(pool: Pool, start: Mix, steps: Int) -> Mix {
  var mix = copy start, rng = random.new(1), budget = Budget(steps)
  trade_up(
    Model(pool, pool.quotas),
    edit mix,
    start.chances.map(_ => 1.0),
    Cap.of_all(start.numbers()),
    edit rng,
    edit budget,
  )
  mix
}

test "on any budget, trades keep the numbers and make nothing less fair" (seed: u32, steps: u16) {
  pool = small_pool(seed)
  panels = every_panel(pool)
  if panels.is_empty() { return }
  numbers = each(3, 100, 1_000_000_000)
  start = Mix(pool.volunteers.size, panels, numbers)
  mix = traded(pool, start, steps)
  expect mix.numbers() == numbers and not start.is_fairer_than(mix)
  expect mix.entries.all(entry => entry.weight > 0 and panels.has(entry.members))
}
