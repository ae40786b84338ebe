import random
import ../samples { every_panel, small_pool }

test "on any budget, settling keeps the numbers, the cap and the lowest chance" (
  seed: u32,
  steps: u8,
) {
  pool = small_pool(seed)
  panels = every_panel(pool)
  if panels.is_empty() { return }
  numbers = each(3, 100, 1_000_000_000)
  start = Mix(pool.volunteers.size, panels, numbers)
  cap = Cap { most: start.chances.max() else panic("there are volunteers"), numbers }
  var rng = random.new(seed), budget = Budget(4 * Int(steps))
  mix = settle(Model(pool, pool.quotas), start, cap, edit rng, edit budget) else return
  expect mix.numbers() == numbers and mix.is_within(cap)
  expect mix.entries.all(entry => entry.weight > 0 and panels.has(entry.members))

  placed = panels.flat_map(panel => panel)
  before = placed.map(person => start.chances[person]).min() else panic("there's a panel")
  expect placed.all(person => mix.chances[person] >= before)
  expect placed.all(person => mix.chances[person] > 0 or start.chances[person] == 0)
}
