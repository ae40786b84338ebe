import random
import ../pool { Pool }
import ./cover { cover_everyone }
import ./finder { find_with_restarts }
import ../samples { every_panel, hamlet, small_pool, town, trio_pool }

fn lowered(pool: Pool, numbers: Int, most: Int, steps: Int = 10_000) -> (Mix, Bool) {
  cap = Cap { most, numbers }
  var mix = Mix(pool.volunteers.size, every_panel(pool), numbers)
  var rng = random.new(1), budget = Budget(steps)
  is_met = lower_to_cap(Model(pool, pool.quotas), edit mix, cap, edit rng, edit budget)
  (mix, is_met)
}

test "the highest chance comes down as far as it can, and no further" {
  (mix, is_met) = lowered(hamlet(), 10_000, 5000)
  expect is_met and mix.chances[..3] == [5000; 3]
  expect not lowered(hamlet(), 10_000, 4999).1
}

test "someone loses their last number only if the cap leaves no other way" {
  (roomy, is_met) = lowered(trio_pool(), 10_000, 5001)
  expect is_met and not roomy.chances.has(0)
  (tight, is_still_met) = lowered(trio_pool(), 10_000, 5000)
  expect is_still_met and tight.chances.find(0) == 6
}

test "on any budget, it keeps the numbers and tells whether the cap is met" (seed: u32, steps: u8) {
  pool = small_pool(seed)
  panels = every_panel(pool)
  if panels.is_empty() { return }
  numbers = each(3, 100, 1_000_000_000)
  most = numbers * each(1, 2) / 3
  (mix, is_met) = lowered(pool, numbers, most, steps)
  expect mix.numbers() == numbers and is_met == mix.is_within(Cap { most, numbers })
  expect mix.entries.all(entry => entry.weight > 0 and panels.has(entry.members))
}

// The least cap here is 1667. With a steep strain alone, moves jam some 3 numbers short of this
// one.
test "a cap just above the least is met in a pool of many kinds" {
  set_time_limit(120s)
  pool = town(255, 27, [5, 4, 2, 4, 2], 1, 116)
  model = Model(pool, pool.quotas)
  var rng = random.new(each(1, 2, 3)), budget = Budget(50_000)
  :found(first) = find_with_restarts(
    model,
    Terms {},
    model.people.map(_ => 0.0),
    edit rng,
    edit budget,
  ) else panic("the town has a panel")
  var mix =
    Mix(model.people.size, cover_everyone(model, first, edit rng, edit budget).panels, 10_000)
  cap = Cap { most: 1683, numbers: 10_000 }
  expect lower_to_cap(model, edit mix, cap, edit rng, edit budget) and mix.is_within(cap)
}
