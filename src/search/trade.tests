import random
import ../pool { Pool }
import ../samples { crowded_pool, every_panel, small_pool }

fn traded(pool: Pool, start: Mix, steps: Int) -> Mix {
  var mix = copy start, rng = random.new(1), budget = Budget(steps)
  trade_up(
    Model(pool, pool.quotas),
    edit mix,
    start.chances.map(_ => 1.0),
    start.numbers(),
    edit rng,
    edit budget,
  )
  mix
}

test "on any budget, trades keep the numbers and make nothing less fair" (seed: u32, steps: u16) {
  pool = small_pool(seed)
  panels = every_panel(pool)
  if panels.is_empty() { return }
  numbers = each(3, 100, 1_000_000_000)
  start = Mix(pool.volunteers.size, panels, numbers)
  mix = traded(pool, start, steps)
  expect mix.numbers() == numbers and not start.is_fairer_than(mix)
  expect mix.entries.all(entry => entry.weight > 0 and panels.has(entry.members))
}

// A trade is given up when no panel gets past its obstacle, so missing one leaves a chance too low.
test "a better panel is found exactly when there is one" {
  set_time_limit(120s)
  for seed in 0..150 {
    pool = crowded_pool(seed)
    panels = every_panel(pool)
    model = Model(pool, pool.quotas)
    var rng = random.new(seed)
    for _ in 0..10 {
      // An obstacle's weights have many ties, and many are 0.
      weights = model.people.map(person => if person.choice == 0 { 3.0 } else { F64(rng.below(4)) })
      totals = panels.map(members => members.sum(person => weights[person]))
      best = totals.max() else break
      others = panels.filter(members => members.sum(person => weights[person]) < best)
      var budget = Budget(100_000)
      expect better_panel(model, panels, weights, edit rng, edit budget) is none
      if others.is_empty() { continue }
      found = better_panel(model, others, weights, edit rng, edit budget)
      expect found is some(members) and panels.has(members) and not others.has(members)
    }
  }
}
