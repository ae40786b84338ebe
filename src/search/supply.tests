import random
import ../samples { crowded_pool, every_panel }

// A trade is given up when no panel gets past its obstacle, so missing one leaves a chance too low.
test "a better panel is found exactly when there is one" {
  set_time_limit(120s)
  for seed in 0..150 {
    pool = crowded_pool(seed)
    panels = every_panel(pool)
    model = Model(pool, pool.quotas)
    var rng = random.new(seed)
    for _ in 0..10 {
      // An obstacle's weights have many ties, and many are 0.
      weights = model.people.map(person => if person.choice == 0 { 3.0 } else { F64(rng.below(4)) })
      totals = panels.map(members => members.sum(person => weights[person]))
      best = totals.max() else break
      others = panels.filter(members => members.sum(person => weights[person]) < best)
      var budget = Budget(100_000)
      expect Supply.quick.better_panel(model, panels, weights, edit rng, edit budget) is :undecided
      if others.is_empty() { continue }
      found = Supply.quick.better_panel(model, others, weights, edit rng, edit budget)
      expect found is :above(members) and panels.has(members) and not others.has(members)
    }
  }
}
