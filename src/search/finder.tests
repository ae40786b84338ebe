import random
import ../pool { Pool }
import ../samples { every_panel, skills_pool, small_pool, village }

fn search(pool: Pool, terms: Terms, steps: Int = 100_000) -> Finding {
  var rng = random.new(1), budget = Budget(steps)
  model = Model(pool, pool.quotas)
  find_with_restarts(model, terms, model.people.map(_ => 0.0), edit rng, edit budget)
}

test "it prefers people with high prices, within the rules" {
  pool = village()
  var rng = random.new(1), budget = Budget(100)
  prices = [9.0, 8.0, 1.0, 2.0, 3.0, 4.0]
  expect find_panel(Model(pool, pool.quotas), Terms {}, prices, edit rng, edit budget)
    == :found([0, 5])
}

test "terms that contradict each other are impossible" {
  expect search(village(), Terms { required: [0, 1] }) == :impossible
  expect search(village(), Terms { required: [0], excluded: [0] }) == :impossible
}

test "quotas that only fractions of people could meet are impossible" {
  expect search(skills_pool(4), Terms {}) is :found(_)
  expect search(skills_pool(5), Terms {}) == :impossible
}

test "running out of steps isn't mistaken for impossibility" {
  expect search(skills_pool(4), Terms {}, steps: each(0, 1)) == :undecided
  expect search(skills_pool(5), Terms {}, steps: 20) == :undecided
}

test "it finds a panel exactly when trying every set of volunteers does" (seed: u32, out: u8) {
  pool = small_pool(seed)
  excluded = Int(out) % pool.volunteers.size
  panels = every_panel(pool).filter(panel => not panel.has(excluded))
  for person in 0..pool.volunteers.size {
    match search(pool, Terms { required: [person], excluded: [excluded] }) {
      :found(panel) => expect panel.has(person) and panels.has(panel)
      :impossible => expect not panels.any(panel => panel.has(person))
      :undecided => panic("a small pool needs few steps")
    }
  }
}
