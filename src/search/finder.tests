import random
import ../evidence/argument { refutes }
import ../evidence/rules { Case, Rules }
import ../pool { Pool }
import ../samples { crowded_pool, every_panel, skills_pool, small_pool, village }

fn search(pool: Pool, terms: Terms, steps: Int = 100_000) -> Finding {
  var rng = random.new(1), budget = Budget(steps)
  model = Model(pool, pool.quotas)
  find_with_restarts(model, terms, model.people.map(_ => 0.0), edit rng, edit budget)
}

test "it prefers people with high prices, within the rules" {
  pool = village()
  var rng = random.new(1), budget = Budget(100)
  prices = [9.0, 8.0, 1.0, 2.0, 3.0, 4.0]
  expect find_panel(Model(pool, pool.quotas), Terms {}, prices, edit rng, edit budget)
    == :found([0, 5])
}

test "terms that contradict each other are impossible" {
  expect search(village(), Terms { required: [0, 1] }) is :impossible(_)
  expect search(village(), Terms { required: [0], excluded: [0] }) is :impossible(_)
}

test "quotas that only fractions of people could meet are impossible" {
  expect search(skills_pool(4), Terms {}) is :found(_)
  expect search(skills_pool(5), Terms {}) is :impossible(_)
}

test "an argument holds for its own pool, and only when it's whole" {
  :impossible(argument) = search(skills_pool(5), Terms {}) else panic("five is odd")
  rules = Rules(skills_pool(5), skills_pool(5).quotas)
  expect argument.any(step => step is :split(_)) and refutes(argument, rules, Case {})
  expect not refutes(argument[..argument.size - 1], rules, Case {})
  expect not refutes(argument, Rules(skills_pool(4), skills_pool(4).quotas), Case {})
}

test "running out of steps isn't mistaken for impossibility" {
  expect search(skills_pool(4), Terms {}, steps: each(0, 1)) == :undecided
  expect search(skills_pool(5), Terms {}, steps: 20) == :undecided
}

test "it finds a panel exactly when trying every set of volunteers does" (seed: u32, out: u8) {
  pool = small_pool(seed)
  ids = pool.volunteers.keys()
  excluded = Int(out) % pool.volunteers.size
  panels = every_panel(pool).filter(panel => not panel.has(excluded))
  for person in 0..pool.volunteers.size {
    match search(pool, Terms { required: [person], excluded: [excluded] }) {
      :found(panel) => expect panel.has(person) and panels.has(panel)
      :impossible(argument) => {
        expect not panels.any(panel => panel.has(person))
        case = Case { minimums: [Limit([ids[person]], 1)], maximums: [Limit([ids[excluded]], 0)] }
        expect person == excluded or refutes(argument, Rules(pool, pool.quotas), case)
      }
      :undecided => panic("a small pool needs few steps")
    }
  }
}

test "it finds a panel above a total if there's one, and otherwise shows the highest" (seed: u32) {
  pool = each(small_pool(seed), crowded_pool(seed))
  model = Model(pool, pool.quotas)
  var rng = random.new(seed), budget = Budget(100_000)
  lots = model.people.map(_ => F64(rng.between(-4, 4)) / 4.0)
  prices = model.people.map(person => lots[person.kind])
  noisy = prices.map(price => price + 1e-11 * rng.float())
  panels = every_panel(pool)
  best = panels.map(members => members.sum(person => prices[person])).max() else return

  expect find_or_bound(model, Terms {}, noisy, best - 0.1, edit budget) is :above(members)
    and panels.has(members)
    and members.sum(person => prices[person]) == best

  :bounded(argument) = find_or_bound(model, Terms {}, noisy, best + 1e-7, edit budget)
    else panic("no panel is above the best")
  tariff = model.bound(prices, argument).tariff(Rules(pool, pool.quotas), Case {})
    else panic("the argument holds")
  expect (F64(Int(tariff.allowance)) / F64(1 << 48) - best).abs() < 1e-6
}

test "with leeway, it finds a panel exactly when some set of volunteers misses by no more" (
  seed: u32,
) {
  // The quotas were set for a panel of another size.
  fitting = small_pool(seed)
  volunteers = fitting.volunteers.values()
  size = max(fitting.panel_size + each(-1, 1, 2), 1)
  pool = Pool(volunteers, fitting.quotas, size)
  misses = Map.of(every_panel(Pool(volunteers, [], size)), members => {
    missed = pool.quotas.sum(quota => {
      count = members.count(at => volunteers[at].traits[quota.category] == quota.value)
      max(quota.min - count, 0) + max(count - quota.max, 0)
    })

    (members, missed)
  })

  least = misses.values().min() else return
  model = Model(pool, pool.quotas)
  prices = model.people.map(_ => 0.0)
  for leeway in 0..=least {
    var rng = random.new(seed), budget = Budget(100_000)
    eased = model.with_leeway(F64(leeway))
    match find_with_restarts(eased, Terms {}, prices, edit rng, edit budget) {
      :found(members) =>
        expect misses[members] == leeway and model.seats_missed(members) == F64(leeway)
      :impossible(_) => expect leeway < least
      :undecided => panic("a small pool needs few steps")
    }
  }
}
