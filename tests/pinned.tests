// Others have to be able to rebuild a published list from its seed, so these pin what seeds give on
// many budgets. A change to the search will change them, and then lists that were published earlier
// need the earlier version. test/repeatable.stet pins a few in the optimized build too.
import codec
import random
import sha256
import sortition {
  Numbers, Pool, Quota, build_lottery, closest_replacements, default_budget, replace_dropouts,
}
import ../src/samples { crowded_pool, small_pool, tangled_pool, town }

fn digest(lines: [Text]) -> Text { codec.hex(sha256.sha256(lines.join("\n"))) }

// All that a lottery publishes, or why there's none.
fn published(pool: Pool, seed: Int, numbers: Numbers, budget: Size, cap: Int?) -> Text {
  lottery = build_lottery(pool, seed, numbers, budget, cap) catch e { return "{e}" }
  "{lottery.panels} {lottery.left_out} {lottery.ceiling}"
}

fn numbers_for(seed: Int) -> Numbers { [10_000, 7, 100, 1_000_000_000][seed % 4] }

fn uncapped_lists(pool: Pool, seed: Int, budgets: [Size]) -> List<Text> {
  budgets.map(budget => published(pool, seed, numbers_for(seed), budget, none))
}

// The caps are just below the least that could be met, at it, and halfway up from it.
fn capped_lists(pool: Pool, seed: Int, budgets: [Size]) -> List<Text> {
  numbers = numbers_for(seed)
  least = least_cap(pool, numbers) else return []
  [least - 1, least, (least + numbers) / 2].flat_map(cap => {
    budgets.map(budget => published(pool, seed, numbers, budget, cap))
  })
}

fn least_cap(pool: Pool, numbers: Numbers) -> Int? {
  _ = build_lottery(pool, 1, numbers, 5000, cap: 1) catch e {
    if e is :cap_too_low(least) { return least }
  }

  none
}

// The budgets end the search in each of its stages. On the smaller ones, these pools are traded.
fn lists_of_up_to_24(lists: fn(Pool, Int, [Size]) -> List<Text>) -> List<Text> {
  var all = List<Text>()
  for seed in 0..120 {
    all += lists(small_pool(seed), seed, [5, 20, 80, 400, default_budget])
  }

  for seed in 0..24 {
    all += lists(crowded_pool(seed), seed, [200, 2000, default_budget])
  }

  for seed in 0..4 {
    all += lists(tangled_pool(seed), seed, [2000, default_budget])
  }

  all
}

test "a pool of up to 24 has the list that it always has" {
  set_time_limit(120s)
  expect digest(lists_of_up_to_24(uncapped_lists))
    == "6ab18294b2f42d7d0fd47623dec4e89d4e637bbd4df9c34d015fd748d450841a"
}

test "a pool of up to 24 has the capped list that it always has" {
  set_time_limit(120s)
  expect digest(lists_of_up_to_24(capped_lists))
    == "e38c01ff44c48665f54c45f293f3196e767140c2a2dfb61a4b98124010eb4a54"
}

// The towns of 25 to 39 are traded on the larger budget. The town of 150 has too many kinds of
// volunteer to weigh whole panels.
fn lists_of_towns(lists: fn(Pool, Int, [Size]) -> List<Text>) -> List<Text> {
  var all = lists(town(150, 20, [2, 3, 4, 3], 1, 1), 0, [1000, 10_000])
  for seed in 0..8 {
    pool = town(25 + 2 * seed, 4 + seed, [2, 3, 3], seed / 4, seed)
    all += lists(pool, seed, [300, 5000, 60_000])
  }

  all
}

test "a larger pool has the list that it always has" {
  set_time_limit(120s)
  expect digest(lists_of_towns(uncapped_lists))
    == "5cbae9d809e5da3c57984432927e643a07ed76593245fec96dd9d3bc70aed104"
}

test "a larger pool has the capped list that it always has" {
  set_time_limit(120s)
  expect digest(lists_of_towns(capped_lists))
    == "33f6d6e81a393c83887ada63b51f9567bf816522118d4a790e87c3bc366fa2a3"
}

// One quota of each pool bars its people. src/refill.tests pins more refills that have no waiver.
test "a pool that bars some has the refills that it always has, with a waiver or without" {
  set_time_limit(120s)
  var refills = List<Text>()
  for seed in 0..150 {
    var rng = random.new(seed)
    open = if seed < 120 { crowded_pool(seed) } else { town(80, 12, [2, 3, 4, 3], 1, seed) }
    barring = rng.below(open.quotas.size)
    var quotas = copy open.quotas
    quotas[barring] = Quota { ..quotas[barring], min: 0, max: 0 }
    pool = Pool(open.volunteers.values(), quotas, open.panel_size)
    members = closest_replacements(open, [], [], seed, 1000).members
    dropouts = members.first_items(rng.between(1, 6))
    for waived in [List<Text>(), [quotas[rng.below(quotas.size)].category]] {
      for budget in [3, 10, 40, 5000] {
        exact = "{replace_dropouts(pool, members, dropouts, seed, budget, waived)}" catch e {
          "{e}"
        }

        closest = "{closest_replacements(pool, members, dropouts, seed, budget, waived)}" catch e {
          "{e}"
        }

        refills += [exact, closest]
      }
    }
  }

  expect digest(refills) == "0e7d8c776a81c1e3307994fcafac73e1f988f2b0e0e9df7866f8977b375a709a"
}
