// Ties go by lot, and not by who signed up first or by their ids.
import random
import sortition { Numbers, Pool, Volunteer, build_lottery, closest_replacements, replace_dropouts }
import ../src/samples { crowded_pool, quota }

// Everything that a volunteer can gain or lose by, with the members of each panel sorted.
fn outcomes(pool: Pool, seed: Int, numbers: Numbers, budget: Size, cap: Int? = none) -> Text {
  lottery = build_lottery(pool, seed, numbers, budget, cap) catch e { return "{e}" }
  listed = lottery.panels.map(panel => (panel.last_number, panel.members.sorted()))
  reasons = lottery.left_out.map((id, reason) => "{id} {reason}").sorted()
  members = lottery.panels[0].members.sorted()
  dropouts = members.first_items(3)
  refill = closest_replacements(pool, members, dropouts, seed).replacements.sorted() catch _ { [] }
  "{listed} {reasons} {lottery.ceiling} {refill}"
}

test "the order of signing up changes nothing" (seed: u32, numbers: u8, budget: u8) {
  pool = crowded_pool(seed)
  var rng = random.new(seed), volunteers = pool.volunteers.values()
  rng.shuffle(edit volunteers)
  reordered = Pool(volunteers, pool.quotas, pool.panel_size)
  expect outcomes(reordered, seed, Int(numbers) + 1, 4 * Int(budget))
    == outcomes(pool, seed, Int(numbers) + 1, 4 * Int(budget))
}

test "under a cap, the order of signing up changes nothing" (seed: u32, cap: u8, budget: u8) {
  pool = crowded_pool(seed)
  var rng = random.new(seed), volunteers = pool.volunteers.values()
  rng.shuffle(edit volunteers)
  reordered = Pool(volunteers, pool.quotas, pool.panel_size)
  expect outcomes(reordered, seed, 300, 20 * Int(budget), 299 - Int(cap))
    == outcomes(pool, seed, 300, 20 * Int(budget), 299 - Int(cap))
}

test "when the budget or the numbers run short, those who signed up last lose no more by it" {
  // In the first pool no two are alike, and in the second they all are.
  ids = List.filled_by(6, at => "p{at}")
  volunteers = ids.map(id => Volunteer { id, traits: Map.of_pairs([("name", id)]) })
  pool = Pool(volunteers, each(ids.map(id => quota("name", id, 0, 1)), []), 1)
  (numbers, budget) = each((3, 4), (3, 6), (3, 100))
  var losses = Map.of(ids, id => (id, 0))
  for seed in 0..600 {
    for id, _ in build_lottery(pool, seed, numbers, budget).left_out { losses.increment(id) }
  }

  // No standard deviation here is above 12.3, and this allows four.
  mean = losses.values().sum() / ids.size
  expect mean >= 300 and losses.all((_, count) => (count - mean).abs() <= 49)
}

// There's a volunteer for each mix of four two-way traits, and a panel is any two opposites. So
// nobody is better placed than anyone else, and halves of four people can meet the quotas too.
fn opposites_pool() -> Pool {
  categories = [0, 1, 2, 3]
  volunteers = List.filled_by(16, at => {
    traits = Map.of(categories, category => ("c{category}", "{(at >> category) & 1}"))
    Volunteer { id: "p{at.zero_pad(2)}", traits }
  })

  quotas = categories.flat_map(at => [quota("c{at}", "0", 1, 1), quota("c{at}", "1", 1, 1)])
  Pool(volunteers, quotas, 2)
}

test "where two seats go by lot, an early place or an early id is no advantage" {
  set_time_limit(120s)
  pool = opposites_pool()
  is_refill = each(true, false)
  var wins = Map.of(pool.volunteers.keys(), id => (id, 0))
  for seed in 0..2400 {
    members = if is_refill {
      replace_dropouts(pool, [], [], seed).members
    } else {
      build_lottery(pool, seed, numbers: 1, budget: 40).panels[0].members
    }

    for id in members { wins.increment(id) }
  }

  expect wins.all((_, count) => 235 <= count <= 365)  // That's four standard deviations.
}
