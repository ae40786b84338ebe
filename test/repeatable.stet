// Others have to be able to rebuild a published list from its seed. This pins one, and expects it
// from both the development build and the optimized one. A change to the search will change it, and
// then lists that were published earlier need the earlier version.
import codec
import random
import sha256
import sortition { Pool, Quota, Volunteer }

const pinned = "9c8d612d39cc3958cedada4fb07b889e112401a610b3bca9c47b2972b6a0d23c"

const categories: List<Text> = ["age", "area", "work"]

fn pool(trait_order: [Text]) -> Pool {
  var rng = random.new(1), volunteers = List<Volunteer>(), quotas = List<Quota>()
  for id in 0..30 {
    values = Map.of(categories, category => (category, "v{max(rng.below(3), rng.below(3))}"))
    traits = Map.of(trait_order, category => (category, values[category]))
    volunteers.push(Volunteer { id: "p{id}", traits, household: "h{rng.below(40)}" })
  }

  for category in categories {
    for value in 0..3 {
      quotas.push(Quota { category, value: "v{value}", min: 2, max: 3 })
    }
  }

  Pool(volunteers, quotas, 7)
}

// A digest of the list, the ceiling, a draw and a refill.
fn digest(pool: Pool) -> Text {
  lottery = sortition.build_lottery(pool, 2027)
  members = lottery.draw(1234, lottery.left_out.keys()).members
  refill = sortition.closest_replacements(pool, members, members.first_items(2), 2028)
  codec.hex(sha256.sha256("{lottery.panels} {lottery.ceiling} {members} {refill}"))
}

test "the pinned list is rebuilt, in whatever order each volunteer's traits were given" {
  expect digest(pool(each(categories, categories.reversed()))) == pinned
}

fn main() {
  if digest(pool(categories)) != pinned { panic("the optimized build gives another list") }
}
