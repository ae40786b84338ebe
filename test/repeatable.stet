// Others have to be able to rebuild a published list from its seed. This pins a few, and expects
// them from both the development build and the optimized one. tests/pinned.tests has many more.
import codec
import random
import sha256
import sortition { Pool, Quota, Volunteer }

const pinned = "9c8d612d39cc3958cedada4fb07b889e112401a610b3bca9c47b2972b6a0d23c"
const pinned_variants = "1f8bb895cec1abca876c7aa27eeed0d26d2ac70423e55fbe3bec6f7a5f46521e"

const categories: List<Text> = ["age", "area", "work"]

fn pool(trait_order: [Text]) -> Pool {
  var rng = random.new(1), volunteers = List<Volunteer>(), quotas = List<Quota>()
  for id in 0..30 {
    values = Map.of(categories, category => (category, "v{max(rng.below(3), rng.below(3))}"))
    traits = Map.of(trait_order, category => (category, values[category]))
    volunteers.push(Volunteer { id: "p{id}", traits, household: "h{rng.below(40)}" })
  }

  for category in categories {
    for value in 0..3 {
      quotas.push(Quota { category, value: "v{value}", min: 2, max: 3 })
    }
  }

  Pool(volunteers, quotas, 7)
}

// A digest of the list, the ceiling, a draw and a refill.
fn digest(pool: Pool) -> Text {
  lottery = sortition.build_lottery(pool, 2027)
  members = lottery.draw(1234, lottery.left_out.keys()).members
  refill = sortition.closest_replacements(pool, members, members.first_items(2), 2028)
  codec.hex(sha256.sha256("{lottery.panels} {lottery.ceiling} {members} {refill}"))
}

// Without its quotas for age, nobody in the pool is needed on every panel, so it can have a cap.
fn variants_digest() -> Text {
  volunteers = pool(categories).volunteers.values()
  quotas = pool(categories).quotas.filter(quota => quota.category != "age")
  variants: List<(Size, Int?)> = [(30, 7000), (24, 7000), (24, none)]
  lists = variants.map(((count, cap)) => {
    lottery = sortition.build_lottery(Pool(volunteers[..count], quotas, 7), 2027, cap: cap)
    "{lottery.panels} {lottery.ceiling}"
  })

  codec.hex(sha256.sha256(lists.join("\n")))
}

test "the pinned list is rebuilt, in whatever order each volunteer's traits were given" {
  expect digest(pool(each(categories, categories.reversed()))) == pinned
}

test "its variants are rebuilt too" { expect variants_digest() == pinned_variants }

fn main() {
  if variants_digest() != pinned_variants { panic("the optimized build gives other variants") }
  if digest(pool(categories)) != pinned { panic("the optimized build gives another list") }
}
