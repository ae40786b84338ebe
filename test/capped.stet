// Caps the chances in a town of 1,700, where a few would otherwise be on most panels.
import sortition { Lottery, Pool, Quota, Volunteer }
import ./check { check }

// The young and the farms each get half of 110 seats, and few volunteers are either. Each id starts
// with its group.
fn old_town() -> Pool {
  groups = [
    ("young", "farm", 60),
    ("young", "town", 100),
    ("old", "farm", 100),
    ("old", "town", 1440),
  ]
  var volunteers = List<Volunteer>()
  for (age, area, count) in groups {
    traits: Map<Text, Text> = Map.of_pairs([("age", "{age}"), ("area", "{area}")])
    volunteers += List.filled_by(count, at => Volunteer { id: "{age} {area} {at}", traits })
  }

  values = [("age", "young"), ("age", "old"), ("area", "farm"), ("area", "town")]
  Pool(
    volunteers,
    values.map(((category, value)) => Quota { category, value, min: 55, max: 55 }),
    110,
  )
}

fn check_group(lottery: Lottery, group: Str, low: Int, high: Int) {
  is_right = lottery.chances.all((id, chance) => not id.starts_with(group) or low <= chance <= high)
  check(is_right, "everyone in '{group}' has {low} to {high}")
}

fn main() {
  pool = old_town()
  free = sortition.build_lottery(pool, 1)
  check_group(free, "young farm", 8567, 8573)
  check(free.chances.values().min() == 357, "the lowest chance is 357")

  capped = sortition.build_lottery(pool, 1, cap: 5000)
  check_group(capped, "young farm", 4997, 5000)
  check_group(capped, "young town", 2497, 2503)
  check_group(capped, "old farm", 2497, 2503)
  check_group(capped, "old town", 208, 209)
  check(capped.ceiling == 208, "the ceiling is 208")

  _ = sortition.build_lottery(pool, 1, cap: 3000) catch e {
    check(e == :cap_too_low(3438), "the least cap is 3438")
    return
  }

  panic("a cap of 3000 was met")
}
