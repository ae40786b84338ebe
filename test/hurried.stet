// A small budget has to give a quick answer, although some of the work isn't counted against it.
// That work is greatest where the search leaves many alike volunteers with uneven chances.
import random
import sortition { Numbers, Pool, Quota, Volunteer }
import tasks

// Category c has `shape[c]` values, which get even parts of the seats.
fn lopsided_pool(count: Int, size: Int, shape: [Int]) -> Pool {
  var rng = random.new(1), quotas = List<Quota>()
  for category, values in shape {
    for value in 0..values {
      seats = size / values
      quotas.push(Quota { category: "c{category}", value: "v{value}", min: seats, max: seats + 1 })
    }
  }

  volunteers = List.filled_by(count, id => {
    var traits = Map<Text, Text>()
    for category, values in shape {
      traits["c{category}"] = "v{max(rng.below(values), rng.below(values))}"
    }

    Volunteer { id: "p{id}", traits }
  })

  Pool(volunteers, quotas, size)
}

// The limit is many times what the slowest of these takes.
fn check_quick(
  count: Int,
  size: Int,
  shape: [Int],
  numbers: Numbers,
  budget: Size,
  cap: Int? = none,
) {
  pool = lopsided_pool(count, size, shape)
  _ = tasks.isolated(limits: tasks.Limits { cpu: :total(20s) }, () => {
    sortition.build_lottery(pool, 1, numbers, budget, cap).panels.size
  }) catch tasks.StopReport(report) {
    panic(
      "{size} of {count} by {shape}, with {numbers} numbers, a cap of {cap else numbers} and {budget} steps: {report}"
    )
  }
}

fn main() {
  shapes: List<List<Int>> = [[], [2, 3], [2, 3, 4, 5]]
  for shape in shapes {
    for numbers in [100, 10_000, 1_000_000_000] {
      for budget in [100, 1000] { check_quick(10_000, 200, shape, numbers, budget) }
    }

    check_quick(10_000, 200, shape, 10_000, 1000, cap: 2500)
  }
}
