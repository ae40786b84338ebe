// Each person is a panel of one, and the last has the numbers that are left of 10,000.
fn mix_of(chances: [Int]) -> Mix {
  weights = chances + [10_000 - chances.sum()]
  entries = List.filled_by(weights.size, at => Entry { members: [at], weight: weights[at] })
  Mix.of_entries(weights.size, entries.filter(entry => entry.weight > 0))
}

test "two numbers for one chance aren't worth many from a higher one, but three are" {
  expect not mix_of([500, 1002, 2000]).improves_on(mix_of([500, 1000, 3000]))
  expect mix_of([500, 1000, 3000]).improves_on(mix_of([500, 1002, 2000]))
  expect mix_of([500, 1003, 2000]).improves_on(mix_of([500, 1000, 3000]))
  expect mix_of([500, 1001, 3000]).improves_on(mix_of([500, 1000, 3000]))
}

test "one number is worth any loss above it, if it's for the lowest chance or a small one" {
  expect mix_of([0, 501, 2000]).improves_on(mix_of([0, 500, 3000]))
  expect mix_of([1, 400, 2000]).improves_on(mix_of([0, 500, 3000]))
  expect mix_of([30, 41, 2000]).improves_on(mix_of([30, 40, 3000]))
}

test "a slight loss doesn't outweigh a real gain above it" {
  expect mix_of([500, 1001, 1995, 3000]).improves_on(mix_of([500, 1000, 2000, 2500]))
}
