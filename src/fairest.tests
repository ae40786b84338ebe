// A slow rival to the search, which sees every panel and shares no code with it. It works out the
// best chances that any lottery could give: the lowest as high as it can be, then the next lowest,
// and so on.

const epsilon = 1e-9

// For everyone who's on some panel, their share of the numbers, from the lowest up. Nobody has
// more than the cap, which has to be a simple fraction that can be met.
pub fn fairest_shares(panels: [List<Size>], cap: F64 = 1.0) -> List<F64> {
  people = Set.of(panels.flat_map(panel => panel)).keys()
  var shares = List<F64?>.filled(people.size, none)
  while shares.has(none) {
    // A row with a price is one that keeps the level from being higher.
    (level, prices) = highest_level(panels, people, shares, cap)
    for at in 0..people.size {
      if shares[at] is none and prices[at] > 1e-6 { shares[at] = level }
    }
  }

  shares.filter_map(share => share).sorted_by(share => share)
}

// The least share that some lottery keeps everyone to. If nobody may have more than one number, the
// most numbers that there can be is the inverse of that.
pub fn least_cap(panels: [List<Size>]) -> F64 {
  people = Set.of(panels.flat_map(panel => panel)).keys()
  rows = people.map(person => seats_of(person, panels))
  1.0 / maximize(panels.map(_ => 1.0), rows, people.map(_ => 1.0)).0.sum()
}

// Whether some lottery keeps to the cap, and gives the floor to everyone who's on a panel. It tries
// every way to give out the numbers that are left among these panels.
pub fn can_reach(
  panels: [List<Size>],
  left: Int,
  floor: Int,
  cap: Int,
  chances: Map<Size, Int>,
) -> Bool {
  if chances.any((_, chance) => chance > cap or chance + left < floor) { return false }
  if left == 0 { return true }
  for at, members in panels {
    var after = copy chances
    for person in members { after.increment(person) }
    if can_reach(panels[at..], left - 1, floor, cap, after) { return true }
  }

  false
}

fn seats_of(person: Size, panels: [List<Size>]) -> List<F64> {
  panels.map(panel => if panel.has(person) { 1.0 } else { 0.0 })
}

// The most that everyone without a share can have, while the others keep theirs. The columns are
// the panels' weights, the level, and the part of the shares that's kept. That part starts at 0,
// and is worth so much that it ends at 1.
fn highest_level(
  panels: [List<Size>],
  people: [Size],
  shares: [F64?],
  cap: F64,
) -> (F64, List<F64>) {
  var rows = List<List<F64>>()
  for at, person in people {
    seats = seats_of(person, panels).map(seat => -seat)
    rows.push(seats + if shares[at] is some(share) { [0.0, share] } else { [1.0, 0.0] })
  }

  nothing = panels.map(_ => 0.0)
  rows += [panels.map(_ => 1.0) + [0.0, 0.0], nothing + [0.0, 1.0]]
  var limits = people.map(_ => 0.0) + [1.0, 1.0]
  if cap < 1.0 {
    // Every number has to be used, although the cap would be easier to keep with fewer.
    rows += people.map(person => seats_of(person, panels) + [0.0, 0.0])
    rows.push(panels.map(_ => -1.0) + [0.0, 1.0])
    limits += people.map(_ => cap) + [0.0]
  }

  (amounts, prices) = maximize(nothing + [1.0, 1000.0], rows, limits)
  (simplest_fraction(amounts[panels.size]), prices)
}

// A level is a fraction, and any rounding error in it would be multiplied by the later levels.
fn simplest_fraction(near: F64) -> F64 {
  for parts in 1..100_000 {
    fraction = (near * F64(parts)).round() / F64(parts)
    if (fraction - near).abs() < epsilon { return fraction }
  }

  panic("a small pool's levels are simple fractions")
}

// The textbook simplex method, with Bland's rule. Each row's sum is at most its limit. Returns each
// column's amount in the best solution, and each row's price.
fn maximize(values: [F64], rows: [List<F64>], limits: [F64]) -> (List<F64>, List<F64>) {
  var tableau = List.filled_by(rows.size, i => {
    rows[i] + List.filled_by(rows.size, j => if i == j { 1.0 } else { 0.0 }) + [limits[i]]
  })

  tableau.push(values.map(value => -value) + List.filled(rows.size + 1, 0.0))
  var basis = List.filled_by(rows.size, i => values.size + i)
  last = values.size + rows.size
  while tableau[rows.size][..last].find_where(cost => cost < -1e-7) is some(column) {
    limiting = List.filled_by(rows.size, i => i).filter(i => tableau[i][column] > 1e-7)
    ratios = tableau.map(row => row[last] / row[column])
    least = limiting.map(i => ratios[i]).min() else panic("the level has a limit")
    leaving = limiting.filter(i => ratios[i] < least + epsilon).min_by(i => basis[i])
      else panic("some row has the least ratio")

    pivot = tableau[leaving].map(entry => entry / tableau[leaving][column])
    for edit row in tableau {
      factor = row[column]
      for j in 0..=last { row[j] -= factor * pivot[j] }
    }

    tableau[leaving] = pivot
    basis[leaving] = column
  }

  var amounts = List.filled(last, 0.0)
  for row, column in basis { amounts[column] = tableau[row][last] }
  (copy amounts[..values.size], copy tableau[rows.size][values.size..last])
}

test "the rival raises the lowest shares first, and then the others" {
  // 0, 1 and 2 share one seat, and 3 and 4 share the other.
  shares = fairest_shares([[0, 3], [1, 3], [2, 3], [2, 4], [1, 4]])
  expect shares.map(share => share.to_fixed(3)).join(" ") == "0.333 0.333 0.333 0.500 0.500"
}

test "the rival keeps to a cap, and knows the least that can be met" {
  panels: List<List<Size>> = [[1, 2], [0, 3], [0, 4]]
  expect least_cap(panels) == 0.5
  shares = fairest_shares(panels, 0.6)
  expect shares.map(share => share.to_fixed(3)).join(" ") == "0.300 0.300 0.400 0.400 0.600"
}
