// What one more of the lottery's numbers is worth to each person, which steers the weights.
import ./cap { Cap }
import ./moves { outweighs }

// Added to a chance before dividing by it. It's small so that a first number outweighs any other.
const nudge = 1e-3

// Each number above a soft cap counts as this many more.
const excess_weight = 10

// A person's need is their target over their chance. A number for them is worth that need to the
// power of `sharpness`, so the higher that is, the more the neediest count against the rest.
pub data Aim {
  targets: [F64],
  sharpness: i32,
  cap: Cap,
  // No move may lift anyone above a firm cap. One may above a soft cap, but their need falls fast
  // there.
  is_firm: Bool = true,
}

pub fn Aim.need(self, person: Size, chance: Int) -> F64 {
  felt = chance + excess_weight * max(chance - @cap.most, 0)
  @targets[person] / (F64(felt) + nudge)
}

pub fn Aim.needs(self, chances: [Int]) -> List<F64> {
  List.filled_by(chances.size, person => @need(person, chances[person]))
}

// Relative to the worth at another need, since the power itself would soon overflow.
pub fn Aim.worth(self, need: F64, other_need: F64) -> F64 { (need / other_need).powi(@sharpness) }

// How many numbers, up to `most`, are worth moving from one panel to another.
pub fn Aim.best_move(self, chances: [Int], from: [Size], to: [Size], most: Int) -> Int {
  gainers = without(to, from)
  losers = without(from, to)
  var low = 1, high = most
  if @is_firm {
    for person in gainers { high = min(high, @cap.most - chances[person]) }
  }

  if high < 1 or not @next_number_pays(chances, gainers, losers, 0) { return 0 }

  // Each number pays less than the one before.
  while low < high {
    middle = (low + high) / 2
    if @next_number_pays(chances, gainers, losers, middle) {
      low = middle + 1
    } else {
      high = middle
    }
  }

  low
}

fn Aim.next_number_pays(self, chances: [Int], gainers: [Size], losers: [Size], moved: Int) -> Bool {
  gains = gainers.map(person => @need(person, chances[person] + moved))
  losses = losers.map(person => @need(person, chances[person] - moved - 1))
  greatest = (gains + losses).max() else return false
  gain = gains.sum(need => @worth(need, greatest))
  loss = losses.sum(need => @worth(need, greatest))
  outweighs(gain, loss)
}

// Both lists are in ascending order.
fn without(people: [Size], others: [Size]) -> List<Size> {
  var rest = List<Size>(), at = 0
  for person in people {
    while at < others.size and others[at] < person { at += 1 }
    if others.get(at) != person { rest.push(person) }
  }

  rest
}
