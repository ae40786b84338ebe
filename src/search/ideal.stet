// The fairest chances that there could be if panels could hold fractions of people: the lowest is
// as high as it can be, then the next lowest, and so on (leximin). No real lottery does better, and
// with a pool of any size there's usually one that does as well.
import random { Rng }
import ./budget { Budget }
import ./cover { Standing }
import ./model { Model }
import ./simplex { Outcome, Simplex, tolerance }

// Far more than a level's rounding error. It isn't taken off the shares, where later levels would
// multiply it until it passed for an obstacle.
const margin = 1e-10

pub data Ideal {
  // Each person's chance, from 0 to 1. It's 0 for those who weren't placed.
  shares: List<F64>,
  // The rows' weights in what holds the lowest chance down, as far as the budget let that be found.
  // There are none if it's a household.
  weights: List<F64> = [],
}

// A chance, and the people who stop everyone who's still rising from having more.
data Level { share: F64, stuck: List<Size>, weights: List<F64> = [], is_reached: Bool = false }

// Raises everyone's chance together, and leaves people behind as they get stuck.
pub fn ideal_chances(
  model: Model,
  standings: [Standing],
  edit rng: Rng,
  edit budget: Budget,
) -> Ideal {
  var is_rising = standings.map(standing => standing == :placed)
  var is_allowed = model.program.choices.map(_ => true)
  for at, person in model.people { is_allowed[person.choice] = standings[at] != :ruled_out }

  var ideal = Ideal { shares: standings.map(_ => 0.0) }, is_lowest = true
  while is_rising.has(true) {
    level = next_level(model, is_allowed, ideal.shares, is_rising, edit rng, edit budget)
    if is_lowest { ideal.weights = level.weights }
    is_lowest = false
    if not level.is_reached {
      share_the_rest(edit ideal.shares, is_rising, model.panel_size)
      break
    }

    for person in level.stuck {
      ideal.shares[person] = level.share
      is_rising[person] = false
    }
  }

  ideal
}

// Starts too high, and comes down to the level at which each obstacle in turn would vanish. The
// shares of those who are rising are 0.
fn next_level(
  model: Model,
  is_allowed: [Bool],
  shares: [F64],
  is_rising: [Bool],
  edit rng: Rng,
  edit budget: Budget,
) -> Level {
  var level = fullest_household(model, shares, is_rising)
  loop {
    floors = List.filled_by(shares.size, at => if is_rising[at] { level.share } else { shares[at] })
    obstacle = match solve_above(model, is_allowed, floors, edit rng, edit budget) {
      :solved(_) => return Level { ..level, is_reached: true }
      :blocked(obstacle) => obstacle
      :unfinished => return level
    }

    var stuck = List<Size>(), rate = 0.0
    for at, person in model.people {
      if not is_rising[at] { continue }
      rate += obstacle.regrets[person.choice]
      if obstacle.regrets[person.choice] > tolerance { stuck.push(at) }
    }

    // Only rounding errors in the earlier levels can make an obstacle that lowering won't remove.
    if stuck.is_empty() or obstacle.shortfall >= rate * (level.share - margin) { return level }
    level = Level {
      share: level.share - obstacle.shortfall / rate,
      stuck,
      weights: obstacle.weights,
    }
  }
}

// The level at which the first households use up their one seat.
fn fullest_household(model: Model, shares: [F64], is_rising: [Bool]) -> Level {
  var level = Level { share: F64.infinity(), stuck: [] }
  for household in model.households {
    rising = household.filter(person => is_rising[person])
    if rising.is_empty() { continue }
    share = (1.0 - household.sum(person => shares[person])) / F64(rising.size)
    if share < level.share - tolerance { level = Level { share, stuck: [] } }
    if share < level.share + tolerance { level.stuck += rising }
  }

  level
}

// Gives each person their floor, and tries to fill the panel from what's left.
fn solve_above(
  model: Model,
  is_allowed: [Bool],
  floors: [F64],
  edit rng: Rng,
  edit budget: Budget,
) -> Outcome {
  var capacities = copy model.capacities, totals = copy model.totals
  for at, person in model.people {
    choice = model.program.choices[person.choice]
    capacities[choice.group] -= floors[at]
    for row in choice.rows { totals[row] -= floors[at] }
  }

  // Any solution will do, so the prices only break ties.
  prices = model.program.choices.map(_ => rng.float())
  var simplex = Simplex(model.program, capacities, totals, prices, is_allowed)
  simplex.solve(model.program, edit budget)
}

// A guess for when the levels can't be finished: an equal part of the seats that remain.
fn share_the_rest(edit shares: [F64], is_rising: [Bool], panel_size: Int) {
  share = (F64(panel_size) - shares.sum()) / F64(is_rising.count(rising => rising))
  for at, rising in is_rising {
    if rising { shares[at] = share }
  }
}
