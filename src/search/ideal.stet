// The fairest chances that there could be if panels could hold fractions of people: the lowest is
// as high as it can be, then the next lowest, and so on (leximin). No real lottery does better, and
// with a pool of any size there's usually one that does as well.
import random { Rng }
import ../evidence/argument { Bound }
import ./budget { Budget }
import ./cap { Cap }
import ./cover { Standing }
import ./fractions { Filling, Fractions, Squeeze }
import ./model { Model }
import ./simplex { tolerance }

// Far more than a level's rounding error. It isn't taken off the shares, where later levels would
// multiply it until it passed for an obstacle.
const margin = 1e-10

pub data Ideal {
  // Each person's chance, from 0 to the cap. It's 0 for those who weren't placed, and for those
  // whom the cap leaves no room for.
  shares: List<F64>,
  // What holds the lowest chance down, as far as the budget let that be found. There's none if it's
  // a household, or the cap itself.
  squeeze: Squeeze? = none,
  // Whether the higher shares are only a guess, as the levels couldn't be finished.
  is_guessed: Bool = false,
}

// A chance, and the people who stop everyone who's still rising from having more.
data Level { share: F64, stuck: List<Size>, squeeze: Squeeze? = none, is_reached: Bool = false }

pub fn ideal_chances(
  model: Model,
  standings: [Standing],
  cap: Cap,
  edit rng: Rng,
  edit budget: Budget,
) -> Ideal {
  var fractions = Fractions(standings)
  raise_levels(model, standings, cap, floors => {
    fractions.fill(model, floors, cap, edit rng, edit budget)
  })
}

// Raises everyone's chance together, and leaves people behind as they get stuck. `fill` says
// whether everyone can have their floor within the cap.
pub fn raise_levels(
  model: Model,
  standings: [Standing],
  cap: Cap,
  fill: fn([F64]) -> Filling,
) -> Ideal {
  var is_rising = standings.map(standing => standing == :placed)
  var ideal = Ideal { shares: standings.map(_ => 0.0) }, is_lowest = true
  while is_rising.has(true) {
    level = next_level(model, ideal.shares, is_rising, cap, fill)
    if is_lowest { ideal.squeeze = level.squeeze }
    is_lowest = false
    if not level.is_reached {
      share_the_rest(edit ideal.shares, is_rising, model.panel_size, cap)
      ideal.is_guessed = true
      break
    }

    for person in level.stuck {
      ideal.shares[person] = level.share
      is_rising[person] = false
    }
  }

  ideal
}

// The evidence for a ceiling in what holds the lowest chance down within this cap. With no cap, the
// quotas' weights say it all.
pub fn bounds_from(squeeze: Squeeze?, model: Model, cap: Cap) -> List<Bound> {
  found = squeeze else return []
  if cap.binds() { [found.bound(model)] } else { [:weighted(found.weights)] }
}

// The evidence for the ceiling that there would be with no cap.
pub fn uncapped_bounds(
  model: Model,
  standings: [Standing],
  numbers: Size,
  edit rng: Rng,
  edit budget: Budget,
) -> List<Bound> {
  cap = Cap.of_all(numbers)
  is_rising = standings.map(standing => standing == :placed)
  var fractions = Fractions(standings)
  level = next_level(model, standings.map(_ => 0.0), is_rising, cap, floors => {
    fractions.fill(model, floors, cap, edit rng, edit budget)
  })

  bounds_from(level.squeeze, model, cap)
}

// Starts too high, and comes down to the level at which each obstacle in turn would vanish. The
// shares of those who are rising are 0.
fn next_level(
  model: Model,
  shares: [F64],
  is_rising: [Bool],
  cap: Cap,
  fill: fn([F64]) -> Filling,
) -> Level {
  rising = model.everyone().filter(person => is_rising[person])
  var level = fullest_household(model, shares, is_rising)
  if cap.share() < level.share { level = Level { share: cap.share(), stuck: rising } }
  loop {
    floors = List.filled_by(shares.size, at => if is_rising[at] { level.share } else { shares[at] })
    squeeze = match fill(floors) {
      :filled => return Level { ..level, is_reached: true }
      :blocked(squeeze) => squeeze
      :unfinished => return level
    }

    stuck = rising.filter(person => squeeze.prices[person] > tolerance)
    var rate = 0.0
    for person in rising { rate += max(squeeze.prices[person], 0.0) }

    // Only rounding errors in the earlier levels can make an obstacle that lowering won't remove.
    if stuck.is_empty() { return level }
    share = level.share - squeeze.shortfall / rate
    if squeeze.shortfall < rate * (level.share - margin) {
      level = Level { share, stuck, squeeze }
    } else if cap.binds() and level.share > 0.0 and share > -margin {
      // The cap leaves these people no room at all.
      level = Level { share: 0.0, stuck, squeeze }
    } else {
      return level
    }
  }
}

// The level at which the first households use up their one seat.
fn fullest_household(model: Model, shares: [F64], is_rising: [Bool]) -> Level {
  var level = Level { share: F64.infinity(), stuck: [] }
  for household in model.households {
    rising = household.filter(person => is_rising[person])
    if rising.is_empty() { continue }
    share = (1.0 - household.sum(person => shares[person])) / F64(rising.size)
    if share < level.share - tolerance { level = Level { share, stuck: [] } }
    if share < level.share + tolerance { level.stuck += rising }
  }

  level
}

// A guess for when the levels can't be finished: an equal part of the seats that remain.
fn share_the_rest(edit shares: [F64], is_rising: [Bool], panel_size: Int, cap: Cap) {
  share = (F64(panel_size) - shares.sum()) / F64(is_rising.count(rising => rising))
  for at, rising in is_rising {
    if rising {
      shares[at] = if cap.binds() { min(share, cap.share()) } else { share }
    }
  }
}
