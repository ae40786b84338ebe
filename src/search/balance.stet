// Adjusts the weights of the listed panels, and collects new panels that help.
import random { Rng }
import ./aim { Aim }
import ./alike { even_out }
import ./budget { Budget, steps_for }
import ./cap { Cap }
import ./finder { find_panel, usual_steps }
import ./lower { lower_to_cap }
import ./mix { Mix }
import ./model { Model, Terms }
import ./moves { least_noise, least_price, reweighings_per_round, top_price }
import ./settle { settle, steps_to_settle }
import ./trade { steps_to_trade, trade_up }

// With this sharpness, the lowest chance in a move decides it.
const sharpest: i32 = 1 << 20

// A sharp aim comes first, as the budget may allow nothing more. But it stops at any mix that no
// one move improves, so then the search starts gently, and sharpens by degrees.
const sharpnesses: List<i32> = [sharpest, 4, 16, 64, 256, 1024, 4096, sharpest]

// Moves numbers between two panels at a time, and then with the steps that are left, settles a
// small pool's chances or trades a larger one's. The start has to be within the cap, and the result
// is too.
pub fn balance(
  model: Model,
  start: Mix,
  ideal: [F64],
  cap: Cap,
  edit rng: Rng,
  edit budget: Budget,
) -> Mix {
  saved = max(steps_to_settle(model, budget), steps_to_trade(model, start, budget))
  var mix = budget.at_most(budget.left - saved, (edit part) => {
    move_in_stages(model, start, ideal, cap, edit rng, edit part)
  })

  mix = settle(model, mix, cap, edit rng, edit budget)
    else after_trades(model, mix, ideal, cap, edit rng, edit budget)
  even_out(model, edit mix)
  mix
}

fn after_trades(
  model: Model,
  mix: Mix,
  ideal: [F64],
  cap: Cap,
  edit rng: Rng,
  edit budget: Budget,
) -> Mix {
  var traded = copy mix
  trade_up(model, edit traded, ideal, cap, edit rng, edit budget)

  // Trades upset the higher chances and mend them last, so ones that were cut off may not pay.
  if not budget.is_spent() or traded.improves_on(mix) { traded } else { mix }
}

// Heads for the ideal shares, which whole people can't always reach, and then lifts the lowest
// chances at the cost of higher ones. Returns the fairest mix that a stage began or ended with.
fn move_in_stages(
  model: Model,
  start: Mix,
  ideal: [F64],
  cap: Cap,
  edit rng: Rng,
  edit budget: Budget,
) -> Mix {
  var mix = head_for_ideal(model, start, ideal, cap, edit rng, edit budget)
  even_out(model, edit mix)
  var fairest = if mix.improves_on(start) { copy mix } else { copy start }
  equals = ideal.map(share => if share > 0.0 { 1.0 } else { 0.0 })
  for sharpness in sharpnesses {
    pursue(model, edit mix, Aim { targets: equals, sharpness, cap }, edit rng, edit budget)
    if mix.improves_on(fairest) { fairest = copy mix }
  }

  fairest
}

// Moves stall at a firm cap, since nothing shows where someone who's at it is needed most. So this
// lets chances go a little over, and then brings them back. Only if that fails is the cap kept
// firm.
fn head_for_ideal(
  model: Model,
  start: Mix,
  ideal: [F64],
  cap: Cap,
  edit rng: Rng,
  edit budget: Budget,
) -> Mix {
  aim = Aim { targets: ideal, sharpness: 1, cap }
  var mix = copy start
  budget.at_most(budget.left - budget.left / 4, (edit part) => {
    pursue(model, edit mix, Aim { ..aim, is_firm: false }, edit rng, edit part)
  })

  is_lowered = budget.at_most(budget.left / 2, (edit part) => {
    lower_to_cap(model, edit mix, cap, edit rng, edit part)
  })

  if is_lowered { return mix }
  mix = start
  budget.at_most(budget.left / 2, (edit part) => {
    pursue(model, edit mix, aim, edit rng, edit part)
  })

  mix
}

// Makes moves that serve the aim, until the budget is spent or many rounds in a row have found
// none.
fn pursue(model: Model, edit mix: Mix, aim: Aim, edit rng: Rng, edit budget: Budget) {
  var idle_rounds = 0
  while idle_rounds < 50 + mix.entries.size and not budget.is_spent() {
    focus = pick_focus(mix, aim, edit rng)
    idle_rounds += 1
    for _ in 0..reweighings_per_round {
      if budget.is_spent() or not reweigh(edit mix, aim, focus, edit budget) { break }
      idle_rounds = 0
    }

    // The worst panel has most to gain, but once it has failed, the others get a turn.
    from = if idle_rounds <= 1 {
      extremes(mix, aim, focus).worst
    } else {
      rng.below(mix.entries.size)
    }

    prices = prices_to_improve(mix, aim, focus, from, edit rng)
    excluded = model.everyone().filter(person => {
      aim.is_firm
        and mix.chances[person] >= aim.cap.most
        and not mix.entries[from].members.has(person)
    })

    finding = budget.at_most(usual_steps(model), (edit part) => {
      find_panel(model, Terms { excluded }, prices, edit rng, edit part)
    })

    if finding is :found(members) and try_move(edit mix, aim, from, members) { idle_rounds = 0 }
  }
}

// Prices can't span every need, so each round works on the people whose need is near one focus,
// where the price is 1. It's the greatest need half of the time, and otherwise anyone's.
fn pick_focus(mix: Mix, aim: Aim, edit rng: Rng) -> F64 {
  needs = aim.needs(mix.chances).filter(need => need > 0.0)
  focus = if rng.chance(0.5) { needs.max() } else { rng.choice(needs) }
  focus else panic("someone has a target")
}

// Those who are far needier than the focus get no price, as they have rounds of their own.
fn prices_near(mix: Mix, aim: Aim, focus: F64) -> List<F64> {
  worths = aim.needs(mix.chances).map(need => aim.worth(need, focus))
  worths.map(worth => if worth > top_price { 0.0 } else { worth })
}

data Extremes { worst: Size, best: Size }

// The listed panels with the lowest and highest total price.
fn extremes(mix: Mix, aim: Aim, focus: F64) -> Extremes {
  prices = prices_near(mix, aim, focus)
  totals = mix.entries.map(entry => entry.members.sum(person => prices[person]))
  Extremes {
    worst: totals.find_min_by(total => total) else panic("a mix has a panel"),
    best: totals.find_max_by(total => total) else panic("a mix has a panel"),
  }
}

fn reweigh(edit mix: Mix, aim: Aim, focus: F64, edit budget: Budget) -> Bool {
  seats = mix.entries.sum(entry => entry.members.size)
  budget.charge(steps_for(seats, mix.chances.size))
  Extremes { worst, best } = extremes(mix, aim, focus)
  try_move(edit mix, aim, worst, mix.entries[best].members)
}

// Prices for the best panel to give one of `from`'s numbers to.
fn prices_to_improve(mix: Mix, aim: Aim, focus: F64, from: Size, edit rng: Rng) -> List<F64> {
  var prices = prices_near(mix, aim, focus)

  // A member is priced by what they'd lose, and keeps their seat if nobody near the focus wants it.
  for person in mix.entries[from].members {
    loss = aim.worth(aim.need(person, mix.chances[person] - 1), focus)
    prices[person] = min(loss, top_price) + least_price
  }

  // The noise breaks ties, and is well below what one more number would do to a price.
  for person, chance in mix.chances {
    fall = prices[person] * min(F64(aim.sharpness) / F64(chance + 1), 1.0)
    prices[person] += rng.float() * (fall / 10.0 + least_noise)
  }

  prices
}

fn try_move(edit mix: Mix, aim: Aim, from: Size, to: [Size]) -> Bool {
  source = mix.entries[from]
  weight = aim.best_move(mix.chances, source.members, to, source.weight)
  if weight > 0 { mix.shift(from, to, weight) }
  weight > 0
}
