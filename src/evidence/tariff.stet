// Adds up multiples of a pool's limits, which gives each volunteer a cost, and an allowance that no
// panel's costs exceed. That's so for any multiples, so the search may work them out in floating
// point: a rounding error can make the sum less useful, but can't make it false.
import ./rules { Case, Limit, Rules }

// The largest weight is scaled to this. That keeps nearly all of a float's precision, and leaves
// room in an i128 to multiply by any quota.
const largest_rate = 1 << 50

// A price of 1 is scaled to this, which leaves room for weights that are far larger.
const price_unit = 1 << 48

pub type Tariff { pub readonly costs: Map<Text, i128> = Map(), pub readonly allowance: i128 = 0 }

// There's a weight for each of the rules' rows. A positive one leans on its minimum, and a negative
// one on its maximum.
pub fn Tariff.new(rules: Rules, case: Case, weights: [F64]) -> Tariff {
  claim every members: List<Text> {
    if rules.admits(case, members) { result.affords(members) }
  }

  Tariff.above(Tariff {}, rules, case, whole_rates(weights))
}

// Tries to make each person cost at least what they do in `prices`.
fn Tariff.above(prices: Tariff, rules: Rules, case: Case, rates: [Int]) -> Tariff {
  claim every members: List<Text> {
    if rules.admits(case, members) { result.affords(members) }
  }

  var tariff = Tariff {}
  for row, rate in rates {
    invariant every members: List<Text> {
      if rules.admits(case, members) { tariff.affords(members) }
    }

    if rate > 0 { tariff.charge(rules.rows.minimums[row], -rate) }
    if rate < 0 { tariff.charge(rules.rows.maximums[row], -rate) }
  }

  // The other limits' multiples follow from those. A later limit is stricter, so it goes first.
  tariff.lift_costs(case.maximums, prices)
  tariff.lift_costs(rules.households, prices)
  tariff.lower_costs(case.minimums, prices)
  tariff
}

pub fn Tariff.of_maximum(maximum: Limit) -> Tariff {
  claim every members: List<Text> {
    if maximum.taken(members) <= maximum.seats { result.affords(members) }
  }

  var tariff = Tariff {}
  tariff.charge(maximum, 1)
  tariff
}

// The prices are from -1 to 1. The allowance starts too low for any panel, for `widen` to raise.
pub fn Tariff.of_prices(prices: Map<Text, F64>) -> Tariff {
  var tariff = Tariff { allowance: -1 }
  for id, price in prices {
    tariff.costs[id] = in_price_units(price)
    tariff.allowance += min(in_price_units(price), 0)
  }

  tariff
}

// Raises the allowance until it affords every panel of a case, or returns false if the weights
// don't show how far that is. They're on the same scale as the prices were.
pub fn Tariff.widen(edit self, rules: Rules, case: Case, weights: [F64]) -> Bool {
  claim every members: List<Text> {
    if (old self).affords(members) or (result and rules.admits(case, members)) { @affords(members) }
  }

  dearer = Tariff.above(self, rules, case, weights.map(weight => in_price_units(weight)))
  if not @costs_no_more_than(dearer) { return false }

  // Nobody costs more here, so the dearer tariff's allowance is enough for this one too.
  prove every members: List<Text> { @bill(members) <= dearer.bill(members) } by {
    sum_le(members, id => @cost(id), id => dearer.cost(id))
  }

  @allowance = max(@allowance, dearer.allowance)
  true
}

fn Tariff.costs_no_more_than(self, other: Tariff) -> Bool {
  claim if result {
    every id: Text { @cost(id) <= other.cost(id) }
  }

  @costs.all((id, cost) => cost <= other.cost(id))
    and other.costs.all((id, cost) => @cost(id) <= cost)
}

fn in_price_units(value: F64) -> Int {
  (value * F64(price_unit)).round().to_int(-(1 << 62), 1 << 62) else 0
}

fn whole_rates(weights: [F64]) -> List<Int> {
  largest = weights.map(weight => weight.abs()).max() else return []
  weights.map(weight => {
    (weight / largest * F64(largest_rate)).round().to_int(-largest_rate, largest_rate) else 0
  })
}

// Uses each maximum to bring its people's costs up to their prices.
fn Tariff.lift_costs(edit self, maximums: [Limit], prices: Tariff) {
  claim every members: List<Text> {
    if (old self).affords(members)
        and every maximum in maximums { maximum.taken(members) <= maximum.seats } {
      @affords(members)
    }
  }

  for maximum in reverse maximums {
    lowest = @lowest_markup(maximum, prices)
    if lowest < 0 { @charge(maximum, -lowest) }
  }
}

// Uses each minimum to take what its people are sure to cost, above their prices, off the
// allowance.
fn Tariff.lower_costs(edit self, minimums: [Limit], prices: Tariff) {
  claim every members: List<Text> {
    if (old self).affords(members)
        and every minimum in minimums { minimum.taken(members) >= minimum.seats } {
      @affords(members)
    }
  }

  for minimum in reverse minimums {
    lowest = @lowest_markup(minimum, prices)
    if lowest > 0 { @charge(minimum, -lowest) }
  }
}

fn Tariff.lowest_markup(self, limit: Limit, prices: Tariff) -> i128 {
  limit.people.map(id => @cost(id) - prices.cost(id)).min() else 0
}

pub fn Tariff.cost(self, id: Text) -> i128 { @costs.get(id) else 0 }

// Adds a multiple of a limit. It should be positive for a maximum, and negative for a minimum.
fn Tariff.charge(edit self, limit: Limit, rate: i128) {
  claim every members: List<Text> {
    if (old self).affords(members) and rate * limit.taken(members) <= rate * limit.seats {
      @affords(members)
    }
  }

  for id in limit.people {
    invariant every other: Text {
      @cost(other)
        == (old self).cost(other)
          + if limit.people.has(other) and not _rest.has(other) { rate } else { 0 }
    }

    @costs.get_or_insert(id, 0) += rate
  }

  @allowance += rate * limit.seats
  prove every members: List<Text> {
    @bill(members) == (old self).bill(members) + rate * limit.taken(members)
  } by {
    bill_is_linear(old self, self, limit, rate, members)
  }
}

// Whether even a panel of nobody would cost too much, so that every panel does.
pub fn Tariff.affords_no_panel(self) -> Bool {
  claim if result {
    every members: List<Text> { not @affords(members) }
  }

  @allowance < 0 and @has_no_negative_cost()
}

fn Tariff.has_no_negative_cost(self) -> Bool { @costs.all((_, cost) => cost >= 0) }

pub spec fn Tariff.bill(self, members: [Text]) -> Int { members.sum(id => @cost(id)) }

pub spec fn Tariff.affords(self, members: [Text]) -> Bool { @bill(members) <= @allowance }

proof fn bill_is_linear(before: Tariff, after: Tariff, limit: Limit, rate: Int, members: [Text]) {
  require every id: Text {
    after.cost(id) == before.cost(id) + if limit.people.has(id) { rate } else { 0 }
  }

  claim after.bill(members) == before.bill(members) + rate * limit.taken(members)

  if members.size > 0 {
    bill_is_linear(before, after, limit, rate, members[..members.size - 1])
  }
}
