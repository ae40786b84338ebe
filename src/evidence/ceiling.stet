// Limits on the lowest and the highest chance in any lottery. If a tariff affords every panel, then
// a lottery's panels have only so much allowance between them, and each number that seats someone
// uses some up. Someone whose cost is negative gives some back, but only as often as the cap
// allows.
import ../pool { keeps_to_cap, times_seated }
import ./argument { Bound }
import ./eligibility { Eligibility }
import ./rules { Case, Limit }
import ./tariff { Tariff }

// Poor bounds, or none, only make the ceiling higher.
pub fn find_ceiling(eligibility: Eligibility, numbers: Size, cap: Size, bounds: [Bound]) -> Int {
  claim eligibility.rules.pool.is_ceiling(numbers, cap, result)

  rules = eligibility.rules
  case = without_unfit(eligibility)
  var ceiling: Int = cap
  if rules.households.max_by(home => home.people.count(id => eligibility.fit.has(id)))
      is some(fullest) {
    ceiling = min(ceiling, ceiling_by(Tariff.of_maximum(fullest), eligibility, numbers, cap))
  }

  for bound in bounds {
    tariff = bound.tariff(rules, case) else continue
    ceiling = min(ceiling, ceiling_by(tariff, eligibility, numbers, cap))
  }

  ceiling
}

fn without_unfit(eligibility: Eligibility) -> Case {
  claim every members: List<Text> {
    if eligibility.rules.pool.is_valid_panel(members) { eligibility.rules.admits(result, members) }
  }

  Case { maximums: [Limit(eligibility.unfit.keys(), 0)] }
}

fn ceiling_by(tariff: Tariff, eligibility: Eligibility, numbers: Size, cap: Size) -> Int {
  proved require every members: List<Text> {
    if eligibility.rules.pool.is_valid_panel(members) { tariff.affords(members) }
  }

  claim eligibility.rules.pool.is_ceiling(numbers, cap, result)

  pool = eligibility.rules.pool
  ids = pool.volunteers.keys()
  charges = total_charge(tariff, eligibility.fit, ids)
  if charges <= 0 { return cap }

  ceiling = (tariff.allowance * numbers + total_rebate(tariff, ids) * cap).floor_div(charges)
  if ceiling >= cap { return cap }

  prove every draws: List<List<Text>> {
    if pool.is_lottery(numbers, draws) and keeps_to_cap(draws, cap) {
      any id in ids {
        eligibility.fit.has(id) and times_seated(draws, id) <= ceiling
      }
    }
  } by {
    seats_use_allowance(tariff, ids, draws)
    someone_has_at_most(tariff, eligibility.fit, ids, draws, cap, ceiling)
  }

  Int(ceiling)
}

// A chance above the cap that every lottery gives someone, if the bound shows one. Where the
// allowance is negative, those whose costs are negative have to make it up on every panel.
pub fn forced_chance(eligibility: Eligibility, numbers: Size, cap: Size, bound: Bound) -> Int? {
  claim if result is some(chance) {
    chance > cap and eligibility.rules.pool.forces_chance(numbers, chance)
  }

  tariff = try bound.tariff(eligibility.rules, without_unfit(eligibility))
  pool = eligibility.rules.pool
  ids = pool.volunteers.keys()
  rebates = total_rebate(tariff, ids)
  if rebates <= 0 { return none }

  chance = -(tariff.allowance * numbers).floor_div(rebates)
  if chance <= cap { return none }

  prove every draws: List<List<Text>> {
    if pool.is_lottery(numbers, draws) {
      any id in ids { times_seated(draws, id) >= chance }
    }
  } by {
    seats_use_allowance(tariff, ids, draws)
    someone_has_at_least(tariff, ids, draws, chance)
  }

  Int(chance)
}

// The positive costs of those who fit a panel.
fn total_charge(tariff: Tariff, fit: Set<Text>, ids: [Text]) -> i128 {
  claim result == ids.sum(id => charge(tariff, fit, id))

  var total: i128 = 0
  for id in ids {
    if fit.has(id) { total += max(tariff.cost(id), 0) }
  }

  total
}

// What everyone with a negative cost gives back.
fn total_rebate(tariff: Tariff, ids: [Text]) -> i128 {
  claim result == ids.sum(id => rebate(tariff, id))

  var total: i128 = 0
  for id in ids { total -= min(tariff.cost(id), 0) }
  total
}

spec fn charge(tariff: Tariff, fit: Set<Text>, id: Text) -> Int {
  if fit.has(id) and tariff.cost(id) > 0 { tariff.cost(id) } else { 0 }
}

spec fn rebate(tariff: Tariff, id: Text) -> Int {
  if tariff.cost(id) < 0 { -tariff.cost(id) } else { 0 }
}

// What the seats that these people get would cost.
spec fn spent(tariff: Tariff, ids: [Text], draws: [List<Text>]) -> Int {
  ids.sum(id => tariff.cost(id) * times_seated(draws, id))
}

proof fn someone_has_at_most(
  tariff: Tariff,
  fit: Set<Text>,
  ids: [Text],
  draws: [List<Text>],
  cap: Int,
  most: Int,
) {
  require keeps_to_cap(draws, cap)
  require spent(tariff, ids, draws) + cap * ids.sum(id => rebate(tariff, id))
    < (most + 1) * ids.sum(id => charge(tariff, fit, id))
  claim any id in ids { fit.has(id) and times_seated(draws, id) <= most }
}

proof fn someone_has_at_least(tariff: Tariff, ids: [Text], draws: [List<Text>], least: Int) {
  require spent(tariff, ids, draws) + (least - 1) * ids.sum(id => rebate(tariff, id)) < 0
  claim any id in ids { times_seated(draws, id) >= least }
}

proof fn seats_use_allowance(tariff: Tariff, ids: [Text], draws: [List<Text>]) {
  require are_distinct(ids)
  require every members in draws { tariff.affords(members) and is_part_of(members, ids) }
  claim spent(tariff, ids, draws) <= tariff.allowance * draws.size

  last = draws.last() else return
  earlier = draws[..draws.size - 1]
  seats_use_allowance(tariff, ids, earlier)
  spent_on_one_more(tariff, ids, earlier, last)
  whole_bill(tariff, ids, last)
}

spec fn spent_on(tariff: Tariff, ids: [Text], members: [Text]) -> Int {
  ids.sum(id => if members.has(id) { tariff.cost(id) } else { 0 })
}

proof fn spent_on_one_more(tariff: Tariff, ids: [Text], draws: [List<Text>], members: List<Text>) {
  claim spent(tariff, ids, draws + [members])
    == spent(tariff, ids, draws) + spent_on(tariff, ids, members)

  if ids.size > 0 {
    spent_on_one_more(tariff, ids[..ids.size - 1], draws, members)
  }
}

proof fn whole_bill(tariff: Tariff, ids: [Text], members: [Text]) {
  require are_distinct(ids), is_part_of(members, ids)
  claim spent_on(tariff, ids, members) == tariff.bill(members)

  last = ids.last() else return
  earlier = ids[..ids.size - 1]
  match members.find(last) {
    some(at) => {
      others = members.without(at)
      whole_bill(tariff, earlier, others)
      sum_same(
        earlier,
        id => if members.has(id) { tariff.cost(id) } else { 0 },
        id => if others.has(id) { tariff.cost(id) } else { 0 },
      )
    }
    none => whole_bill(tariff, earlier, members)
  }
}

spec fn is_part_of(members: [Text], ids: [Text]) -> Bool {
  are_distinct(members) and every id in members { ids.has(id) }
}

spec fn are_distinct(ids: [Text]) -> Bool {
  every i in 0..ids.size {
    every j in 0..i { ids[i] != ids[j] }
  }
}
