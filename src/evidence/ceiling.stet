// A limit on the lowest chance in any lottery. If a tariff affords every panel, then a lottery's
// panels have only so much allowance between them, and each number that seats someone uses some up.
import ../pool { times_seated }
import ./eligibility { Eligibility }
import ./rules { Case, Limit }
import ./tariff { Tariff }

// The weights are those of the quotas that hold the lowest chances down. Poor ones, or none, only
// make the ceiling higher.
pub fn find_ceiling(eligibility: Eligibility, numbers: Size, weights: [F64]) -> Int {
  claim eligibility.rules.pool.is_ceiling(numbers, result)

  rules = eligibility.rules
  without_unfit = Case { caps: [Limit(eligibility.unfit.keys(), 0)] }
  prove every members: List<Text> {
    if rules.pool.is_valid_panel(members) { rules.admits(without_unfit, members) }
  }

  by_quotas = ceiling_by(Tariff(rules, without_unfit, weights), eligibility, numbers)
  fullest = rules.households.max_by(home => home.people.count(id => eligibility.fit.has(id)))
    else return by_quotas
  min(by_quotas, ceiling_by(Tariff.of_cap(fullest), eligibility, numbers))
}

fn ceiling_by(tariff: Tariff, eligibility: Eligibility, numbers: Size) -> Int {
  proved require every members: List<Text> {
    if eligibility.rules.pool.is_valid_panel(members) { tariff.affords(members) }
  }

  claim eligibility.rules.pool.is_ceiling(numbers, result)

  fit = eligibility.fit.keys()
  var cost_of_all: i128 = 0
  for id in fit { cost_of_all += tariff.cost(id) }
  if cost_of_all <= 0 or not tariff.has_no_negative_cost() { return numbers }

  ceiling = (tariff.allowance * numbers).floor_div(cost_of_all)
  if ceiling >= numbers { return numbers }

  prove every draws: List<List<Text>> {
    if eligibility.rules.pool.is_lottery(numbers, draws) {
      any id in fit { times_seated(draws, id) <= ceiling }
    }
  } by {
    seats_use_allowance(tariff, fit, draws)
    someone_has_at_most(tariff, fit, draws, ceiling)
  }

  Int(ceiling)
}

// What the seats that these people get would cost.
spec fn spent(tariff: Tariff, ids: [Text], draws: [List<Text>]) -> Int {
  ids.sum(id => tariff.cost(id) * times_seated(draws, id))
}

proof fn someone_has_at_most(tariff: Tariff, ids: [Text], draws: [List<Text>], most: Int) {
  require every id: Text { tariff.cost(id) >= 0 }
  require spent(tariff, ids, draws) < (most + 1) * ids.sum(id => tariff.cost(id))
  claim any id in ids { times_seated(draws, id) <= most }
}

proof fn seats_use_allowance(tariff: Tariff, ids: [Text], draws: [List<Text>]) {
  require every id: Text { tariff.cost(id) >= 0 }
  require are_distinct(ids), every members in draws { tariff.affords(members) }
  claim spent(tariff, ids, draws) <= tariff.allowance * draws.size

  last = draws.last() else return
  earlier = draws[..draws.size - 1]
  seats_use_allowance(tariff, ids, earlier)
  spent_on_one_more(tariff, ids, earlier, last)
  part_of_bill(tariff, ids, last)
}

spec fn spent_on(tariff: Tariff, ids: [Text], members: [Text]) -> Int {
  ids.sum(id => if members.has(id) { tariff.cost(id) } else { 0 })
}

proof fn spent_on_one_more(tariff: Tariff, ids: [Text], draws: [List<Text>], members: List<Text>) {
  claim spent(tariff, ids, draws + [members])
    == spent(tariff, ids, draws) + spent_on(tariff, ids, members)

  if ids.size > 0 {
    spent_on_one_more(tariff, ids[..ids.size - 1], draws, members)
  }
}

proof fn part_of_bill(tariff: Tariff, ids: [Text], members: [Text]) {
  require are_distinct(ids), every id: Text { tariff.cost(id) >= 0 }
  claim spent_on(tariff, ids, members) <= tariff.bill(members)

  last = ids.last() else return
  earlier = ids[..ids.size - 1]
  match members.find(last) {
    some(at) => {
      others = members.without(at)
      part_of_bill(tariff, earlier, others)
      sum_same(
        earlier,
        id => if members.has(id) { tariff.cost(id) } else { 0 },
        id => if others.has(id) { tariff.cost(id) } else { 0 },
      )
    }
    none => part_of_bill(tariff, earlier, members)
  }
}

spec fn are_distinct(ids: [Text]) -> Bool {
  every i in 0..ids.size {
    every j in 0..i { ids[i] != ids[j] }
  }
}
