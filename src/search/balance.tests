import random { Rng }
import ../samples { town }
import ./cover { cover_everyone }
import ./finder { find_with_restarts }
import ./ideal { ideal_chances }

const no_cap = Cap.of_all(10_000)

// The ideal shares, and a mix that has come as close to them as a short search can.
fn fair_start(model: Model, edit rng: Rng) -> (List<F64>, Mix)? {
  var budget = Budget(8000)
  prices = model.people.map(_ => 0.0)
  :found(first) =
    find_with_restarts(model, Terms {}, prices, edit rng, edit budget) else return none
  cover = cover_everyone(model, first, edit rng, edit budget)
  ideal = ideal_chances(model, cover.standings, no_cap, edit rng, edit budget).shares
  start = Mix(model.people.size, cover.panels, 10_000)
  mix = balance(model, start, ideal, no_cap, edit rng, edit budget)
  (ideal, mix)
}

test "wherever the budget ends, no chance falls far unless a lower one has really gained" {
  set_time_limit(120s)
  for seed in 0..30 {
    var rng = random.new(seed)
    shape = List.filled_by(rng.between(2, 3), _ => rng.between(2, 5))
    pool = town(rng.between(45, 70), rng.between(6, 12), shape, rng.below(2), seed)
    model = Model(pool, pool.quotas)
    (ideal, start) = fair_start(model, edit rng) else continue
    var budget = Budget(rng.between(50_000, 300_000))
    before = start.chances.filter(chance => chance > 0).sorted()
    after = balance(model, start, ideal, no_cap, edit rng, edit budget).chances
      .filter(c => c > 0)
      .sorted()
    expect after.size == before.size and after[0] >= before[0]
    if after[0] > before[0] { continue }
    for rank, chance in after {
      if chance > before[rank] + 2 { break }
      expect chance >= before[rank] - 50
    }
  }
}
