// Finds out what whole panels can do within a cap, where fractions of people may promise more. It
// weighs panels with a row for each kind, so it only suits a pool of few kinds.
import random { Rng }
import ../evidence/argument { Bound }
import ./alike { even_out }
import ./budget { Budget }
import ./cap { Cap }
import ./cover { Cover }
import ./mix { Mix }
import ./model { Model, Terms }
import ./weigh { Wants, Weigher, pivot_steps, rounding_tries }

pub type Kinds {
  weigher: Weigher,
  // For each kind's row, how many of its people are known to fit a panel.
  placed: List<Int>,
}

pub fn Kinds.new(model: Model, cover: Cover) -> Kinds {
  rows: List<Size> =
    model.people.map(person => model.kin.position(person.kind) else panic("a kind has kin"))
  var placed = List.filled(model.kin.size, 0)
  for person, row in rows {
    if cover.standings[person] == :placed { placed[row] += 1 }
  }

  excluded = model.everyone().filter(person => cover.standings[person] == :ruled_out)
  Kinds { weigher: Weigher(rows, cover.panels, :thorough(Terms { excluded })), placed }
}

// Each row takes about one new panel, and so one program, which has about a pivot for each row.
pub fn Kinds.are_few(self, model: Model, budget: Budget) -> Bool {
  rows = @placed.size
  budget.left >= rows * rows * pivot_steps(model, rows, @weigher.known.size)
}

// What stops a lottery within the cap from giving this floor to everyone who's been placed. It's
// none if nothing does, or if the budget doesn't show it.
pub fn Kinds.obstacle(
  edit self,
  model: Model,
  floor: Int,
  cap: Cap,
  edit rng: Rng,
  edit budget: Budget,
) -> Bound? {
  if not @are_few(model, budget) { return none }
  :blocked(blockage) =
    @weigher.weigh(model, @wants(floor, cap), edit rng, edit budget) else return none
  model.bound(blockage.prices, blockage.argument)
}

// Any mix that's within the cap, however unfair.
pub fn Kinds.mix_within(
  edit self,
  model: Model,
  cap: Cap,
  edit rng: Rng,
  edit budget: Budget,
) -> Mix? {
  wants = @wants(0, cap)
  for _ in 0..rounding_tries {
    if not @are_few(model, budget) { break }
    :solved(solution) = @weigher.weigh(model, wants, edit rng, edit budget) else continue
    var mix = @weigher.round_off(model, wants, solution, edit rng, edit budget) else continue
    even_out(model, edit mix)
    if mix.is_within(cap) { return mix }
  }

  none
}

fn Kinds.wants(self, floor: Int, cap: Cap) -> Wants {
  Wants {
    floors: @placed.map(count => count * floor),
    caps: @weigher.sizes.map(size => size * cap.most),
    numbers: cap.numbers,
  }
}
