// The published lottery and its draw. Nothing here trusts the search: it checks each panel that's
// proposed, and counts the chances from the list itself.
import ./evidence/argument { Bound }
import ./evidence/ceiling { find_ceiling }
import ./evidence/eligibility { Eligibility }
import ./pool { Pool }

// How many numbers a lottery has. The search can't tell apart chances closer than a billionth.
pub type Numbers = Int where 1 <= it <= 1_000_000_000

// A panel, which is drawn by any number from `first_number` to `last_number`.
pub data Panel { first_number: Int, last_number: Int, members: List<Text> }

// Why a volunteer has no chance.
pub table Reason  | explanation: Str {
  fits_no_panel   | "no valid panel can include them"
  search_ran_out  | "the search budget ran out before a panel with them was found or ruled out"
  too_few_numbers | "they fit a valid panel, but there are too few numbers to include everyone"
  no_number_found | "they fit a valid panel, but the search found no number to spare for it"
  no_room_in_cap  | "they fit a valid panel, but the cap leaves no room for everyone"
}

pub type Lottery {
  pub readonly pool: Pool,
  // The numbers run from 0 to `numbers - 1`.
  pub readonly numbers: Numbers,
  // The most numbers that one volunteer may have. It's all of them if no cap was given.
  pub readonly cap: Numbers,
  pub readonly panels: List<Panel>,
  // For each volunteer, how many of the numbers would seat them.
  pub readonly chances: Map<Text, Int>,
  // The volunteers whom no number would seat.
  pub readonly left_out: Map<Text, Reason>,
  // No lottery of as many numbers within the cap gives more than this to everyone who fits a panel.
  // If the lowest chance is near it, a larger budget can do little for that one, but may even out
  // higher ones.
  pub readonly ceiling: Int,
}
  claim every panel in @panels { @pool.is_valid_panel(panel.members) }
  claim is_numbered(@panels, @numbers)
  claim every id: Text { @chances.has(id) == @pool.volunteers.has(id) }
  claim every id, chance in @chances { chance == numbers_seating(@panels, @numbers, id) }
  claim every _, chance in @chances { chance <= @cap }
  claim every id: Text { @left_out.has(id) == (@chances.get(id) == 0) }
  claim every id, reason in @left_out { is_true_of(@pool, @numbers, @cap, id, reason) }
  claim @pool.is_ceiling(@numbers, @cap, @ceiling)

// A panel that the search proposes, and how many numbers it should get.
pub data Proposal { members: List<Text>, weight: Numbers }

// Numbers the proposed panels in order.
pub fn publish(
  eligibility: Eligibility,
  numbers: Numbers,
  cap: Numbers,
  proposals: [Proposal],
  bounds: [Bound],
) -> Lottery {
  claim identical(result.pool, eligibility.rules.pool) and result.numbers == numbers
  claim result.cap == cap

  pool = eligibility.rules.pool
  panels = number_panels(pool, numbers, proposals)
  chances = count_chances(pool, panels)
  if chances.any((_, chance) => chance > cap) { panic("the search keeps to the cap") }
  ceiling = find_ceiling(eligibility, numbers, cap, bounds)
  uncapped = if cap == numbers {
    ceiling
  } else {
    find_ceiling(eligibility, numbers, numbers, bounds)
  }

  var left_out = Map<Text, Reason>()
  for id, chance in chances {
    if chance == 0 {
      left_out[id] = reason_if_left_out(eligibility, numbers, cap, ceiling, uncapped, id)
    }
  }

  prove every id, chance in chances { chance == numbers_seating(panels, numbers, id) } by {
    widths_count_numbers(panels, numbers, id)
  }

  Lottery { pool, numbers, cap, panels, chances, left_out, ceiling }
}

fn reason_if_left_out(
  eligibility: Eligibility,
  numbers: Numbers,
  cap: Numbers,
  ceiling: Int,
  uncapped_ceiling: Int,
  id: Text,
) -> Reason {
  proved require eligibility.rules.pool.is_ceiling(numbers, cap, ceiling)
  proved require eligibility.rules.pool.is_ceiling(numbers, numbers, uncapped_ceiling)
  claim is_true_of(eligibility.rules.pool, numbers, cap, id, result)

  if eligibility.unfit.has(id) { return :fits_no_panel }
  if not eligibility.fit.has(id) { return :search_ran_out }
  if uncapped_ceiling == 0 { return :too_few_numbers }
  if ceiling == 0 { :no_room_in_cap } else { :no_number_found }
}

fn number_panels(pool: Pool, numbers: Numbers, proposals: [Proposal]) -> List<Panel> {
  claim every panel in result { pool.is_valid_panel(panel.members) }
  claim is_numbered(result, numbers)

  var panels = List<Panel>(), next = 0
  for proposal in proposals {
    invariant is_numbered(panels, next)

    if not pool.allows(proposal.members) { panic("the search only proposes valid panels") }
    last_number = next + proposal.weight - 1
    panels.push(Panel { first_number: next, last_number, members: proposal.members })
    next = last_number + 1
  }

  if next != numbers { panic("the search hands out exactly the lottery's numbers") }
  panels
}

fn count_chances(pool: Pool, panels: [Panel]) -> Map<Text, Int> {
  proved require every panel in panels { pool.is_valid_panel(panel.members) }
  claim every id: Text { result.has(id) == pool.volunteers.has(id) }
  claim every id, chance in result { chance == total_width(panels, id) }

  var chances = Map<Text, Int>()
  for id, _ in pool.volunteers { chances[id] = 0 }
  for panel in panels {
    credit_members(edit chances, panel.members, panel.last_number - panel.first_number + 1)
  }

  chances
}

fn credit_members(edit chances: Map<Text, Int>, members: [Text], width: Int) {
  proved require every id in members { chances.has(id) }
  proved require every i in 0..members.size {
    every j in 0..i { members[i] != members[j] }
  }

  claim every id: Text { chances.has(id) == (old chances).has(id) }
  claim every id, chance in chances {
    chance == (old chances)[id] + if members.has(id) { width } else { 0 }
  }

  for at, member in members {
    invariant every id: Text { chances.has(id) == (old chances).has(id) }
    invariant every id, chance in chances {
      chance == (old chances)[id] + if members[..at].has(id) { width } else { 0 }
    }

    chances[member] += width
  }
}

pub type DrawError = no_such_number(number: Int, numbers: Int) | not_announced(Text)

DrawError is Shown {
  fn text(self) -> Text {
    match self {
      :no_such_number(number, numbers) => "{number} isn't one of the numbers 0 to {numbers - 1}"
      :not_announced(id) => "{id} has no chance, and has to be named before the draw"
    }
  }
}

// Returns the panel that's listed beside a number. The organizers pick that number at random, after
// they've published the list. `announced` is the volunteers whom they've named as having no chance,
// and has to include everyone in `left_out`.
pub fn Lottery.draw(self, number: Int, announced: [Text] = []) -> Panel fails DrawError {
  claim never panics
  claim succeeds == (0 <= number < @numbers and every id, _ in @left_out { announced.has(id) })
  claim if succeeds { @panels.has(result) and holds(result, number) }
  claim if succeeds {
    every panel in @panels {
      if holds(panel, number) { panel == result }
    }
  }

  claim if succeeds {
    every id: Text { result.members.has(id) == seats(@panels, number, id) }
  }

  // Nobody misses out unawares: whoever wasn't named could have been drawn.
  claim if succeeds {
    every id, _ in @pool.volunteers {
      announced.has(id) or numbers_seating(@panels, @numbers, id) > 0
    }
  }

  if not (0 <= number < @numbers) { fail :no_such_number(number, @numbers) }
  named = Set.of(announced)
  for id, _ in @left_out {
    if not named.has(id) { fail :not_announced(id) }
  }

  // The numbering has no gap, so the search below always finds a panel.
  proof number_is_held(@panels, @numbers, number)
  @panels.first_where(panel => panel.first_number <= number <= panel.last_number)
    else panic("every number has a panel")
}

// Whether a reason is right. The numbers are too few if every lottery of them leaves out someone
// who fits a panel, and the cap leaves no room if every lottery within it does.
pub spec fn is_true_of(pool: Pool, numbers: Int, cap: Int, id: Text, reason: Reason) -> Bool {
  match reason {
    :fits_no_panel => not pool.has_panel_with(id)
    :too_few_numbers => pool.has_panel_with(id) and pool.is_ceiling(numbers, numbers, 0)
    :no_room_in_cap => pool.has_panel_with(id) and pool.is_ceiling(numbers, cap, 0)
    :no_number_found => pool.has_panel_with(id)
    :search_ran_out => true
  }
}

// The panels share out the numbers below `end` in order, with no gap and no overlap.
pub spec fn is_numbered(panels: [Panel], end: Int) -> Bool {
  end == next_number(panels, panels.size)
    and (every i, panel in panels { panel.first_number == next_number(panels, i) })
    and (every panel in panels { 0 <= panel.first_number <= panel.last_number < end })
    and every i, panel in panels {
      every j in 0..i { panels[j].last_number < panel.first_number }
    }
}

pub spec fn next_number(panels: [Panel], at: Int) -> Int {
  if 0 < at <= panels.size { panels[at - 1].last_number + 1 } else { 0 }
}

pub spec fn holds(panel: Panel, number: Int) -> Bool {
  panel.first_number <= number <= panel.last_number
}

// Whether a volunteer is on the panel that's listed beside a number.
pub spec fn seats(panels: [Panel], number: Int, id: Text) -> Bool {
  any panel in panels { holds(panel, number) and panel.members.has(id) }
}

// A volunteer's share of the numbers, found by trying each one.
pub spec fn numbers_seating(panels: [Panel], end: Int, id: Text) -> Int {
  range_list(0, end).count(number => seats(panels, number, id))
}

spec fn total_width(panels: [Panel], id: Text) -> Int {
  panels.sum(panel => {
    if panel.members.has(id) { panel.last_number - panel.first_number + 1 } else { 0 }
  })
}

proof fn number_is_held(panels: [Panel], end: Int, number: Int) {
  require is_numbered(panels, end), 0 <= number < end
  claim any panel in panels { holds(panel, number) }

  last = panels[panels.size - 1]
  if number < last.first_number {
    number_is_held(panels[..panels.size - 1], last.first_number, number)
  }
}

// Adding up the widths of a volunteer's panels gives the same answer as trying each number.
proof fn widths_count_numbers(panels: [Panel], end: Int, id: Text) {
  require is_numbered(panels, end)
  claim total_width(panels, id) == numbers_seating(panels, end, id)

  last = panels.last() else return
  earlier = panels[..panels.size - 1]
  start = last.first_number
  widths_count_numbers(earlier, start, id)
  count_same(range_list(0, start), n => seats(panels, n, id), n => seats(earlier, n, id))
  count_same(range_list(start, end), n => seats(panels, n, id), _ => last.members.has(id))
}
