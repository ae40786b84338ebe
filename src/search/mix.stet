// The panels collected so far, and how many of the lottery's numbers each one has.
import ./cap { Cap }

// A loss is dear if it's more than one part in this many of the numbers.
const dear_part = 400

pub data Entry { members: List<Size>, weight: Int }

pub type Mix {
  pub readonly entries: List<Entry>,
  // For each person, the total weight of the panels that they're on.
  pub readonly chances: List<Int>,
}

// Shares the numbers evenly. If there are too few, the last panels are left out.
pub fn Mix.new(people: Size, panels: [List<Size>], numbers: Int) -> Mix {
  require panels.size > 0

  var mix = Mix { entries: [], chances: List.filled(people, 0) }
  for at, members in panels.first_items(numbers) {
    mix.give(members, numbers / panels.size + Int(at < numbers % panels.size))
  }

  mix
}

// Entries for the same panel become one.
pub fn Mix.of_entries(people: Size, entries: [Entry]) -> Mix {
  var weights = Map<List<Size>, Int>(), chances = List.filled(people, 0)
  for entry in entries {
    weights.get_or_insert(entry.members, 0) += entry.weight
    for person in entry.members { chances[person] += entry.weight }
  }

  Mix { entries: weights.map((members, weight) => Entry { members, weight }), chances }
}

pub fn Mix.numbers(self) -> Int { @entries.sum(entry => entry.weight) }

pub fn Mix.is_within(self, cap: Cap) -> Bool { @chances.all(chance => chance <= cap.most) }

// Whether the lowest chance is higher, or if they tie, the next lowest, and so on.
pub fn Mix.is_fairer_than(self, other: Mix) -> Bool { @chances.sorted() > other.chances.sorted() }

// The same, unless the fairer one pays dearly for its lead. To gain someone a single number, a
// search may upset all the higher chances, and not get to mend them.
pub fn Mix.improves_on(self, other: Mix) -> Bool {
  if @is_fairer_than(other) { not @pays_dearly(other) } else { other.pays_dearly(self) }
}

// Whether some chance is far below the other mix's, and no lower one has gained more than rounding
// could give it.
fn Mix.pays_dearly(self, other: Mix) -> Bool {
  theirs = other.chances.sorted()
  lowest = theirs.find_where(chance => chance > 0)
  numbers = @numbers()
  for rank, chance in @chances.sorted() {
    // Of 10,000 numbers that's two, but none for the lowest chance, and never over 1% of a chance.
    rounding = if rank == lowest { numbers / 100_000 } else { numbers.ceil_div(5000) }
    if chance - theirs[rank] > min(rounding, theirs[rank] / 100) { return false }
    if theirs[rank] - chance > numbers.ceil_div(dear_part) { return true }
  }

  false
}

fn Mix.give(edit self, members: [Size], weight: Int) {
  for person in members { @chances[person] += weight }
  match @entries.find_where(entry => entry.members == members) {
    some(at) => @entries[at].weight += weight
    none => @entries.push(Entry { members, weight })
  }
}

// Moves numbers from a listed panel to another panel, which is listed if it's new. A panel that's
// left with none is dropped.
pub fn Mix.shift(edit self, from: Size, to: [Size], weight: Int) {
  require 0 < weight <= @entries[from].weight

  @give(to, weight)
  for person in @entries[from].members { @chances[person] -= weight }
  @entries[from].weight -= weight
  if @entries[from].weight == 0 { _ = @entries.swap_remove(from) }
}
