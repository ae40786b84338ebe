// The panels collected so far, and how many of the lottery's numbers each one has.

pub data Entry { members: List<Size>, weight: Int }

pub type Mix {
  pub readonly entries: List<Entry>,
  // For each person, the total weight of the panels that they're on.
  pub readonly chances: List<Int>,
}

// Shares the numbers evenly. If there are too few, the last panels are left out.
pub fn Mix.new(people: Size, panels: [List<Size>], numbers: Int) -> Mix {
  require panels.size > 0

  var mix = Mix { entries: [], chances: List.filled(people, 0) }
  for at, members in panels.first_items(numbers) {
    mix.give(members, numbers / panels.size + Int(at < numbers % panels.size))
  }

  mix
}

// Entries for the same panel become one.
pub fn Mix.of_entries(people: Size, entries: [Entry]) -> Mix {
  var weights = Map<List<Size>, Int>(), chances = List.filled(people, 0)
  for entry in entries {
    weights.get_or_insert(entry.members, 0) += entry.weight
    for person in entry.members { chances[person] += entry.weight }
  }

  Mix { entries: weights.map((members, weight) => Entry { members, weight }), chances }
}

pub fn Mix.numbers(self) -> Int { @entries.sum(entry => entry.weight) }

// Whether the lowest chance is higher, or if they tie, the next lowest, and so on.
pub fn Mix.is_fairer_than(self, other: Mix) -> Bool { @chances.sorted() > other.chances.sorted() }

fn Mix.give(edit self, members: [Size], weight: Int) {
  for person in members { @chances[person] += weight }
  match @entries.find_where(entry => entry.members == members) {
    some(at) => @entries[at].weight += weight
    none => @entries.push(Entry { members, weight })
  }
}

// Moves numbers from a listed panel to another panel, which is listed if it's new. A panel that's
// left with none is dropped.
pub fn Mix.shift(edit self, from: Size, to: [Size], weight: Int) {
  require 0 < weight <= @entries[from].weight

  @give(to, weight)
  for person in @entries[from].members { @chances[person] -= weight }
  @entries[from].weight -= weight
  if @entries[from].weight == 0 { _ = @entries.swap_remove(from) }
}
