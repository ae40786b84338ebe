// Gives equal chances to people whom the rules can't tell apart. That takes no search, since one of
// them can always take another's seat.
import ./mix { Entry, Mix }
import ./model { Model }

// A mix's entries, which may repeat a panel. No budget limits this work, and most of the seats may
// change hands, so it never looks through them all for someone's.
type Seating {
  entries: List<Entry> = [],
  // For each person, the positions of the entries that seat them.
  seats: List<List<Size>>,
}

// Afterward, the chances of people of one kind differ by at most one number.
pub fn even_out(model: Model, edit mix: Mix) {
  var seating = Seating { seats: model.people.map(_ => List<Size>()) }
  for entry in mix.entries { seating.add(entry) }
  for _, kind in model.everyone().group_by(person => model.people[person].kind) {
    seating.even_out_kind(kind.sorted_by(person => -mix.chances[person]), mix.chances)
  }

  mix = Mix.of_entries(model.people.size, seating.entries)
}

fn Seating.add(edit self, take entry: Entry) {
  for person in entry.members { @seats[person].push(@entries.size) }
  @entries.push(entry)
}

// The people are in order from the highest chance, and the first of them keep any odd numbers.
fn Seating.even_out_kind(edit self, people: [Size], chances: [Int]) {
  total = people.sum(person => chances[person])
  var surpluses = List.filled_by(people.size, at => {
    chances[people[at]] - total / people.size - Int(at < total % people.size)
  })

  var giver = 0
  for taker in 0..people.size {
    while surpluses[taker] < 0 {
      while surpluses[giver] <= 0 { giver += 1 }
      numbers = min(surpluses[giver], -surpluses[taker])
      @hand_over(people[giver], people[taker], numbers)
      surpluses[giver] -= numbers
      surpluses[taker] += numbers
    }
  }
}

// Puts the taker in the giver's seat for this many numbers.
fn Seating.hand_over(edit self, giver: Size, taker: Size, numbers: Int) {
  var left = numbers, with_both = List<Size>()
  while left > 0 {
    at = @seats[giver].pop()
      else panic("the giver has the higher chance, so some panel has them without the taker")
    if @entries[at].members.has(taker) {
      with_both.push(at)
      continue
    }

    Entry { members, weight } = @entries[at]
    moved = min(weight, left)
    swapped = members.map(person => if person == giver { taker } else { person }).sorted()
    if moved < weight { @add(Entry { members, weight: weight - moved }) }
    @entries[at] = Entry { members: swapped, weight: moved }
    @seats[taker].push(at)
    left -= moved
  }

  @seats[giver].append(with_both)
}
