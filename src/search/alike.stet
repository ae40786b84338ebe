// Gives equal chances to people whom the rules can't tell apart. That takes no search, since one of
// them can always take another's seat.
import ./mix { Mix }
import ./model { Model }

// Afterward, the chances of people of one kind differ by at most one number.
pub fn even_out(model: Model, edit mix: Mix) {
  for _, kind in model.everyone().group_by(person => model.people[person].kind) {
    even_out_kind(edit mix, kind.sorted_by(person => -mix.chances[person]))
  }
}

// The people are in order from the highest chance, and the first of them keep any odd numbers.
fn even_out_kind(edit mix: Mix, people: [Size]) {
  total = people.sum(person => mix.chances[person])
  dues = List.filled_by(people.size, at => total / people.size + Int(at < total % people.size))
  var giver = 0
  for at, taker in people {
    while mix.chances[taker] < dues[at] {
      while mix.chances[people[giver]] <= dues[giver] { giver += 1 }
      surplus = mix.chances[people[giver]] - dues[giver]
      hand_over(edit mix, people[giver], taker, min(surplus, dues[at] - mix.chances[taker]))
    }
  }
}

// Puts the taker in the giver's seat on one panel, for at most this many of its numbers.
fn hand_over(edit mix: Mix, giver: Size, taker: Size, most: Int) {
  from = mix.entries.find_where(entry => entry.members.has(giver) and not entry.members.has(taker))
    else panic("the giver has the higher chance, so some panel has them without the taker")
  members = mix.entries[from].members.map(person => if person == giver { taker } else { person })
  mix.shift(from, members.sorted(), min(most, mix.entries[from].weight))
}
