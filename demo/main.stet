// A town seats a panel of six. Its older residents volunteered far more than its younger ones.
import sortition { Lottery, Pool, Quota, Volunteer }

fn volunteer(id: Text, age: Text, area: Text, household: Text? = none) -> Volunteer {
  Volunteer { id, traits: Map.of_pairs([("age", age), ("area", area)]), household }
}

fn town() -> Pool {
  volunteers = [
    volunteer("Ada", "under 40", "center"),
    volunteer("Ben", "under 40", "center", household: "2 Mill Lane"),
    volunteer("Cleo", "under 40", "hills"),
    volunteer("Dev", "under 40", "center"),
    volunteer("Edith", "40 and up", "center", household: "2 Mill Lane"),
    volunteer("Farid", "40 and up", "center"),
    volunteer("Greta", "40 and up", "center"),
    volunteer("Hugo", "40 and up", "center"),
    volunteer("Ines", "40 and up", "center"),
    volunteer("Jonas", "40 and up", "center"),
    volunteer("Kay", "40 and up", "hills", household: "High Farm"),
    volunteer("Luis", "40 and up", "hills", household: "High Farm"),
    volunteer("Mina", "40 and up", "hills"),
    volunteer("Noor", "under 40", "out of town"),
  ]

  quotas = [
    Quota { category: "age", value: "under 40", min: 2, max: 4 },
    Quota { category: "age", value: "40 and up", min: 2, max: 4 },
    Quota { category: "area", value: "center", min: 3, max: 4 },
    Quota { category: "area", value: "hills", min: 2, max: 3 },
    Quota { category: "area", value: "out of town", min: 0, max: 0 },
  ]

  Pool(volunteers, quotas, 6)
}

// Returns the ids of those who were named as having no chance.
fn publish(lottery: Lottery) -> List<Text> {
  Console.print("Numbers  Panel")
  for panel in lottery.panels {
    numbers = "{panel.first_number.zero_pad(3)}-{panel.last_number.zero_pad(3)}"
    Console.print("{numbers}  {panel.members.join(", ")}")
  }

  Console.print("\nChances in {lottery.numbers}")
  for id, chance in lottery.chances { Console.print("{id.pad_end(6)} {chance}") }
  for id, reason in lottery.left_out { Console.print("{id} has no chance: {reason.explanation}") }
  lottery.left_out.keys()
}

fn main() {
  pool = town()

  // The seed only steers the search, so it can be published along with the list.
  lottery = sortition.build_lottery(pool, 2027, numbers: 1000)
  announced = publish(lottery)

  // This has to be unknown until the list is out. In public, three ten-sided dice would do.
  number = Random.below(lottery.numbers)
  panel = lottery.draw(number, announced)
  Console.print("\nNumber {number.zero_pad(3)} seats {panel.members.join(", ")}")

  // `replace_dropouts` would fail where this bends a quota.
  dropout = panel.members[0]
  refill = sortition.closest_replacements(pool, panel.members, [dropout], Random.below(1_000_000))
  Console.print("{dropout} drops out, and {refill.replacements.join(", ")} takes the seat")
  for quota in refill.missed { Console.print("That misses the quota for {quota.value}") }
}
