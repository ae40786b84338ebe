fn spend_all(edit budget: Budget) -> Int {
  var steps = 0
  while budget.step() { steps += 1 }
  steps
}

test "a part of the budget is charged to the whole, and can't exceed it" {
  var budget = Budget(10)
  expect budget.at_most(4, (edit part) => spend_all(edit part)) == 4
  expect budget.at_most(4, (edit part) => part.step()) and budget.left == 5
  expect budget.at_most(9, (edit part) => spend_all(edit part)) == 5
  expect budget.is_spent()
}

test "work in larger units is charged for each, and for starting" {
  var budget = Budget(25)
  expect budget.in_units(4, (edit units) => units.step()) and budget.left == 17
  expect budget.in_units(4, (edit units) => spend_all(edit units)) == 4 and budget.is_spent()
}
