fn spend_all(edit budget: Budget) -> Int {
  var steps = 0
  while budget.step() { steps += 1 }
  steps
}

test "a part of the budget is charged to the whole, and can't exceed it" {
  var budget = Budget(10)
  expect budget.at_most(4, (edit part) => spend_all(edit part)) == 4
  expect budget.at_most(4, (edit part) => part.step()) and budget.left == 5
  expect budget.at_most(9, (edit part) => spend_all(edit part)) == 5
  expect budget.is_spent()
}
