import ./samples { village }

fn village_lottery() -> Lottery {
  proposals = [
    Proposal { members: ["ann", "di"], weight: 3 },
    Proposal { members: ["bob", "cy"], weight: 6 },
    Proposal { members: ["ann", "ed"], weight: 1 },
  ]

  publish(Eligibility(village(), [["ann", "flo"]], []), 10, 6, proposals, [])
}

test "the panels are numbered in order, and a chance is a share of those numbers" {
  lottery = village_lottery()
  ranges = lottery.panels.map(panel => (panel.first_number, panel.last_number))
  expect ranges == [(0, 2), (3, 8), (9, 9)]
  expect lottery.chances.keys() == ["ann", "bob", "cy", "di", "ed", "flo"]
  expect lottery.chances.values() == [4, 6, 6, 3, 1, 0]
}

test "a number draws the panel that's listed beside it" {
  lottery = village_lottery()
  expect lottery.draw(each(0, 2), ["flo"]).members == ["ann", "di"]
  expect lottery.draw(each(3, 8), ["flo"]).members == ["bob", "cy"]
  expect lottery.draw(9, ["flo"]).members == ["ann", "ed"]
  expect lottery.draw(each(-1, 10), ["flo"]) fails :no_such_number(_, 10)
}

test "there's no draw until everyone with no chance has been named" {
  lottery = village_lottery()
  expect lottery.left_out.keys() == ["flo"]
  expect lottery.draw(0) fails :not_announced("flo")
  expect lottery.draw(0, ["ed"]) fails :not_announced("flo")
}
