test "numbers move until the chances are in proportion to the targets" {
  aim = Aim { targets: [1.0, 3.0, 9.0], sharpness: 1, cap: Cap.of_all(100) }
  expect aim.best_move([100, 0, 100], [0, 2], [1, 2], 100) == 75
  expect aim.best_move([100, 0, 100], [0, 2], [1, 2], 10) == 10
  expect aim.best_move([25, 75, 100], [0, 2], [1, 2], 25) == 0
  expect aim.best_move([100, 0, 100], [0, 2], [0, 2], 100) == 0
}

test "a sharp aim won't make the lowest pay for two others" {
  chances = [10, 12, 12, 90]
  aim = Aim { targets: [1.0; 4], sharpness: 1, cap: Cap.of_all(100) }
  expect aim.best_move(chances, [0, 3], [1, 2], 10) > 0
  expect Aim { ..aim, sharpness: 64 }.best_move(chances, [0, 3], [1, 2], 10) == 0
}

test "a move stops at a firm cap, and soon after a soft one" {
  aim = Aim { targets: [1.0, 3.0], sharpness: 1, cap: Cap { most: 60, numbers: 100 } }
  expect aim.best_move([100, 0], [0], [1], 100) == 60
  expect aim.best_move([40, 60], [0], [1], 40) == 0
  expect Aim { ..aim, is_firm: false }.best_move([100, 0], [0], [1], 100) == 65
}
