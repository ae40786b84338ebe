import system { FakeLog, FakeStdout }

test "the demo names whoever has no chance, and then draws and replaces a dropout" {
  var stdout = FakeStdout.new()
  code = with Console = edit stdout, Log = FakeLog.new() { main() }
  expect code == 0
  (before_draw, after_draw) = stdout.out.utf8_lossy().cut_text("\nNumber ")
  expect before_draw.ends_with("Noor has no chance: no valid panel can include them\n")
  expect after_draw is some(rest) and rest.contains(" drops out, and ")
}

test "the town's lowest chance is the highest there could be" {
  lottery = sortition.build_lottery(town(), 2027, numbers: 1000)
  expect lottery.ceiling == 444
  expect lottery.chances.all((id, chance) => chance >= 444 or id == "Noor")
}
