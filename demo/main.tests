import system { FakeLog, FakeStdout }

test "the second run finds that search leads" {
  var stdout = FakeStdout.new()
  code = with Console = edit stdout, Log = FakeLog.new() { main() }
  printed = stdout.out.utf8_lossy()

  expect code == 0
  expect printed.starts_with("The campaigns add 1000 sales.\nThe budget is spent after 10 orders")
  expect printed.contains("The leader is clear after 60 orders and 20 scores.\n  search: ")
  expect printed.contains("  billboard: 0.00 ± 0.00\n  team offline: 305.00 ± 0.00\n")
}
