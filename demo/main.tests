import system { FakeLog, FakeStdout }
import ../tests/games

test "the second run finds that search leads" {
  var stdout = FakeStdout.new()
  code = with Console = edit stdout, Log = FakeLog.new() { main() }
  printed = stdout.out.utf8_lossy()

  expect code == 0
  expect printed.starts_with("The campaigns add 1000 sales.\nThe budget is spent after 10 orders")
  expect printed.contains("The leader is clear after 60 orders and 20 scores.\n  search: ")
  expect printed.contains("  billboard: 0.00 ± 0.00\n  team offline: 305.00 ± 0.00\n")
}

test "the campaigns' exact shares never score just tv and search" {
  report = games.unseeded(games.campaigns(), games.exactly, subset => {
    expect subset.names() != ["tv", "search"]
    sales(subset)
  })

  expect report.stop == :exact and report.subsets_scored == 20
  expect report.shares.map(share => share.value()) == [305.0, 0.0, 337.5, 227.5, 130.0]
  expect report.teams.map(team => "{team}")
    == ["offline: 305.00 ± 0.00", "online: 695.00 ± 0.00", "paid: 565.00 ± 0.00"]
}
