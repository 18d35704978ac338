import system { FakeLog, FakeStdout }

test "the demo prints a line for each three days" {
  var stdout = FakeStdout.new()
  code = with Console = edit stdout, Log = FakeLog.new() { main() }
  expect code == 0
  expect stdout.out.utf8_lossy().lines() == [
    "From 2027-01-04: 3 visitors, repeat: ann bob, top: ann bob, new: ann bob cy, gone: -",
    "From 2027-01-05: 4 visitors, repeat: bob, top: bob, new: di, gone: -",
    "From 2027-01-06: 3 visitors, repeat: -, top: ann bob di, new: -, gone: cy",
    "From 2027-01-07: 2 visitors, repeat: di, top: di, new: eve, gone: ann bob",
    "From 2027-01-08: 3 visitors, repeat: eve, top: eve, new: ann, gone: -",
  ]
}
