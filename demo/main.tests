import system { FakeLog, FakeStdout }

test "forty services edit the header, and the order never moves" {
  var stdout = FakeStdout.new()
  code = with Console = edit stdout, Log = FakeLog.new() { main() }
  expect code == 0
  expect stdout.out.utf8_lossy().lines()[4..] == [
    "service 40 moved 461 bytes, to 61..100545",
    "9125 bytes moved in all, and the order is intact",
    "one more batch was refused: edits 0 and 1 conflict",
  ]
}
