import system { FakeLog, FakeStdout }

test "the demo finds both bridges, and sees one go" {
  var stdout = FakeStdout.new()
  code = with Console = edit stdout, Log = FakeLog.new() { main() }
  expect code == 0
  expect stdout.out.utf8_lossy().lines() == [
    "After 59,702 links are added at three sites:",
    "  600 machines, starting with 0",
    "  clusters are joined by 17-230",
    "  clusters are joined by 342-555",
    "  machines 0 and 599 are connected",
    "After the link 342-555 is removed:",
    "  400 machines, starting with 0",
    "  200 machines, starting with 400",
    "  clusters are joined by 17-230",
    "  machines 0 and 599 are separate",
    "A stranger is refused: the sketches have different seeds",
  ]
}
