import system { FakeLog, FakeStdout }

test "the flood's reserves stay as they were when inflation is applied" {
  var stdout = FakeStdout.new()
  code = with Console = edit stdout, Log = FakeLog.new() { main() }
  expect code == 0
  expect stdout.out.utf8_lossy() == """
    inflation: reserves of 250000, in 75,904 bytes
    flood: reserves of 215000, in 928 bytes
    calm: reserves of 200000, in 640 bytes
    flood and calm differ in lines [0, 64, 128]

    After inflation is applied:
    a new scenario: reserves of 250000, in 640 bytes
    flood: reserves of 215000, in 928 bytes
    flood is refused: the base has its own changes to 3 of the lines that the scenario changed
    flood, once reset: reserves of 200000, in 640 bytes

    4,190,600 bytes in all, for a base of 4,096,000

    """
}
