import system { FakeLog, FakeStdout }

test "the demo sites its mast and bounds its pyramid and its dragon" {
  var stdout = FakeStdout.new()
  code = with Console = edit stdout, Log = FakeLog.new() { main() }
  expect code == 0
  expect stdout.out.utf8_lossy().lines() == [
    "Put the mast 10.0 km east and 10.0 km north.",
    "It has to reach 10.0 km, for Brill, Colne, Ely.",
    "The lighthouse is out of range.",
    "The pyramid fits in a sphere of radius 1.50.",
    "Stored as F32s, it still reaches the tip.",
    "The dragon fits in a sphere of radius 7.00.",
    "Its raised wing needs a new one.",
  ]
}
