import system { FakeLog, FakeStdout }

test "the park shows each of the four mistakes" {
  var stdout = FakeStdout.new()
  code = with Console = edit stdout, Log = FakeLog.new() { main() }
  expect code == 0
  expect stdout.out.utf8_lossy().lines() == [
    "8 detections thin to 5:",
    "  dog at 102 201 302 360, from 3 boxes",
    "  ball at 520 300 560 340, from 1 box",
    "  dog at 402 82 501 163, from 2 boxes",
    "  ball at 40 420 80 460, from 1 box",
    "  dog at 150 160 350 340, from 1 box",
    "dog: precision 33%, recall 100%",
    "  duplicates 1, wrong labels 1, poor placements 0, spurious 0, misses 0",
    "cat: precision n/a, recall 0%",
    "  duplicates 0, wrong labels 0, poor placements 0, spurious 0, misses 1",
    "ball: precision 50%, recall 50%",
    "  duplicates 0, wrong labels 0, poor placements 1, spurious 0, misses 1",
  ]
}
