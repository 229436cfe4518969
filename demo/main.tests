import system { FakeStdout }

test "the demo restores each exposure, and codes the crowded one densely" {
  set_time_limit(120s)
  var stdout = FakeStdout.new()
  code = with Console = edit stdout { main() }
  expect code == 0
  expect stdout.out.utf8_lossy().lines() == [
    "The model has 1522 bytes, and 12 hot pixels.",
    "A raw exposure has 663552 bytes.",
    "0 electrons: 22 bytes, sparse, restored exactly",
    "50 electrons: 137 bytes, sparse, restored exactly",
    "500 electrons: 727 bytes, sparse, restored exactly",
    "5000 electrons: 6195 bytes, sparse, restored exactly",
    "200000 electrons: 68578 bytes, dense, restored exactly",
  ]
}
