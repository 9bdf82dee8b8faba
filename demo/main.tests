import system { FakeLog, FakeStdout }

test "the demo identifies, hands over, pads, trims and refuses" {
  var stdout = FakeStdout.new()
  code = with Console = edit stdout, Log = FakeLog.new() { main() }
  expect code == 0
  expect stdout.out.utf8_lossy().lines() == [
    "found Layout \{ bins: half_tucked, parts: interleaved, sign: positive }",
    "with Scale \{ constant: 2, rule: plain }",
    "handed over at 10",
    "  real          0  0.5    0    0    0    0    0    0    0  0.5",
    "  imaginary     0    0    0    0  0.5    0 -0.5    0    0    0",
    "by a factor of 0.0625",
    "centered",
    "  real          8    0    0    0    0    0    0    0",
    "  imaginary     0    0    0    4    0   -4    0    0",
    "padded to 11",
    "  real          0    4    0    0    0    0    0    0    0    4    0",
    "  imaginary     0    0    0    0    4    0   -4    0    0    0    0",
    "trimmed to 8",
    "  real          8    0    0    0    0    0    0    0",
    "  imaginary     0    0    0    4    0   -4    0    0",
    "not folded: bin 2 isn't mirrored within the tolerance",
  ]
}
