import system { FakeLog, FakeStdout }

test "the demo's refunds add up to what was paid" {
  var stdout = FakeStdout.new()
  code = with Console = edit stdout, Log = FakeLog.new() { main() }
  expect code == 0
  expect stdout.out.utf8_lossy().lines() == [
    "                  price  state  meals   soda  total",
    "Paid              13.67   0.85   0.09   0.05  14.66",
    "Refunds",
    "  cola x 1         1.81   0.11   0.00   0.05   1.97",
    "  salad x 150      1.70   0.11   0.01   0.00   1.82",
    "  burger x 1       4.73   0.30   0.03   0.00   5.06",
    "  salad x 287      3.26   0.20   0.03   0.00   3.49",
    "  fries x 1        2.17   0.13   0.02   0.00   2.32",
    "A second cola is refused: the quantity is more than the 0 left to return",
    "The record takes 77 bytes.",
  ]
}
