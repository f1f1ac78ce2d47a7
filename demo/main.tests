import system { FakeLog, FakeStdout }

test "the page drops slow extras, and fails without a price" {
  var stdout = FakeStdout.new()
  code = with Console = edit stdout, Log = FakeLog.new() { main() }
  printed = stdout.out.utf8_lossy()
  expect code == 0
  unasked = "a turn for page/price[0]/prices-replica[1] (canceled: another task succeeded first)"
  expect printed.contains(
    "60ms: [$24, 7 left, [cups, 4.5 stars]]\n    omitted {unasked}\nA slow day"
  )
  expect printed.contains("80ms: [$24, 7 left, [<timed out>, 4.5 stars]]")
  expect printed.contains("omitted page/extras[2]/recommendations[0] (timed out)")
  expect printed.contains("  30ms: ask prices-replica")
  expect printed.contains("  2ms: ask prices-replica")
  expect printed.contains("  4ms: ask close-session\n  7ms: failed (no alternative succeeded)")
}
