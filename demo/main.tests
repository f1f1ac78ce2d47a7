import system { FakeLog, FakeStdout }

test "the page drops slow extras, and fails without a price" {
  var stdout = FakeStdout.new()
  code = with Console = edit stdout, Log = FakeLog.new() { main() }
  printed = stdout.out.utf8_lossy()
  expect code == 0
  expect printed.contains("60ms: [$24, 7 left, [cups, 4.5 stars]]\nA slow day")
  expect printed.contains("80ms: [$24, 7 left, [<timed out>, 4.5 stars]]")
  expect printed.contains("omitted page/extras[2]/recommendations[0] (timed out)")
  expect printed.contains("32ms: ask close-session\n  35ms: failed (no alternative succeeded)")
}
