test "a cause is logged again at exactly ten seconds, and no sooner" {
  var warnings = Warnings {}
  first = Clock.monotonic()
  expect warnings.admit("full", first)
  expect not warnings.admit("full", first + 10s - 1us)
  expect warnings.admit("full", first + 10s)
  expect not warnings.admit("full", first + 10s)
}
