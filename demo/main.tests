test "the demo shows each scene" {
  report = play()
  expect report.count(":e and warm stone.       :") == 3
  expect report.contains(":  Send   Save   Discard :")
  expect report.contains(":| The battery is low.   :")
  expect report.contains(":    The tide was out whe:")
  expect report.contains(":ay, so we walked across.:")
}
