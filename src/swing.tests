type Window = Size where it <= 5

test "the gap is that of a plain search" (window: Window, first: i8, later: List<i8>) {
  var swing = Swing(window, F64(first)), seen: List<Int> = [first]
  expect swing.gap() == 0.0
  for value in later {
    swing.record(F64(value))
    seen.push(value)
    recent = seen.last_items(window + 1).sorted()
    expect swing.gap() == F64(recent[recent.size - 1] - recent[0])
  }
}
