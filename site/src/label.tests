fn wheel_in(skids: Int) -> Label {
  Label { made: Moment.checked_from_ms(0) else panic("1970 is a moment"), folio: :wheel, skids }
}

test "a label is read back from its key" (ms: u32, folio: Folio, skids: u16) {
  made = Moment.checked_from_ms(Int(ms) * 1000) else panic("that's before 2107")
  label = Label { made, folio, skids }
  expect Label.from_key(label.key()) == label
}

expect Label.from_key(
  each("", "picture/", "picture/5/moon/3", "picture/x/wheel/3", "picture/5/wheel")
) is none

expect wheel_in(9).verdict() == "It took 9 skids. It can be done in 6."
expect wheel_in(7).verdict() == "It took 7 skids. It can be done in 6."
expect wheel_in(6).verdict() == "It took 6 skids, which is par."
expect wheel_in(5).verdict() == "It took 5 skids, under par!"
