import ./helpers { degree_of, ratio, span }

expect Range.of(ratio(1, 2), ratio(2, 4)) is none
expect span(-1, 1).has(ratio(1, 1)) and not span(-1, 1).has(ratio(1001, 1000))
expect between(ratio(10, 1), ratio(-2, 1), degree_of(1, 8)) == ratio(17, 2)

test "progress undoes between" (low: i16, width: u8, done: u8, left: u8) {
  range = span(low, Int(low) + width + 1)
  part = degree_of(done, Int(done) + left + 1)
  expect range.progress(between(range.low, range.high, part)) == part
}
