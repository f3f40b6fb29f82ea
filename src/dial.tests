import ./helpers { ratio, span }

fn nearest_to(point: Fraction, step: Fraction, range: Range) -> Text {
  dial = Dial.of(step, range) else return "no step"
  "{dial.nearest(point)}"
}

test "steps are counted from zero, and not from an end of the range" {
  expect nearest_to(ratio(100, 41), ratio(5, 2), span(-60, 60)) == "5/2"
  expect nearest_to(ratio(56, 1), ratio(5, 1), span(12, 98)) == "55"
  expect nearest_to(ratio(-58, 1), ratio(5, 1), span(-98, -12)) == "-60"
}

test "a tie goes toward zero, and a hair's breadth isn't one" {
  (sign, hair) = (each(1, -1), 10.pow(17))
  expect nearest_to(ratio(sign * 5, 2), ratio(5, 1), span(-20, 20)) == "0"
  expect nearest_to(ratio(sign * 15, 2), ratio(5, 1), span(-20, 20)) == "{sign * 5}"
  expect nearest_to(ratio(sign * (15 * hair + 1), 2 * hair), ratio(5, 1), span(-20, 20))
    == "{sign * 10}"
}

test "a step outside the range is never chosen" {
  expect nearest_to(ratio(61, 5), ratio(5, 1), span(12, 98)) == "15"
  expect nearest_to(ratio(489, 5), ratio(5, 1), span(12, 98)) == "95"
  expect nearest_to(ratio(-25, 2), ratio(5, 1), span(-98, -12)) == "-15"
}

test "a range needs one step, which may be an end or zero" {
  expect nearest_to(ratio(2, 1), ratio(5, 1), span(1, 4)) == "no step"
  expect nearest_to(ratio(-2, 1), ratio(5, 1), span(-4, -1)) == "no step"
  expect nearest_to(ratio(2, 1), ratio(5, 1), span(1, 5)) == "5"
  expect nearest_to(ratio(9, 1), ratio(5, 1), span(5, 9)) == "5"
  expect nearest_to(ratio(9, 1), ratio(10, 1), span(-1, 9)) == "0"
}

test "the dial agrees with a search of the range" (low: i8, width: u8, step: u8, point: i16) {
  // All but the range's ends are in quarters.
  (high, size) = (Int(low) + width + 1, Int(step) + 1)
  quarters = List.filled_by(4 * (high - low) + 1, at => 4 * Int(low) + at)
  at = quarters[Int(point).floor_mod(quarters.size)]
  best = quarters.filter(it => it % size == 0).min_by(it => ((it - at).abs(), it.abs()))
  expect nearest_to(ratio(at, 4), ratio(size, 4), span(low, high))
    == if best is some(found) { "{ratio(found, 4)}" } else { "no step" }
}
