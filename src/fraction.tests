import ./helpers { ratio }

type Bottom = Int where 1 <= it <= 1000

expect "{ratio(6, 8)} {ratio(-6, 3)} {ratio(0, 7)}" == "3/4 -2 0"
expect ratio(1, 10).plus(ratio(2, 10)) == ratio(3, 10)
expect ratio(1, 3).minus(ratio(1, 2)) == ratio(-1, 6)
expect ratio(2, 3).times(ratio(-9, 4)) == ratio(-3, 2)

test "equal values are equal fractions" (top: i32, bottom: Bottom, factor: Bottom) {
  expect ratio(Int(top) * factor, bottom * factor) == ratio(top, bottom)
}

test "numbers may outgrow a machine word" {
  tiny = ratio(1, Int.max_value()).times(ratio(1, Int.max_value()))
  one = Fraction.whole(1)
  expect one.is_below(one.plus(tiny))
  expect one.plus(tiny).minus(one) == tiny
}
