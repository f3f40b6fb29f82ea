import ./helpers { ratio }

expect parse("12") == ratio(12, 1)
expect parse("+0.10") == ratio(1, 10)
expect parse("-002.5") == ratio(-5, 2)
expect parse("-0") == ratio(0, 1)

test "anything but a plain decimal is refused" {
  expect parse(each("", "-", ".", "1.", ".5", "1.2.3", "1e3", "1,5", "-+1", "+-1", " 1", "1/2"))
    is none
}

expect rounded(ratio(2, 3), 2) == "0.67"
expect rounded(ratio(-1, 8), 2) == "-0.12"
expect rounded(ratio(-1, 1000), 2) == "0.00"
expect rounded(ratio(9999, 1000), 2) == "10.00"

expect exact(ratio(1200, 1)) == "1200"
expect exact(ratio(0, 1)) == "0"
expect exact(ratio(-1, 1024)) == "-0.0009765625"

test "an exact decimal reads back the same" (units: Int, places: u8) {
  number = Fraction(Integer.from_int(units), power_of_ten(places))
  expect parse(exact(number)) == number
}

expect place_count(ratio(-1, 8)) == 3
expect place_count(ratio(100, 1)) == 0
