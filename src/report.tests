import ./helpers { degree_of, ratio, span }
import ./range { between }

expect bar(Degree.zero()) == "░░░░░░░░░░"
expect bar(degree_of(1, 1000)) == "█░░░░░░░░░"
expect bar(degree_of(3, 5)) == "██████░░░░"
expect bar(Degree.one()) == "██████████"

expect rounded_setting(ratio(20, 7), span(-60, 60)) == "2.86"

type Places = Int where 0 <= it <= 12

test "a printed setting stays in its range" (
  low: i16,
  width: u8,
  places: Places,
  done: u16,
  left: u16,
) {
  range = Range.of(ratio(low, 10.pow(places)), ratio(Int(low) + width + 1, 10.pow(places)))
    else panic("the range has some width")
  setting = between(range.low, range.high, degree_of(done, max(Int(done) + left, 1)))
  expect decimals.parse(rounded_setting(setting, range)) is some(printed) and range.has(printed)
}
