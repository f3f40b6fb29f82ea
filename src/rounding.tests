import ./dial { Dial }
import ./helpers { degree_of, ratio, span }
import ./range { Range, between }
import ./shape { Shape }

fn output_with(range: Range, shapes: [Shape] = []) -> Variable {
  var output = Variable { name: "y", unit: none, range, shapes: Map() }
  for word, shape in shapes { output.shapes[word] = shape }
  output
}

expect rounded_setting(ratio(20, 7), output_with(span(-60, 60))) == "2.86"

fn on_dial(setting: Fraction, step: Str) -> Text {
  size = decimals.parse(step) else panic("a step is a decimal")
  range = span(-100, 100)
  output = output_with(range, [Shape { rise: Range.of(ratio(1, 10000), ratio(1, 1)) }])
  rounded_setting(setting, Variable { ..output, dial: Dial.of(size, range) })
}

test "a stepped setting has just the places that its step needs" {
  expect on_dial(ratio(55, 1), each("5", "5.00")) == "55"
  expect on_dial(ratio(100, 1), "50") == "100"
  expect on_dial(ratio(1, 2), "0.250") == "0.50"
  expect on_dial(ratio(-5, 1), "2.5") == "-5.0"
  expect on_dial(ratio(0, 1), "2.5") == "0.0"
  expect on_dial(ratio(-7, 1), "0.{"0".repeat(29)}7") == "-7.{"0".repeat(30)}"
}

type Places = Int where 0 <= it <= 12

test "a printed setting stays in its range" (
  low: i16,
  width: u8,
  places: Places,
  done: u16,
  left: u16,
) {
  range = Range.of(ratio(low, 10.pow(places)), ratio(Int(low) + width + 1, 10.pow(places)))
    else panic("the range has some width")
  setting = between(range.low, range.high, degree_of(done, max(Int(done) + left, 1)))
  expect decimals.parse(rounded_setting(setting, output_with(range))) is some(printed)
    and range.has(printed)
}

test "the finest number sets the places, wherever it's declared" (places: Places) {
  // The range is from 0 to 60, and one word has its four corners at 10, 20, 30 and 40.
  var numbers = [0, 60, 10, 20, 30, 40].map(number => Fraction.whole(number))
  finest = each(0..6)
  numbers[finest] = numbers[finest].plus(ratio(1, 10.pow(places)))
  ranges = numbers.chunks(2).map(ends => Range.of(ends[0], ends[1]) else panic("the ends rise"))
  output =
    output_with(ranges[0], [Shape { fall: span(5, 9) }, Shape { rise: ranges[1], fall: ranges[2] }])
  expect rounded_setting(ratio(20, 3), output) == "6.6{"6".repeat(places)}7"

  // Half of the last place is a tie, which goes down to the even digit.
  tie = ratio(7, 1).plus(ratio(5, 10.pow(places + 3)))
  expect rounded_setting(tie, output) == "7.00{"0".repeat(places)}"
}
