import ./helpers { paint_rules, ratio }
import ./rulebook

fn paint_advice(arguments: Str) -> Advice {
  book = rulebook.parse(paint_rules())
  advise(book, parse_readings(book.vocabulary.inputs, arguments.words().map(word => copy word)))
}

// With no step, a setting is its balance point.
fn exactly(point: Fraction) -> Setting? { Setting { value: point, balance_point: point } }

fn refusal(arguments: Str) -> Text {
  _ = paint_advice(arguments) catch BadReading(bad) { return bad.message }
  "accepted"
}

test "thick and barely foaming means a little faster" {
  expect paint_advice("batch=1500 surface=2 temperature=20").settings == [exactly(ratio(20, 1))]
}

test "a chained rule pulls the other way, as strongly as its state holds" {
  // A triangle of area 20 at 20, and a trapezoid of area 15 at -20.
  expect paint_advice("temperature=45 surface=2 batch=1500").settings == [exactly(ratio(20, 7))]
}

test "a setting needs a rule, however weak" {
  expect paint_advice("batch=1400 surface=20 temperature=35").settings == [none]
  expect paint_advice("batch=1400 surface=20 temperature=35.000000000000000000000000001").settings
    == [exactly(ratio(-20, 1))]
}

test "a wrong reading is refused" {
  expect refusal("batch=2000 surface=0 temperature=10") == "accepted"
  expect refusal("batch=2000.001") == "`batch` is 2000.001, outside its range of 0 to 2000"
  expect refusal("temperature=-5") == "`temperature` is -5, outside its range of 10 to 70"
  expect refusal("batch=thick") == "`batch` needs a number, such as 12.5, but has `thick`"
  expect refusal("batch 12") == "expected NAME=NUMBER, but found `batch`"
  expect refusal("stirring=12") == "there's no input named `stirring`"
  expect refusal("batch=1 batch=1") == "`batch` has two readings"
  expect refusal("surface=1") == "there's no reading for `batch`, `temperature`"
}
