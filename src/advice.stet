// Turns one set of readings into settings.
import ./balance { Conclusion, balance_point }
import ./decimals
import ./degree { Degree }
import ./fraction { Fraction }
import ./range { is_within }
import ./rulebook { Rulebook }
import ./vocabulary { Variable }

pub data BadReading { message: Text }

// There's a reading for each input, a degree for each word and a setting for each output, in the
// order of their declarations. An output that no rule applies to has none as its setting.
pub data Advice { readings: List<Fraction>, degrees: List<Degree>, settings: List<Fraction?> }

// Reads arguments such as `batch=1200`, and returns a reading for each input.
pub fn parse_readings(inputs: [Variable], arguments: [Text]) -> List<Fraction> {
  var readings = Map<Text, Fraction>()
  for argument in arguments {
    (name, some(text)) = argument.cut_last('=')
      else fail BadReading { message: "expected NAME=NUMBER, but found `{argument}`" }
    input = inputs.first_where(each => each.name == name)
      else fail BadReading { message: "there's no input named `{name}`" }
    if readings.has(name) { fail BadReading { message: "`{name}` has two readings" } }
    readings[name] = parse_reading(input, text)
  }

  missing =
    inputs.filter_map(input => if readings.has(input.name) { none } else { "`{input.name}`" })
  if not missing.is_empty() {
    fail BadReading { message: "there's no reading for {missing.join(", ")}" }
  }

  inputs.map(input => readings[input.name])
}

fn parse_reading(input: Variable, text: Str) -> Fraction {
  reading = decimals.parse(text) else fail BadReading {
    message: "`{input.name}` needs a number, such as 12.5, but has `{text}`",
  }

  if not input.range.has(reading) {
    fail BadReading { message: "`{input.name}` is {text}, outside its range of {input.range}" }
  }

  reading
}

pub fn advise(book: Rulebook, readings: [Fraction]) -> Advice {
  require readings.size == book.vocabulary.inputs.size
  claim result.settings.size == book.vocabulary.outputs.size
  claim every at, output in book.vocabulary.outputs {
    is_sound(result.settings[at], output, result.degrees)
  }

  var given = List.filled(book.vocabulary.words.size, Degree.zero())
  for at, input in book.vocabulary.inputs {
    for word, shape in input.shapes { given[word] = shape.degree_at(readings[at]) }
  }

  degrees = book.chain.infer(given)
  settings = book.vocabulary.outputs.map(output => setting_for(output, degrees))
  Advice { readings, degrees, settings }
}

// A setting is in its declared range, and there's none exactly when all of its words are false.
pub spec fn is_sound(setting: Fraction?, output: Variable, degrees: [Degree]) -> Bool {
  (if setting is some(value) { is_within(value, output.range) })
    and (setting is none) == every word, _ in output.shapes {
      word < degrees.size and degrees[word].fraction.top() == 0
    }
}

fn setting_for(output: Variable, degrees: [Degree]) -> Fraction? {
  claim is_sound(result, output, degrees)

  balance_point(output.range, output.shapes.map((word, shape) => Conclusion {
    shape,
    support: degrees[word],
  }))
}
