// Turns one set of readings into settings.
part proofs/advice

import ./balance { Conclusion, balance_point, is_balance_point }
import ./decimals
import ./degree { Degree, value_of }
import ./dial { is_nearest_step }
import ./fraction { Fraction }
import ./inference { is_outcome, truth }
import ./range { is_within }
import ./ratio { is_at_most, is_equal }
import ./rule { Rule }
import ./rulebook { Rulebook }
import ./vocabulary { Variable, Vocabulary, have_own_names }

pub data BadReading { message: Text }

// The value is what to set. It's the balance point itself, unless the output has a step.
pub data Setting { value: Fraction, balance_point: Fraction }

// There's a reading for each input, a degree for each word and a setting for each output, in the
// order of their declarations. An output that no rule applies to has none as its setting.
pub data Advice { readings: List<Fraction>, degrees: List<Degree>, settings: List<Setting?> }

// Reads arguments such as `batch=1200`, and returns a reading for each input.
pub fn parse_readings(inputs: [Variable], arguments: [Text]) -> List<Fraction> {
  proved require have_own_names(inputs)
  claim if succeeds { are_in_range(result, inputs) }

  var readings = Map<Text, Fraction>()
  for argument in arguments {
    invariant every input in inputs {
      if readings.get(input.name) is some(reading) { is_within(reading, input.range) }
    }

    (name, some(text)) = argument.cut_last('=')
      else fail BadReading { message: "expected NAME=NUMBER, but found `{argument}`" }
    input = inputs.first_where(each => each.name == name)
      else fail BadReading { message: "there's no input named `{name}`" }
    if readings.has(name) { fail BadReading { message: "`{name}` has two readings" } }
    readings[name] = parse_reading(input, text)
  }

  missing =
    inputs.filter_map(input => if readings.has(input.name) { none } else { "`{input.name}`" })
  if not missing.is_empty() {
    fail BadReading { message: "there's no reading for {missing.join(", ")}" }
  }

  inputs.map(input => readings[input.name])
}

pub fn parse_reading(input: Variable, text: Str) -> Fraction {
  reading = decimals.parse(text) else fail BadReading {
    message: "`{input.name}` needs a number, such as 12.5, but has `{text}`",
  }

  if not input.range.has(reading) {
    fail BadReading { message: "`{input.name}` is {text}, outside its range of {input.range}" }
  }

  reading
}

// The reading in a log's cell, or none if it's bad, which is when `advise` would refuse it.
pub fn valid_reading(input: Variable, cell: Str) -> Fraction? {
  claim (result is none) == is_bad(cell, input)
  claim if result is some(reading) { is_written(reading, cell) }

  parse_reading(input, cell) catch BadReading(_) { none }
}

// The cell isn't a plain decimal within the input's range.
pub spec fn is_bad(cell: [u8], input: Variable) -> Bool {
  written = decimals.meaning(cell) else return true
  not is_at_most(input.range.low.value(), written)
    or not is_at_most(written, input.range.high.value())
}

pub spec fn is_written(reading: Fraction, cell: [u8]) -> Bool {
  decimals.meaning(cell) is some(written)
    and written.bottom > 0
    and is_equal(reading.value(), written)
}

pub fn advise(book: Rulebook, readings: [Fraction]) -> Advice {
  require readings.size == book.vocabulary.inputs.size
  claim result.readings == readings
  claim result.settings.size == book.vocabulary.outputs.size
  claim is_outcome(book.chain.links, measure(book.vocabulary, readings), result.degrees)
  claim follows_book(result.degrees, book, readings)
  claim every at, output in book.vocabulary.outputs {
    result.settings[at] == setting_for(output, result.degrees)
      and is_sound(result.settings[at], output, result.degrees)
  }

  claim every at, output in book.vocabulary.outputs {
    if result.settings[at] is some(setting) {
      is_balanced(setting, output, result.degrees) and follows_balance(setting, output)
    }
  }

  // An output gets a setting if a rule about it applies, however weakly, and otherwise doesn't.
  claim every at, output in book.vocabulary.outputs {
    (result.settings[at] is not none) == some_rule_applies(book.rules, output, result.degrees)
  }

  given = measure(book.vocabulary, readings)
  degrees = book.chain.infer(given)
  settings = book.vocabulary.outputs.map(output => setting_for(output, degrees))
  proof outcome_follows_book(book, readings, given, degrees)
  Advice { readings, degrees, settings }
}

// Returns the degree that the readings give each word, which is zero unless it's an input's.
fn measure(vocabulary: Vocabulary, readings: [Fraction]) -> List<Degree> {
  proved require readings.size == vocabulary.inputs.size
  claim is_measured(result, vocabulary, vocabulary.inputs, readings)

  var given = List.filled(vocabulary.words.size, Degree.zero())
  for at, input in vocabulary.inputs {
    invariant is_measured(given, vocabulary, vocabulary.inputs[..at], readings)

    for word, shape in input.shapes {
      invariant is_measured(given, vocabulary, vocabulary.inputs[..at], readings)
      invariant every done, its_shape in input.shapes {
        _rest.has(done) or is_equal(value_of(given[done]), its_shape.height(readings[at]))
      }

      given[word] = shape.degree_at(readings[at])
    }
  }

  given
}

// The words of these inputs have their degrees, and a word that's no input's has none.
spec fn is_measured(
  given: [Degree],
  vocabulary: Vocabulary,
  inputs: [Variable],
  readings: [Fraction],
) -> Bool {
  given.size == vocabulary.words.size
    and follows_readings(given, inputs, readings)
    and every word in 0..given.size { belongs_to(word, vocabulary.inputs) or given[word].is_zero() }
}

pub spec fn belongs_to(word: Int, variables: [Variable]) -> Bool {
  any variable in variables { variable.shapes.has(word) }
}

pub spec fn are_in_range(readings: [Fraction], inputs: [Variable]) -> Bool {
  readings.size == inputs.size
    and every at, input in inputs { is_within(readings[at], input.range) }
}

// These are the degrees that the rule file means for these readings.
pub spec fn follows_book(degrees: [Degree], book: Rulebook, readings: [Fraction]) -> Bool {
  degrees.size == book.vocabulary.words.size
    and follows_readings(degrees, book.vocabulary.inputs, readings)
    and every word in 0..degrees.size {
      belongs_to(word, book.vocabulary.inputs) or follows_rules(degrees, word, book.rules)
    }
}

// Each word of an input is as true as its shape is high at that input's reading.
pub spec fn follows_readings(degrees: [Degree], inputs: [Variable], readings: [Fraction]) -> Bool {
  inputs.size <= readings.size and every at, input in inputs {
    every word, shape in input.shapes {
      word < degrees.size and is_equal(value_of(degrees[word]), shape.height(readings[at]))
    }
  }
}

// The word is as true as the strongest rule that concludes it, and false if there's none.
pub spec fn follows_rules(degrees: [Degree], word: Size, rules: [Rule]) -> Bool {
  if word >= degrees.size { return false }
  found = value_of(degrees[word])
  (every rule in rules {
    if rule.conclusions.has(word) { is_at_most(truth(rule.condition, degrees), found) }
  })
    and (found.top == 0 or any rule in rules {
      rule.conclusions.has(word) and is_equal(truth(rule.condition, degrees), found)
    })
}

pub spec fn some_rule_applies(rules: [Rule], output: Variable, degrees: [Degree]) -> Bool {
  any rule in rules {
    truth(rule.condition, degrees).top > 0
      and any word in rule.conclusions { output.shapes.has(word) }
  }
}

// A setting is in its declared range and on any step, and there's none exactly when all of its
// words are false.
pub spec fn is_sound(setting: Setting?, output: Variable, degrees: [Degree]) -> Bool {
  (if setting is some(found) { output.allows(found.value) })
    and (setting is none) == every word, _ in output.shapes {
      word < degrees.size and degrees[word].fraction.top() == 0
    }
}

// The setting's balance point is that of the output's words that aren't false, each cut off at its
// degree.
pub spec fn is_balanced(setting: Setting, output: Variable, degrees: [Degree]) -> Bool {
  conclusions = output.shapes.map((word, shape) => Conclusion {
    shape,
    support: degrees.get(word) else Degree.zero(),
  })

  is_balance_point(
    setting.balance_point,
    output.range,
    conclusions.filter(each => not each.support.is_zero()),
  )
}

// The value is the nearest step to the balance point, or that point itself if there's no step.
pub spec fn follows_balance(setting: Setting, output: Variable) -> Bool {
  dial = output.dial else return setting.value == setting.balance_point
  is_nearest_step(setting.value, setting.balance_point, dial.step, output.range)
}

fn setting_for(output: Variable, degrees: [Degree]) -> Setting? {
  proved require every _, shape in output.shapes { shape.fits(output.range) }
  proved require if output.dial is some(dial) { dial.fits(output.range) }
  claim is_sound(result, output, degrees)
  claim if result is some(setting) { is_balanced(setting, output, degrees) }
  claim if result is some(setting) { follows_balance(setting, output) }

  point = try balance_point(output.range, conclusions_for(output, degrees))
  Setting { value: output.dial?.nearest(point) else point, balance_point: point }
}

fn conclusions_for(output: Variable, degrees: [Degree]) -> List<Conclusion> {
  output.shapes.map((word, shape) => Conclusion { shape, support: degrees[word] })
}

// Each rule of `a` is in `b`, though it may have another name, line or position.
pub spec fn has_rules_of(b: Rulebook, a: Rulebook) -> Bool {
  every rule in a.rules {
    any other in b.rules {
      other.condition == rule.condition and other.conclusions == rule.conclusions
    }
  }
}

// The same rules in any other order, or with some repeated, give the very same degrees and
// settings.
pub proof fn rule_order_changes_no_advice(a: Rulebook, b: Rulebook, readings: [Fraction]) {
  require identical(a.vocabulary, b.vocabulary), readings.size == a.vocabulary.inputs.size
  require has_rules_of(a, b), has_rules_of(b, a)
  claim if advise(a, readings) returns from_a and advise(b, readings) returns from_b {
    from_a == from_b
  }

  if advise(a, readings) returns from_a and advise(b, readings) returns from_b {
    given = measure(a.vocabulary, readings)
    inference.rule_order_is_ignored(a.chain, b.chain, given, from_a.degrees, from_b.degrees)
  }
}

// Take two files with the same inputs and rules, whatever steps their outputs have. They give the
// same degrees, and so the same strengths. An output that both declare alike gets the same setting.
pub proof fn steps_change_no_other_advice(
  a: Rulebook,
  b: Rulebook,
  readings: [Fraction],
  at: Size,
) {
  require identical(a.vocabulary.inputs, b.vocabulary.inputs),
    a.vocabulary.words == b.vocabulary.words
  require has_rules_of(a, b), has_rules_of(b, a), readings.size == a.vocabulary.inputs.size
  require at < a.vocabulary.outputs.size, at < b.vocabulary.outputs.size
  claim if advise(a, readings) returns from_a and advise(b, readings) returns from_b {
    from_a.degrees == from_b.degrees
      and if identical(a.vocabulary.outputs[at], b.vocabulary.outputs[at]) {
        from_a.settings[at] == from_b.settings[at]
      }
  }

  if advise(a, readings) returns from_a and advise(b, readings) returns from_b {
    given = measure(a.vocabulary, readings)
    inference.rule_order_is_ignored(a.chain, b.chain, given, from_a.degrees, from_b.degrees)
  }
}

// An output's setting depends only on the degrees of its own words.
pub proof fn setting_follows_words(book: Rulebook, a: [Fraction], b: [Fraction], at: Size) {
  require a.size == book.vocabulary.inputs.size, b.size == a.size, at < book.vocabulary.outputs.size
  claim if advise(book, a) returns from_a and advise(book, b) returns from_b {
    if every word, _ in book.vocabulary.outputs[at].shapes {
      from_a.degrees[word] == from_b.degrees[word]
    } {
      from_a.settings[at] == from_b.settings[at]
    }
  }

  if advise(book, a) returns from_a and advise(book, b) returns from_b {
    same_words_give_same_setting(book.vocabulary.outputs[at], from_a.degrees, from_b.degrees)
  }
}
