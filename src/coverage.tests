import random
import ./advice
import ./helpers { as_fraction }
import ./model { InputCount, draw_model }
import ./rulebook

// The words are numbered from 0: a, b and c are high, the alarm is on, and y is more.
fn question(rules: Str) -> Coverage {
  inputs = ["a", "b", "c"].map(name => "input {name} from 0 to 9\n high: rises from 2 to 8\n")
  book = rulebook.parse(
    "{inputs.join("")}state alarm\n on\noutput y from 0 to 1\n more: rises from 0 to 1\n{rules}"
  )
  Coverage(book, book.vocabulary.outputs[0])
}

expect question("").answer() == false

test "a state is false once none of its rules can apply" {
  calm = question("""
    rule warn: if a is high then alarm is on
    rule r: if alarm is not on then y is more
    """)
  expect calm.given([0], [:not_at_all]).answer() == true
}

test "levels that make no difference leave the same question" {
  all = question("rule r: if a is high and b is high and c is not high then y is more")
  expect all.answer() is none
  expect all.given([0], [:partly]) == all.given([0], [:fully])
  expect all.given([2], [:partly]) == all.given([2], [:not_at_all])
  expect all.given([2], [:fully]).answer() == false
}

test "a state is forgotten once it can't matter" {
  chained = question("""
    rule warn: if c is high then alarm is on
    rule act: if a is high and alarm is on then y is more
    rule other: if b is high then y is more
    """)
  expect chained.given([0], [:not_at_all]) == question("rule other: if b is high then y is more")
}

test "a question depends on just the words that can still reach the output" {
  chained = question("""
    rule warn: if c is not high then alarm is on
    rule act: if a is high and alarm is on then y is more
    """)
  expect chained.words() == Set.of([0, 2, 3, 4])
  expect chained.given([2], [:partly]).words() == Set.of([0, 4])
}

test "once every input is given, the answer is the model's" (seed: u64, input_count: InputCount) {
  var rng = random.new(seed)
  model = draw_model(edit rng, input_count)
  book = rulebook.parse(model.source(edit rng))
  readings = model.draw_readings(edit rng)
  degrees = advice.advise(book, readings.map(as_fraction)).degrees
  for at, output in model.of_kind(:output) {
    var coverage = Coverage(book, book.vocabulary.outputs[at])
    for input in book.vocabulary.inputs {
      words = input.shapes.keys()
      coverage = coverage.given(words, words.map(word => level(degrees[word])))
    }

    expect coverage.answer() == model.is_covered(output, readings)
  }
}

fn level(degree: Degree) -> Level {
  if degree.is_zero() { :not_at_all } else if degree == Degree.one() { :fully } else { :partly }
}
