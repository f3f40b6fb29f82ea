import ./helpers { ratio, refusal_of, span }
import ./tokens { split_lines }

fn declared(role: Role, source: Str) -> Vocabulary {
  lines = split_lines(source)
  var vocabulary = Vocabulary()
  vocabulary.declare(role, lines[0], lines[1..])
  vocabulary
}

fn refusal(role: Role, source: Str) -> Text {
  refusal_of(() => { _ = declared(role, source) })
}

test "an input has a unit, a range and sloping words" {
  vocabulary = declared(:input, """
    heat in °C from -10 to 60
      cold: falls from -10 to 20
      just right: rises from 10 to 20, falls from 20 to 40
      hot: rises from 30 to 60
    """)
  shapes = Map<Size, Shape>.of_pairs([
    (0, Shape { fall: span(-10, 20) }),
    (1, Shape { rise: span(10, 20), fall: span(20, 40) }),
    (2, Shape { rise: span(30, 60) }),
  ])
  expect vocabulary.inputs == [Variable { name: "heat", unit: "°C", range: span(-10, 60), shapes }]
  expect vocabulary.find("heat", "just right", 9) == 1
}

test "a state only has words" {
  vocabulary = declared(:state, "risk\n low\n very high")
  expect "{vocabulary.words}" == "[risk is low, risk is very high]"
  expect vocabulary.find("risk", "high", 9) fails Mistake {
    line: 9,
    message: "`risk` has no word `high`. It has: low, very high",
  }

  expect vocabulary.find("Risk", "low", 9) fails Mistake {
    line: 9,
    message: "`Risk` isn't declared",
  }
}

const backward = "the number after `from` has to be below the one after `to`"

test "a wrong heading is refused" {
  expect refusal(:output, "x from 0 to 9") == "1: `x` needs some words, on the lines below it"
  expect refusal(:output, "x from 9 to 9\na") == "1: {backward}"
  expect refusal(:output, "x from 0 to 1,000\na")
    == "1: expected the end of the line, but found `,`"
  expect refusal(:output, "x from 0 to 1 000\na")
    == "1: expected the end of the line, but found `000`"
  expect refusal(:output, "not from 0 to 9\na") == "1: expected a name, but found `not`"
  expect refusal(:state, "x from 0 to 9\na") == "1: expected the end of the line, but found `from`"
}

test "an output's heading may end with its step" {
  unit = each("", "in rpm", "in steps")
  output =
    declared(:output, "x {unit} from 1 to 9 in steps of 2.50\na: rises from 1 to 9").outputs[0]
  expect output.dial?.step == ratio(5, 2) and output.dial == Dial.of(ratio(5, 2), span(1, 9))
}

fn step_refusal(ending: Str) -> Text {
  refusal(:output, "x from 1 to 9 {ending}\na: rises from 1 to 9")
}

test "a step is a plain decimal above zero" {
  expect step_refusal("in steps of {each("0", "-0", "0.00", "-2")}")
    == "1: a step has to be above zero"
  bad = each(".5", "1e0", "1/2", "two")
  expect step_refusal("in steps of {bad}") == "1: expected a number, but found `{bad}`"
}

test "a step is written one way" {
  expect step_refusal("in steps of") == "1: expected a number, but the line ended"
  expect step_refusal("in steps 2") == "1: expected `of`, but found `2`"
  expect step_refusal("in step of 2") == "1: expected `steps`, but found `step`"
  expect step_refusal("in steps of 2 rpm") == "1: expected the end of the line, but found `rpm`"
  expect step_refusal("in steps of 2,5") == "1: expected the end of the line, but found `,`"
  expect step_refusal("\nin steps of 2") == "2: expected `:`, but the line ended"
}

test "only an output can have a step" {
  expected = "1: expected the end of the line, but found `in`"
  expect refusal(:input, "x from 0 to 9 in steps of 1\na: rises from 1 to 9") == expected
  expect refusal(:state, "x in steps of 1\na") == expected
}

test "a range has to hold a step" {
  expect step_refusal("in steps of 9") == "accepted"
  expect step_refusal("in steps of 9.01")
    == "1: no multiple of 9.01 is in the range, which is 1 to 9"
}

test "a wrong word is refused" {
  heading = "x from 0 to 9\n"
  expect refusal(:input, "{heading}a") == "2: expected `:`, but the line ended"
  expect refusal(:input, "{heading}a: 1 2") == "2: expected `rises` or `falls`, but found `1`"
  expect refusal(:input, "{heading}a: falls from 5 to 1") == "2: {backward}"
  expect refusal(:input, "{heading}a: rises from 1 to 5, falls from 4 to 6")
    == "2: the word falls before it has risen"
  expect refusal(:input, "{heading}a: {each("rises from 1 to 9.01", "falls from -1 to 5")}")
    == "2: the word slopes outside the range of `x`, which is 0 to 9"
  expect refusal(:state, "x\na b\na  b") == "3: `x` already has the word `a b`"
  expect refusal(:state, "x\na, b") == "2: expected the end of the line, but found `,`"
}
