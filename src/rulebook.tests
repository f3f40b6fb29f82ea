import ./helpers { refusal_of }
import ./inference { Condition }

// This declares words 0 to 5, and takes up lines 1 to 9.
const declarations = """
  input x from 0 to 10
    low: falls from 0 to 10
    fairly high: rises from 0 to 10
  state s
    on
    off
  output y from 0 to 10
    less: falls from 0 to 10
    more: rises from 0 to 10
  """

fn condition(text: Str) -> Condition {
  support = """
    rule support: if x is low then s is on and s is off
    rule act: if s is on then y is less
    """
  parse("{declarations}\nrule r: if {text} then y is more\n{support}").rules[0].condition
}

fn refusal_of_file(source: Str) -> Text {
  refusal_of(() => { _ = parse(source) })
}

fn refusal(rules: Str) -> Text { refusal_of_file("{declarations}\n{rules}") }

expect condition("x is fairly high") == :word(1)
expect condition("x is not low") == :negated(:word(0))
expect condition("not x is low and s is on") == :both(:negated(:word(0)), :word(2))

expect condition("x is low or s is on or s is off")
  == :either(:word(0), :either(:word(2), :word(3)))

expect condition("not (x is low or s is on) and y is less")
  == :both(:negated(:either(:word(0), :word(2))), :word(4))

test "a rule can span lines, conclude several words and come before its declarations" {
  rule = "rule r:\n if x is low\n then s is on\n and y is less and s is on"
  book = parse("{rule}\n{declarations}\nrule act: if s is on then y is more")
  expect book.rules == [
    Rule { name: "r", line: 1, condition: :word(0), conclusions: [2, 4] },
    Rule { name: "act", line: 14, condition: :word(2), conclusions: [5] },
  ]
  expect book.chain.links.size == 3
}

test "a space that's pasted from a document is a space" {
  space = each("\u{a0}", "\u{202f}", "\u{2009}", "\u{3000}")
  source = "{declarations}\nrule r: if x is not fairly high then y is more"
  expect parse(source.replace(" ", space)).rules == parse(source).rules
  expect refusal("state risk\n high\n high{space}") == "12: `risk` already has the word `high`"
}

test "a wrong file is refused" {
  expect refusal_of_file("# nothing yet") == "0: no output is declared"
  expect refusal_of_file("\ninputs x")
    == "2: expected `input`, `state`, `output` or `rule`, but found `inputs`"
  expect refusal("state x\n on") == "10: `x` is declared twice"
  expect refusal("rule r: if x is low then y is less\n".repeat(2))
    == "11: there's already a rule named `r`"
}

test "a wrong rule is refused" {
  expect refusal("rule if x is low then y is less")
    == "10: expected a name for the rule, but found `if`"
  expect refusal("rule r: if x is low") == "10: expected `then`, but the line ended"
  expect refusal("rule r: if (x is low then y is less") == "10: expected `)`, but found `then`"
  expect refusal("rule r: if x is low\nand z is low then y is less") == "11: `z` isn't declared"
  expect refusal("rule r: if x is high then y is less")
    == "10: `x` has no word `high`. It has: low, fairly high"
  expect refusal("rule r: if s is on then x is low")
    == "10: `x` is an input, so a rule can't conclude it"
  expect refusal("rule r: if s is on then y is not less") == "10: expected a word, but found `not`"
  expect refusal("rule r: if s is on then y is less or y is more")
    == "10: expected the end of the line, but found `or`"
  expect refusal("rule r: if s is on then y is less\nrool q: if s is off then y is more")
    == "11: expected the end of the line, but found `rool`"
}

test "and doesn't mix with or" {
  expect refusal(
    "rule r: if x is low {each("and s is on or", "or s is on and")} s is off then y is less"
  ) == "10: use parentheses to mix `and` with `or`"
}

test "a circle is spelled out" {
  expect refusal(
    "rule a: if x is low then s is on\nrule b: if s is not off then s is on\nrule c: if s is on then s is off"
  ) == "11: the rules go in a circle: `s is on` depends on `s is off` depends on `s is on`"
  expect refusal("rule a: if y is more then y is more")
    == "10: the rules go in a circle: `y is more` depends on `y is more`"
}

test "the first test of a word with no rule is named, at the line where its rule begins" {
  rules = """
    rule z:
      if x is low
      and not (s is not off or s is on) then y is more
    rule a: if s is on then y is more
    """
  expect refusal(rules) == "10: no rule concludes `s is off`"
}

test "a rule that can never apply still concludes its word" {
  rules = """
    input z from 0 to 10
      low: falls from 0 to 4
      high: rises from 6 to 10
    rule a: if s is not on then y is more
    rule b: if z is low and z is high then s is on
    """
  expect refusal(rules) == "accepted"
}

test "any other mistake is reported ahead of a word that no rule concludes" {
  forgets = "rule a: if s is off then s is on"
  expect refusal("{forgets}\nrule b: if z is low then y is less") == "11: `z` isn't declared"
  expect refusal("{forgets}\n{forgets}") == "11: there's already a rule named `a`"
  expect refusal("{forgets}\nrule b: if y is more then y is more")
    == "11: the rules go in a circle: `y is more` depends on `y is more`"
  expect refusal_of_file("state s\n on\n off\n{forgets}") == "0: no output is declared"
}

test "the first conclusion of an untested state is named, at the line where its rule begins" {
  rules = """
    rule z:
      if x is low
      then y is more and t is on and s is on
    rule a: if x is low then s is off
    state t
      on
    """
  expect refusal(rules) == "10: no rule tests `t`"
}

test "a state needs only one tested word, and none if no rule concludes it" {
  rules = """
    rule a: if x is low then s is on
    rule b: if x is not low then s is off
    rule c: if {each("s is on", "s is not off", "not (x is low or s is on)")} then y is more
    """
  expect refusal(rules) == "accepted"
  expect refusal("rule a: if x is low then y is more") == "accepted"
}

test "any other mistake is reported ahead of an untested state" {
  ignored = "rule a: if x is low then s is on"
  expect refusal("{ignored}\nrule b: if z is low then y is less") == "11: `z` isn't declared"
  expect refusal("{ignored}\n{ignored}") == "11: there's already a rule named `a`"
  expect refusal("{ignored}\nrule b: if y is more then y is more")
    == "11: the rules go in a circle: `y is more` depends on `y is more`"
  expect refusal("{ignored}\nrule b: if y is less then y is more")
    == "11: no rule concludes `y is less`"
  expect refusal_of_file("{declarations.cut_text("output").0}{ignored}")
    == "0: no output is declared"
}

test "a misplaced # is reported ahead of a mistake in a declaration or a rule" {
  mistake = each("state x\n on", "rule a: if z is low\n then y is less")
  expect refusal("{mistake}\nrule b: if x is low then y is more#")
    == "12: a `#` starts a comment, and needs a space on each side"
}

test "a condition can be long, but not endlessly deep" {
  expect condition("x is low{" or s is on".repeat(20_000)}").words().size == 20_001
  expect condition("{"(".repeat(999)}x is low{")".repeat(999)}") == :word(0)
  expect refusal("rule r: if {each("(", "not ").repeat(1000)}x is low")
    == "10: the condition is nested too deeply"
}
