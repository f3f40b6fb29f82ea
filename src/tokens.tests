fn texts(source: Str) -> Text {
  split_lines(source).map(line => line.items.map(token => token.text).join("|")).join("\n")
}

expect texts("a:(b,\t-1.5)  °C") == "a|:|(|b|,|-1.5|)|°C"
expect texts("\u{feff}a # one\r\n\r\n  # two\nb#three") == "a\nb"

test "a control character is refused, since it could hide a line or redraw the terminal" {
  expect texts("a\nb # {each("\r", "\u{1b}", "\u{202e}")}c") fails Mistake {
    line: 2,
    message: "the line has a control character",
  }
}

test "a word ends at a reserved name, or with its line" {
  lines = split_lines("a  little faster and much\nslower")
  var tokens = copy lines[0]
  tokens.append(lines[1])
  expect tokens.word() == "a little faster"
  expect tokens.word() fails Mistake { line: 1, message: "expected a word, but found `and`" }
  tokens.keyword("and")
  expect tokens.word() == "much"
  expect tokens.number() fails Mistake { line: 2, message: "expected a number, but found `slower`" }
  expect tokens.word() == "slower"
  expect tokens.keyword(":") fails Mistake { line: 2, message: "expected `:`, but the line ended" }
}
