import random
import ./helpers { paint_rules, refusal_of }

fn texts(source: Str) -> Text {
  split_lines(source).map(line => line.items.map(token => token.text).join("|")).join("\n")
}

fn refusal(source: Str) -> Text {
  refusal_of(() => { _ = split_lines(source) })
}

expect texts("a:(b,\t-1.5)  °C") == "a|:|(|b|,|-1.5|)|°C"
expect texts("\u{feff}a # one\r\n\r\n  # two\nb # three") == "a\nb"
expect texts("a # one\nb#three") fails Mistake { line: 2, .. }

fn draw_spacing(edit rng: random.Rng) -> Text { ["", " ", "\t", "  ", "\u{a0}"][rng.below(5)] }

test "text is only dropped as a comment if its # begins the line or stands apart" (seed: u64) {
  var rng = random.new(seed), source = "", kept = "", unclear_lines = List<Int>()
  for line in 1..=4 {
    code = ["", "tank", "rule r:", "(x is 20 °", "a,"][rng.below(5)]
    comment = ["", "1 and y is on", "#", "é #2", ")"][rng.below(5)]
    (indent, before, after) =
      (draw_spacing(edit rng), draw_spacing(edit rng), draw_spacing(edit rng))
    source += "{indent}{code}{before}#{after}{comment}{["\n", "\r\n"][rng.below(2)]}"
    kept += "{code}\n"
    if code != "" and (before == "" or (after == "" and comment != "")) { unclear_lines.push(line) }
  }

  if unclear_lines.first() is some(line) {
    expect refusal(source) == "{line}: a `#` starts a comment, and needs a space on each side"
  } else {
    expect texts(source) == texts(kept)
  }
}

test "a control character is refused, since it could hide a line or redraw the terminal" {
  expect texts("a\nb # {each("\r", "\u{1b}", "\u{200e}", "\u{202e}", "\u{2066}")}c") fails Mistake {
    line: 2,
    message: "the line has a control character",
  }
}

const invisible: List<(Text, Text)> = [
  ("\u{ad}", "U+00AD"),
  ("\u{200b}", "U+200B"),
  ("\u{200c}", "U+200C"),
  ("\u{200d}", "U+200D"),
  ("\u{2060}", "U+2060"),
  ("\u{2061}", "U+2061"),
  ("\u{2062}", "U+2062"),
  ("\u{2063}", "U+2063"),
  ("\u{2064}", "U+2064"),
  ("\u{feff}", "U+FEFF"),
]

test "wherever an invisible character is pasted, it's refused or it changes nothing" (
  position: u16,
  has_mark: Bool,
) {
  (pasted, code) = each(invisible)
  source = "{if has_mark { "\u{feff}" } else { "" }}{paint_rules()}"
  before = source.first_bytes(Int(position) % (source.size + 1))
  damaged = "{before}{pasted}{source[before.size..]}"
  is_in_comment = before.split('\n').last()?.has('#') == true
  is_only_mark = before.is_empty() and code == "U+FEFF" and not has_mark
  if is_in_comment or is_only_mark {
    expect texts(damaged) == texts(paint_rules())
  } else {
    line = before.count("\n") + 1
    expect refusal(damaged) == "{line}: the line has an invisible character, {code}"
  }
}

test "other characters can be in a name, and look-alike spellings are kept apart" {
  other = each("\u{ac}", "\u{ae}", "\u{301}", "\u{2065}", "\u{fe0f}", "\u{fefc}", "\u{ff01}")
  expect texts("e{other} e") == "e{other}|e"
}

test "a word ends at a reserved name, or with its line" {
  lines = split_lines("a  little faster and much\nslower")
  var tokens = copy lines[0]
  tokens.append(lines[1])
  expect tokens.word() == "a little faster"
  expect tokens.word() fails Mistake { line: 1, message: "expected a word, but found `and`" }
  tokens.keyword("and")
  expect tokens.word() == "much"
  expect tokens.number() fails Mistake { line: 2, message: "expected a number, but found `slower`" }
  expect tokens.word() == "slower"
  expect tokens.keyword(":") fails Mistake { line: 2, message: "expected `:`, but the line ended" }
}
