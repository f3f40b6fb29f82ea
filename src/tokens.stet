// Splits a rule file into tokens, and reads them one at a time.
import unicode
import ./decimals
import ./fraction { Fraction }
import ./mistake { Mistake }

data Token { text: Text, line: Int }

// The tokens of one or more lines, and how many of them have been read.
pub type Tokens { items: List<Token>, at: Size = 0 } where items.size > 0

const punctuation: List<Text> = [":", ",", "(", ")"]
const reserved: List<Text> = ["if", "then", "is", "and", "or", "not"]

// Returns the tokens of each line that has any.
pub fn split_lines(source: Str) -> List<Tokens> {
  var lines = List<Tokens>()
  for index, text in source.lines() {  // This drops a byte-order mark at the very start.
    line = index + 1
    if text.chars.any(char => char != '\t' and char.is_unsafe_to_print()) {
      fail Mistake { line, message: "the line has a control character" }
    }

    (code, comment) = text.cut('#')
    if code.chars.first_where(is_invisible) is some(char) {
      number = Int(char).hex(4).upper_ascii()
      fail Mistake { line, message: "the line has an invisible character, U+{number}" }
    }

    if comment is some(after) and not is_clear_comment(code, after) {
      fail Mistake { line, message: "a `#` starts a comment, and needs a space on each side" }
    }

    var spaced = copy code
    for mark in punctuation { spaced = spaced.replace(mark, " {mark} ") }
    items = unicode.words(spaced).map(word => Token { text: word, line })
    if not items.is_empty() { lines.push(Tokens { items }) }
  }

  lines
}

// Whether the `#` between these two can't have been meant as part of a name, as in `tank #1`.
fn is_clear_comment(before: Str, after: Str) -> Bool {
  if unicode.trim(before).is_empty() { return true }
  [before.chars.last(), after.chars.first()].all(neighbor => neighbor?.is_space() else true)
}

// These come with pasted text, and would make two names that look the same differ.
fn is_invisible(char: Char) -> Bool {
  char is '\u{ad}' | '\u{200b}'..='\u{200d}' | '\u{2060}'..='\u{2064}' | '\u{feff}'
}

pub fn Tokens.append(edit self, next_line: Tokens) { @items.extend(next_line.items) }

pub fn Tokens.peek(self) -> Str? { @items.get(@at)?.text }

// The line of the next token, or of the last if they've all been read.
pub fn Tokens.line(self) -> Int { @items[min(@at, @items.size - 1)].line }

pub fn Tokens.mistake(self, message: Str) -> Mistake { Mistake { line: @line(), message } }

pub fn Tokens.unexpected(self, wanted: Str) -> Mistake {
  found = if @peek() is some(text) { "found `{text}`" } else { "the line ended" }
  @mistake("expected {wanted}, but {found}")
}

// Reads `keyword` if it's next, and returns whether it was.
pub fn Tokens.eat(edit self, keyword: Str) -> Bool {
  if @peek() != keyword { return false }
  @at += 1
  true
}

pub fn Tokens.keyword(edit self, keyword: Str) {
  if not @eat(keyword) { fail @unexpected("`{keyword}`") }
}

pub fn Tokens.end(self) {
  if @peek() is not none { fail @unexpected("the end of the line") }
}

pub fn Tokens.number(edit self) -> Fraction {
  number = decimals.parse(@peek() else "") else fail @unexpected("a number")
  @at += 1
  number
}

fn Tokens.is_at_name(self) -> Bool {
  @peek() is some(text) and not punctuation.has(text) and not reserved.has(text)
}

// Reads one token that isn't punctuation or reserved. `wanted` describes it, for a mistake.
pub fn Tokens.name(edit self, wanted: Str) -> Text {
  if not @is_at_name() { fail @unexpected(wanted) }
  @at += 1
  @items[@at - 1].text
}

// Reads a word of the rule language, which may be several names on a line, as in "a little faster".
pub fn Tokens.word(edit self) -> Text {
  line = @line()
  var word = @name("a word")
  while @is_at_name() and @line() == line { word += " {@name("a word")}" }
  word
}
