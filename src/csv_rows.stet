// Reads a log's CSV one row at a time, and refuses broken quotes and ditto marks.
import csv
import unicode
import ./mistake { Mistake }

// `line` is where the row begins.
pub data CsvRow { line: Int, cells: [Text] }

pub type CsvRows { reader: csv.Reader, ditto_line: Int? }

pub fn CsvRows.new(source: Str) -> CsvRows {
  CsvRows { reader: csv.reader(source, ','), ditto_line: find_ditto_line(source) }
}

// Moves to the next row, and returns whether there is one.
//
// To the reader, a ditto mark opens a cell that runs on below the mark's line. So the mark is the
// first mistake just if the reader gets past that line, whether it then ends a row or fails.
pub fn CsvRows.advance(edit self) -> Bool {
  has_row = @reader.next() catch csv.ParseError(e) {
    // An unclosed quote takes the reader to the end of the log, though its line is where it opens.
    if @ditto_line is some(line) and (e.line > line or e.kind is :unclosed_quote) {
      fail ditto_mark(line)
    }

    fail Mistake { line: e.line, message: "{e.kind.message()}" }
  }

  if has_row and @ditto_line is some(line) and @row().last_line() > line { fail ditto_mark(line) }
  has_row
}

pub fn CsvRows.row(self) -> CsvRow { CsvRow { line: @reader.line, cells: @reader.row } }

pub fn CsvRow.mistake(self, message: Str) -> Mistake { Mistake { line: @line, message } }

fn CsvRow.last_line(self) -> Int { @line + @cells.sum(cell => cell.count("\n")) }

fn ditto_mark(line: Int) -> Mistake {
  Mistake { line, message: "a quote isn't closed on its line, and may be a ditto mark" }
}

// Finds the first quoted cell that runs over a line end, and has only spaces before its first comma
// or line end. Past a broken quote this may be wrong, but the reader never gets that far.
fn find_ditto_line(source: Str) -> Int? {
  var open = source.find_or_end('"')
  while open < source.size {
    cell = up_to_closing_quote(source[open + 1..])
    (first_line, later_lines) = cell.cut('\n')
    if later_lines is not none and unicode.trim(first_line.cut(',').0).is_empty() {
      return source[..open].count("\n") + 1
    }

    close = open + 1 + cell.size
    if close == source.size { break }
    open = close + 1 + source[close + 1..].find_or_end('"')
  }

  none
}

// A doubled quote doesn't close a cell. If nothing does, this is all of the text.
fn up_to_closing_quote(text: Str) -> Str {
  var end = text.find_or_end('"')
  while text[end..].starts_with(`""`) { end += 2 + text[end + 2..].find_or_end('"') }
  text[..end]
}
