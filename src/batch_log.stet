// Reads a batch log: CSV with a heading, a label in the first column, and a column for each input.
import csv
import unicode
import ./advice { BadReading }
import ./mistake { Mistake }
import ./vocabulary { Variable }

// There's a cell for each input, in the order of their declarations, without the spaces around it.
pub data Row { label: Text, cells: List<Text> }

pub data BatchLog { label_heading: Text, rows: List<Row> }

pub fn parse(inputs: [Variable], source: Str) -> BatchLog {
  // Cut off at a ditto mark, the log ends in an open quote. The reader fails there, unless it finds
  // an earlier mistake.
  ditto = find_ditto(source)
  readable = if ditto is some(at) { source[..at + 1] } else { source }
  read_rows(inputs, readable) catch csv.ParseError(e) {
    message = if ditto is not none and e.kind is :unclosed_quote {
      "a quote isn't closed on its line, and may be a ditto mark"
    } else {
      "{e.kind.message()}"
    }

    fail Mistake { line: e.line, message }
  }
}

// Finds the opening quote of the first cell that runs over a line end, and has only spaces before
// its first comma or line end. The answer only holds up to the log's first broken quote.
fn find_ditto(source: Str) -> Int? {
  var open = source.find_or_end('"')
  while open < source.size {
    cell = up_to_closing_quote(source[open + 1..])
    (first_line, later_lines) = cell.cut('\n')
    if later_lines is not none and unicode.trim(first_line.cut(',').0).is_empty() { return open }
    close = open + 1 + cell.size
    if close == source.size { break }
    open = close + 1 + source[close + 1..].find_or_end('"')
  }

  none
}

// A doubled quote doesn't close a cell. If nothing does, this is all of the text.
fn up_to_closing_quote(text: Str) -> Str {
  var end = text.find_or_end('"')
  while text[end..].starts_with(`""`) { end += 2 + text[end + 2..].find_or_end('"') }
  text[..end]
}

fn read_rows(inputs: [Variable], source: Str) -> BatchLog {
  var reader = csv.reader(source, ',')
  if not reader.next() { fail Mistake { line: 1, message: "the log has no rows" } }
  (heading_line, width) = (reader.line, reader.row.size)
  label_heading = read_label(reader)
  columns = find_columns(inputs, reader)

  var rows = List<Row>()
  while reader.next() {
    if reader.row.size != width {
      found = reader.row.size.with_noun("cell", "cells")
      fail mistake(reader, "the row has {found}, but the heading has {width}")
    }

    label = read_label(reader)
    cells = columns.map(column => copy unicode.trim(reader.row[column]))
    if is_heading(inputs, cells, reader) {
      for at, input in inputs {
        if cells[at] != input.name {
          fail mistake(reader, "a second heading has `{input.name}` in a different column")
        }
      }
    }

    rows.push(Row { label, cells })
  }

  if rows.is_empty() {
    fail Mistake { line: heading_line, message: "the log has no rows" }
  }

  BatchLog { label_heading, rows }
}

fn mistake(reader: csv.Reader, message: Str) -> Mistake { Mistake { line: reader.line, message } }

fn read_label(reader: csv.Reader) -> Text {
  label = reader.row[0]
  if label.chars.any(char => char.is_unsafe_to_print()) {
    fail mistake(reader, "the first column has a control character")
  }

  label
}

// Whether the row has no good reading among these cells, and names every input.
fn is_heading(inputs: [Variable], cells: [Text], reader: csv.Reader) -> Bool {
  for at, input in inputs {
    _ = advice.parse_reading(input, cells[at]) catch BadReading(_) { continue }
    return false
  }

  named = columns_by_name(reader)
  inputs.all(input => named.has(input.name))
}

// This leaves out the first column, which is never an input's.
fn columns_by_name(heading: csv.Reader) -> Map<Text, List<Size>> {
  var named = Map<Text, List<Size>>()
  for column in 1..heading.row.size {
    named.get_or_insert(unicode.trim(heading.row[column]), []).push(column)
  }

  named
}

// Returns the position of each input's column.
fn find_columns(inputs: [Variable], heading: csv.Reader) -> List<Size> {
  named = columns_by_name(heading)
  var columns = List<Size>()
  for input in inputs {
    found = named.get(input.name) else fail mistake(heading, "there's no column for `{input.name}`")
    [column] = found else fail mistake(heading, "`{input.name}` has more than one column")
    columns.push(column)
  }

  columns
}
