// Reads a batch log: CSV with a heading, a label in the first column, and a column for each input.
import unicode
import ./advice { BadReading }
import ./csv_rows { CsvRow, CsvRows }
import ./mistake { Mistake }
import ./vocabulary { Variable }

// There's a cell for each input, in the order of their declarations, without the spaces around it.
pub data Row { label: Text, cells: List<Text> }

pub data BatchLog { label_heading: Text, rows: List<Row> }

pub fn parse(inputs: [Variable], source: Str) -> BatchLog {
  var reader = CsvRows(source)
  if not reader.advance() { fail Mistake { line: 1, message: "the log has no rows" } }
  heading = reader.row()
  (heading_line, width) = (heading.line, heading.cells.size)
  label_heading = read_label(heading)
  columns = find_columns(inputs, heading)

  var rows = List<Row>()
  while reader.advance() {
    row = reader.row()
    if row.cells.size != width {
      found = row.cells.size.with_noun("cell", "cells")
      fail row.mistake("the row has {found}, but the heading has {width}")
    }

    label = read_label(row)
    cells = columns.map(column => copy unicode.trim(row.cells[column]))
    if is_heading(inputs, cells, row) {
      for at, input in inputs {
        if cells[at] != input.name {
          fail row.mistake("a second heading has `{input.name}` in a different column")
        }
      }
    }

    rows.push(Row { label, cells })
  }

  if rows.is_empty() {
    fail Mistake { line: heading_line, message: "the log has no rows" }
  }

  BatchLog { label_heading, rows }
}

fn read_label(row: CsvRow) -> Text {
  label = row.cells[0]
  if label.chars.any(char => char.is_unsafe_to_print()) {
    fail row.mistake("the first column has a control character")
  }

  label
}

// Whether the row has no good reading among these cells, and names every input.
fn is_heading(inputs: [Variable], cells: [Text], row: CsvRow) -> Bool {
  for at, input in inputs {
    _ = advice.parse_reading(input, cells[at]) catch BadReading(_) { continue }
    return false
  }

  named = columns_by_name(row)
  inputs.all(input => named.has(input.name))
}

// This leaves out the first column, which is never an input's.
fn columns_by_name(heading: CsvRow) -> Map<Text, List<Size>> {
  var named = Map<Text, List<Size>>()
  for column in 1..heading.cells.size {
    named.get_or_insert(unicode.trim(heading.cells[column]), []).push(column)
  }

  named
}

// Returns the position of each input's column.
fn find_columns(inputs: [Variable], heading: CsvRow) -> List<Size> {
  named = columns_by_name(heading)
  var columns = List<Size>()
  for input in inputs {
    found = named.get(input.name) else fail heading.mistake("there's no column for `{input.name}`")
    [column] = found else fail heading.mistake("`{input.name}` has more than one column")
    columns.push(column)
  }

  columns
}
