// Reads a batch log: CSV with a heading, a label in the first column, and a column for each input.
import unicode
import ./advice { valid_reading }
import ./csv_rows { CsvRow, CsvRows }
import ./mistake { Mistake }
import ./vocabulary { Variable }

// There's a cell for each input, in the order of their declarations, without the spaces around it.
pub data Row { label: Text, cells: List<Text> }

pub data BatchLog { label_heading: Text, rows: List<Row> }

// What the heading says of each row: how many cells it has, and which of them is each input's.
data Layout { width: Size, columns: List<Size> }

pub fn parse(inputs: [Variable], source: Str) -> BatchLog {
  var reader = CsvRows(source)
  if not reader.advance() { fail no_rows(1) }
  heading = reader.row()
  heading_line = heading.line
  label_heading = read_label(heading)
  layout = Layout { width: heading.cells.size, columns: find_columns(inputs, heading) }

  var rows = List<Row>()
  while reader.advance() { rows.push(read_row(inputs, layout, reader.row())) }
  if rows.is_empty() { fail no_rows(heading_line) }
  BatchLog { label_heading, rows }
}

fn no_rows(line: Int) -> Mistake { Mistake { line, message: "the log has no rows" } }

fn read_row(inputs: [Variable], layout: Layout, row: CsvRow) -> Row {
  if row.cells.size != layout.width {
    found = row.cells.size.with_noun("cell", "cells")
    fail row.mistake("the row has {found}, but the heading has {layout.width}")
  }

  label = read_label(row)
  cells = layout.columns.map(column => copy unicode.trim(row.cells[column]))
  if is_heading(inputs, cells, row) { check_same_columns(inputs, cells, row) }
  Row { label, cells }
}

// Whether the row has no good reading among the inputs' cells, and names every input.
fn is_heading(inputs: [Variable], cells: [Text], row: CsvRow) -> Bool {
  for at, input in inputs {
    if valid_reading(input, cells[at]) is not none { return false }
  }

  named = columns_by_name(row)
  inputs.all(input => named.has(input.name))
}

// The rows below a second heading are read by the first, so it mustn't move an input.
fn check_same_columns(inputs: [Variable], cells: [Text], heading: CsvRow) {
  for at, input in inputs {
    if cells[at] != input.name {
      fail heading.mistake("a second heading has `{input.name}` in a different column")
    }
  }
}

fn read_label(row: CsvRow) -> Text {
  label = row.cells[0]
  if label.chars.any(char => char.is_unsafe_to_print()) {
    fail row.mistake("the first column has a control character")
  }

  label
}

// This leaves out the first column, which is never an input's.
fn columns_by_name(heading: CsvRow) -> Map<Text, List<Size>> {
  var named = Map<Text, List<Size>>()
  for column in 1..heading.cells.size {
    named.get_or_insert(unicode.trim(heading.cells[column]), []).push(column)
  }

  named
}

// Returns the position of each input's column.
fn find_columns(inputs: [Variable], heading: CsvRow) -> List<Size> {
  named = columns_by_name(heading)
  var columns = List<Size>()
  for input in inputs {
    found = named.get(input.name) else fail heading.mistake("there's no column for `{input.name}`")
    [column] = found else fail heading.mistake("`{input.name}` has more than one column")
    columns.push(column)
  }

  columns
}
