// Reads a batch log: CSV with a heading, a label in the first column, and a column for each input.
import csv
import unicode
import ./vocabulary { Variable }

// Something that's wrong with a log as a whole. A bad reading isn't one of these.
pub data BadLog { line: Int, message: Text }

// There's a cell for each input, in the order of their declarations, without the spaces around it.
pub data Row { label: Text, cells: List<Text> }

pub data BatchLog { label_heading: Text, rows: List<Row> }

pub fn parse(inputs: [Variable], source: Str) -> BatchLog {
  var reader = csv.reader(source, ',')
  if not next_row(edit reader) { fail BadLog { line: 1, message: "the log has no rows" } }
  (heading_line, width) = (reader.line, reader.row.size)
  label_heading = read_label(reader)
  columns = find_columns(inputs, reader)

  var rows = List<Row>()
  while next_row(edit reader) {
    if reader.row.size != width {
      found = reader.row.size.with_noun("cell", "cells")
      fail mistake(reader, "the row has {found}, but the heading has {width}")
    }

    rows.push(Row {
      label: read_label(reader),
      cells: columns.map(column => copy unicode.trim(reader.row[column])),
    })
  }

  if rows.is_empty() {
    fail BadLog { line: heading_line, message: "the log has no rows" }
  }

  BatchLog { label_heading, rows }
}

fn next_row(edit reader: csv.Reader) -> Bool {
  reader.next() catch e { fail BadLog { line: e.line, message: "{e.kind.message()}" } }
}

fn mistake(reader: csv.Reader, message: Str) -> BadLog { BadLog { line: reader.line, message } }

fn read_label(reader: csv.Reader) -> Text {
  label = reader.row[0]
  if label.chars.any(char => char.is_unsafe_to_print()) {
    fail mistake(reader, "the first column has a control character")
  }

  label
}

// Returns the position of each input's column, which is never the first.
fn find_columns(inputs: [Variable], heading: csv.Reader) -> List<Size> {
  var named = Map<Text, List<Size>>()
  for column in 1..heading.row.size {
    named.get_or_insert(unicode.trim(heading.row[column]), []).push(column)
  }

  var columns = List<Size>()
  for input in inputs {
    found = named.get(input.name) else fail mistake(heading, "there's no column for `{input.name}`")
    [column] = found else fail mistake(heading, "`{input.name}` has more than one column")
    columns.push(column)
  }

  columns
}
