// Lays out what came of replaying a log.
import ./degree { Degree }
import ./replay { Outcome }
import ./report { rounded_setting }
import ./rulebook { Rulebook }
import ./vocabulary { Variable }

pub fn heading_line(book: Rulebook, label_heading: Str) -> Text {
  var cells: List<Text> = [label_heading]
  for output in book.vocabulary.outputs { cells += [output.name, "{output.name} why"] }
  csv_line(cells)
}

pub fn row_line(book: Rulebook, label: Str, outcome: Outcome) -> Text {
  var cells: List<Text> = [label]
  for at, output in book.vocabulary.outputs {
    (setting, why): (Text, Text) = match outcome.verdicts[at] {
      :set(value) => (rounded_setting(value, output), strongest_rules(book, output, outcome))
      :no_rule => ("", "no rule applies")
      :bad_reading(bad) => {
        ("", "bad reading: {bad.map(input => book.vocabulary.inputs[input].name).join(" ")}")
      }
    }

    cells += [setting, why]
  }

  csv_line(cells)
}

// Takes an output that has a setting, and gives a text such as "calm hold at 1/2".
fn strongest_rules(book: Rulebook, output: Variable, outcome: Outcome) -> Text {
  var names = List<Str>(), greatest = Degree.zero()
  for at, rule in book.rules {
    if not rule.conclusions.any(word => output.shapes.has(word)) { continue }
    strength = outcome.strengths[at] else panic("an output with a setting has no unknown rule")
    if greatest.is_below(strength) {
      greatest = strength
      names.clear()
    }

    if strength == greatest { names.push(rule.name) }
  }

  "{names.sorted().join(" ")} at {greatest}"
}

// `csv.Writer` would also quote a label that begins with a byte-order mark. No cell here can have a
// line break.
fn csv_line(cells: [Text]) -> Text { "{cells.map(cell => csv_cell(cell)).join(",")}\n" }

fn csv_cell(cell: Str) -> Text {
  if cell.has(',') or cell.has('"') { "\"{cell.replace("\"", "\"\"")}\"" } else { cell }
}
