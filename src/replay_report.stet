// Lays out what came of replaying a log.
import ./batch_log { Row }
import ./degree { Degree }
import ./layout { section }
import ./replay { Outcome }
import ./rounding { rounded_setting }
import ./rulebook { Rulebook }
import ./summary { Jump, Peak, Summary }
import ./vocabulary { Variable }

pub fn heading_line(book: Rulebook, label_heading: Str) -> Text {
  var cells: List<Text> = [label_heading]
  for output in book.vocabulary.outputs { cells += [output.name, "{output.name} why"] }
  csv_line(cells)
}

pub fn row_line(book: Rulebook, label: Str, outcome: Outcome) -> Text {
  proved require outcome.fits(book)

  var cells: List<Text> = [label]
  for at, output in book.vocabulary.outputs {
    (setting, why): (Text, Text) = match outcome.verdicts[at] {
      :set(value) => (rounded_setting(value, output), strongest_rules(book, output, outcome))
      :no_rule => ("", "no rule applies")
      :bad_reading(bad) => {
        ("", "bad reading: {bad.map(input => book.vocabulary.inputs[input].name).join(" ")}")
      }
    }

    cells += [setting, why]
  }

  csv_line(cells)
}

// Takes an output that has a setting, and gives a text such as "calm hold at 1/2".
fn strongest_rules(book: Rulebook, output: Variable, outcome: Outcome) -> Text {
  var names = List<Str>(), greatest = Degree.zero()
  for at, rule in book.rules {
    if not rule.conclusions.any(word => output.shapes.has(word)) { continue }
    strength = outcome.strengths[at] else panic("an output with a setting has no unknown rule")
    if greatest.is_below(strength) {
      greatest = strength
      names.clear()
    }

    if strength == greatest { names.push(rule.name) }
  }

  "{names.sorted().join(" ")} at {greatest}"
}

// `csv.Writer` would also quote a label that begins with a byte-order mark. No cell here can have a
// line break.
fn csv_line(cells: [Text]) -> Text { "{cells.map(cell => csv_cell(cell)).join(",")}\n" }

fn csv_cell(cell: Str) -> Text {
  if cell.has(',') or cell.has('"') { "\"{cell.replace("\"", "\"\"")}\"" } else { cell }
}

pub fn summary_report(book: Rulebook, rows: [Row], summary: Summary) -> Text {
  proved require summary.fits(book)

  var outputs: List<List<Text>> = [["output", "set", "no rule", "bad reading", "biggest jump"]]
  for at, output in book.vocabulary.outputs {
    tally = summary.outputs[at]
    jump = jump_text(tally.biggest_jump, output, rows)
    outputs.push([output.name, "{tally.set}", "{tally.no_rule}", "{tally.bad_reading}", jump])
  }

  var rules: List<List<Text>> = [["rule", "applied", "unknown", "peak"]]
  for at, rule in book.rules {
    tally = summary.rules[at]
    rules.push([rule.name, "{tally.applied}", "{tally.unknown}", peak_text(tally.peak, rows)])
  }

  rules[1..].sort_by(cells => cells[0][..])
  "{section("Outputs", outputs)}\n{section("Rules", rules)}"
}

fn jump_text(biggest: Jump?, output: Variable, rows: [Row]) -> Text {
  proved require output.is_decimal(),
    if biggest is some(jump) {
      output.allows(jump.from.setting) and output.allows(jump.to.setting)
    }

  jump = biggest else return "none"
  [jump.from, jump.to]
    .map(end => "{rounded_setting(end.setting, output)} at {rows[end.row].label}")
    .join(" to ")
}

fn peak_text(highest: Peak?, rows: [Row]) -> Text {
  peak = highest else return "never applied"
  "{peak.strength} at {rows[peak.row].label}"
}
