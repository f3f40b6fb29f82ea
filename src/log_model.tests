// Draws logs, and works out from the model what `replay` should print for them.
import random
import ./exact { Number, higher }
import ./model { Model, ModelRule, Premise }
import ./printout { printed_setting }

// There's a valid reading for each input, but the log has a bad one for each input in `lost`. So a
// setting is expected to be the one for readings that the program never sees.
pub data DrawnRow { label: Text, readings: List<Number>, lost: List<Int> }

// Readings often repeat, so that jumps and peaks tie.
pub fn draw_rows(edit rng: random.Rng, model: Model) -> List<DrawnRow> {
  choices = List.filled_by(4, _ => model.draw_readings(edit rng))
  List.filled_by(1 + rng.below(7), at => DrawnRow {
    label: "t{at}",
    readings: choices[rng.below(choices.size)],
    lost: if rng.below(2) == 0 { [] } else { model.of_kind(:input).filter(_ => rng.below(3) == 0) },
  })
}

// Writes the columns in a random order, with one that isn't an input's.
pub fn log_source(edit rng: random.Rng, model: Model, rows: [DrawnRow]) -> Text {
  var columns: List<List<Text>> = [List.filled(rows.size + 1, "\"a, b\"")]
  for input in model.of_kind(:input) {
    scale = model.scales[input]
    hair = Number(1, 10.pow(18))
    bad: List<Text> = [
      "",
      "NaN",
      "1e0",
      scale.low().minus(hair).decimal(),
      scale.high().plus(hair).decimal(),
    ]
    cells = rows.map(row => if row.lost.has(input) {
      bad[rng.below(bad.size)]
    } else {
      row.readings[input].decimal()
    })

    columns.push(([scale.name] + cells).map(cell => if rng.below(4) == 0 {
      " {cell} "
    } else {
      cell
    }))
  }

  rng.shuffle(edit columns)
  columns.insert(0, ["time"] + rows.map(row => row.label))
  List.filled_by(rows.size + 1, line => columns.map(cells => cells[line]).join(",")).join("\n")
}

fn rests_on(model: Model, premise: Premise, input: Int) -> Bool {
  match premise {
    :word(word) => model.words[word].scale == input
      or model.rules.any(
        rule => rule.conclusions.has(word) and rests_on(model, rule.premise, input)
      )
    :negated(inner) => rests_on(model, inner, input)
    :all_of(parts) | :any_of(parts) => parts.any(part => rests_on(model, part, input))
  }
}

fn is_unknown(model: Model, rule: ModelRule, row: DrawnRow) -> Bool {
  row.lost.any(input => rests_on(model, rule.premise, input))
}

fn rules_about(model: Model, output: Int) -> List<ModelRule> {
  model.rules.filter(rule => rule.conclusions.any(word => model.words[word].scale == output))
}

fn is_withheld(model: Model, output: Int, row: DrawnRow) -> Bool {
  rules_about(model, output).any(rule => is_unknown(model, rule, row))
}

fn row_setting(model: Model, output: Int, row: DrawnRow) -> Number? {
  if is_withheld(model, output, row) { none } else { model.setting(output, row.readings) }
}

pub fn expected_exit_code(model: Model, rows: [DrawnRow]) -> Int {
  outputs = model.of_kind(:output)
  Int(rows.any(row => outputs.any(output => row_setting(model, output, row) is none)))
}

pub fn expected_rows(model: Model, rows: [DrawnRow]) -> Text {
  outputs = model.of_kind(:output)
  names = outputs.map(output => model.scales[output].name)
  var text = "time,{names.map(name => "{name},{name} why").join(",")}\n"
  for row in rows {
    text += "{row.label},{outputs.map(output => output_cells(model, output, row)).join(",")}\n"
  }

  text
}

fn output_cells(model: Model, output: Int, row: DrawnRow) -> Text {
  rules = rules_about(model, output)
  if is_withheld(model, output, row) {
    bad = row.lost.filter(input => rules.any(rule => rests_on(model, rule.premise, input)))
    return ",bad reading: {bad.map(input => model.scales[input].name).join(" ")}"
  }

  setting = model.setting(output, row.readings) else return ",no rule applies"
  most = highest(rules.map(rule => model.truth(rule.premise, row.readings)))
  names =
    rules.filter(rule => model.truth(rule.premise, row.readings) == most).map(rule => rule.name)
  "{printed_setting(model, output, setting)},{names.sorted().join(" ")} at {most}"
}

fn highest(numbers: [Number]) -> Number {
  var most = Number(0)
  for number in numbers { most = higher(most, number) }
  most
}

// The lines are as `squeezed` gives them.
pub fn expected_summary(model: Model, rows: [DrawnRow]) -> List<Text> {
  var lines: List<Text> = ["Outputs", "output set no rule bad reading biggest jump"]
  lines += model.of_kind(:output).map(output => output_line(model, output, rows))
  lines += ["Rules", "rule applied unknown peak"]
  lines + model.rules.sorted_by(rule => rule.name).map(rule => rule_line(model, rule, rows))
}

fn output_line(model: Model, output: Int, rows: [DrawnRow]) -> Text {
  set = rows.filter_map(row => row_setting(model, output, row).map(value => (row.label, value)))
  bad = rows.count(row => is_withheld(model, output, row))
  counts = "{model.scales[output].name} {set.size} {rows.size - set.size - bad} {bad}"
  jumps = List.filled_by(
    max(set.size - 1, 0),
    at => higher(set[at].1.minus(set[at + 1].1), set[at + 1].1.minus(set[at].1)),
  )

  if highest(jumps).is_zero() { return "{counts} none" }
  first = jumps.find(highest(jumps)) else panic("one jump is the biggest")
  ends = set[first..first + 2].map(
    ((label, value)) => "{printed_setting(model, output, value)} at {label}"
  )
  "{counts} {ends.join(" to ")}"
}

fn rule_line(model: Model, rule: ModelRule, rows: [DrawnRow]) -> Text {
  known = rows.filter(row => not is_unknown(model, rule, row))
  strengths = known.map(row => model.truth(rule.premise, row.readings))
  counts = "{rule.name} {strengths.count(each => not each.is_zero())} {rows.size - known.size}"
  peak = highest(strengths)
  if peak.is_zero() { return "{counts} never applied" }
  first = strengths.find(peak) else panic("one strength is the greatest")
  "{counts} {peak} at {known[first].label}"
}
