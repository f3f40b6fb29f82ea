// What the model expects the commands to print, and a reader for what `gaps` does print.
import ./exact { Number }
import ./model { Model }

// The words of each line that has any, so that the width of a column doesn't matter.
pub fn squeezed(text: Str) -> List<Text> {
  text.lines().filter(line => not line.is_blank()).map(line => line.words().list().join(" "))
}

pub fn expected_advice(model: Model, readings: [Number]) -> List<Text> {
  var lines: List<Text> = ["Settings"]
  lines += model.of_kind(:output).map(output => setting_line(model, output, readings))
  if not model.rules.is_empty() { lines.push("Rule strengths") }
  lines += strength_lines(model, readings)
  lines.push("Readings")
  lines + model.of_kind(:input).map(input => reading_line(model, input, readings))
}

fn setting_line(model: Model, output: Int, readings: [Number]) -> Text {
  scale = model.scales[output]
  setting =
    model.setting(output, readings) else return "{scale.name} no setting, because no rule applies"
  number = printed_setting(model, output, setting)
  if scale.step is none { return "{scale.name} {number} (exactly {setting})" }
  point = model.balance_point(output, readings) else panic("a setting has a balance point")
  "{scale.name} {number} (nearest step to {point})"
}

pub fn printed_setting(model: Model, output: Int, setting: Number) -> Text {
  scale = model.scales[output]
  if scale.step is some(step) { return setting.to_places(step.places()) }
  var finest = max(scale.low().places(), scale.high().places())
  for slope in model.words_of(output).flat_map(word => model.words[word].slopes) {
    finest = max(finest, max(slope.zero_at.places(), slope.one_at.places()))
  }

  setting.to_places(finest + 2)
}

fn strength_lines(model: Model, readings: [Number]) -> List<Text> {
  var ranked = model.rules
    .sorted_by(rule => rule.name)
    .map(rule => (rule, model.truth(rule.premise, readings)))
  ranked.sort_with((a, b) => b.1.is_below(a.1))
  ranked.map(((rule, strength)) => {
    bar = List.filled_by(10, cell => if Number(cell, 10).is_below(strength) { "█" } else { "░" })
    conclusions = rule.conclusions.map(word => model.word_text(word))
    "{rule.name} {bar.join("")} {strength} {conclusions.join(" and ")}"
  })
}

fn reading_line(model: Model, input: Int, readings: [Number]) -> Text {
  words = model.words_of(input).filter_map(word => {
    degree = model.truth(:word(word), readings)
    if degree.is_zero() { none } else { "{degree} word {word}" }
  })

  holding = if words.is_empty() { "none of its words" } else { words.join(", ") }
  "{model.scales[input].name} {readings[input].decimal()} {holding}"
}

// One comparison in a "stands for" column, turned so that the input is on the left.
pub data Limit { input: Int, sign: Text, number: Number }

// A row that `gaps` printed. `arguments` is the sample as it was written.
pub data PrintedGap { arguments: Text, sample: List<Number>, limits: List<Limit> }

pub fn PrintedGap.stands_for(self, readings: [Number]) -> Bool {
  @limits.all(limit => {
    reading = readings[limit.input]
    limit.sign.contains(
      if reading == limit.number { "=" } else if reading.is_below(limit.number) { "<" } else { ">" }
    )
  })
}

// Reads the part of the report that's about one output.
pub fn read_gaps(model: Model, output: Int, text: Str) -> List<PrintedGap> {
  name = model.scales[output].name
  lines = squeezed(text)
  if lines == ["Some rule applies to {name} in every condition."] { return [] }
  expect lines.size > 2
  expect lines[..2] == ["No rule applies to {name} in these conditions:", "sample stands for"]
  lines[2..].map(line => read_gap(model, line))
}

fn read_gap(model: Model, line: Str) -> PrintedGap {
  words = line.words().list()
  inputs = model.of_kind(:input)
  limits = words[inputs.size..].join(" ")
  PrintedGap {
    arguments: words[..inputs.size].join(" "),
    sample: inputs.map(
      input => Number.read(words[input].trim_prefix("{model.scales[input].name}="))
    ),
    limits: if limits == "all readings" {
      []
    } else {
      limits.split(',').list().flat_map(limit => read_limits(model, limit))
    },
  }
}

fn read_limits(model: Model, text: Str) -> List<Limit> {
  match text.words().list() {
    [name, sign, number] => [read_limit(model, name, sign, number)]
    [low, above, name, below, high] => [
      read_limit(model, name, above.replace("<", ">"), low),
      read_limit(model, name, below, high),
    ]
    else => panic("a limit is one comparison or two")
  }
}

fn read_limit(model: Model, name: Str, sign: Str, number: Str) -> Limit {
  expect sign is "<" | "<=" | "=" | ">=" | ">"
  input = model.scales.find_where(scale => scale.name == name) else panic("a limit names an input")
  Limit { input, sign, number: Number.read(number) }
}
