// Compares the program with the model, on drawn rule files.
import random
import tasks
import ./advice
import ./exact { Number }
import ./fraction { Fraction }
import ./gaps
import ./helpers { as_fraction, paint_rules }
import ./model { InputCount, draw_model }
import ./printout { squeezed }
import ./report
import ./rulebook
import ./zones { Stretch }

test "strengths and settings match the model exactly" (seed: u64, input_count: InputCount) {
  var rng = random.new(seed)
  model = draw_model(edit rng, input_count)
  book = rulebook.parse(model.source(edit rng))
  readings = model.draw_readings(edit rng)
  given = advice.advise(book, readings.map(as_fraction))
  for rule in model.rules {
    parsed = book.rules.first_where(each => each.name == rule.name) else panic("a rule is lost")
    expect "{parsed.condition.strength(given.degrees)}" == "{model.truth(rule.premise, readings)}"
  }

  expect given.settings.map(setting => setting.map(found => "{found.value}"))
    == model.of_kind(:output).map(output => model.setting(output, readings).map(exact => "{exact}"))
  expect given.settings.map(setting => setting.map(found => "{found.balance_point}"))
    == model.of_kind(:output)
      .map(output => model.balance_point(output, readings).map(exact => "{exact}"))
}

fn printed(source: Str, readings: [Number]) -> List<Text> {
  book = rulebook.parse(source)
  [report.advice_report(book, advice.advise(book, readings.map(as_fraction)))]
    + book.vocabulary.outputs.map(
      output => report.gaps_report(book.vocabulary.inputs, output, gaps.find(book, output))
    )
}

test "shuffling the rules changes nothing that's printed" (seed: u64, input_count: InputCount) {
  var rng = random.new(seed)
  model = draw_model(edit rng, input_count)
  readings = model.draw_readings(edit rng)
  expect printed(model.source(edit rng), readings) == printed(model.source(edit rng), readings)
}

test "taking away a step changes nothing that's printed but that output's setting" (
  seed: u64,
  input_count: InputCount,
) {
  var rng = random.new(seed)
  var model = draw_model(edit rng, input_count)
  readings = model.draw_readings(edit rng)
  before = squeezed(printed(model.source(edit rng), readings).join("\n"))
  outputs = model.of_kind(:output)
  at = rng.below(outputs.size)
  model.scales[outputs[at]].step = none
  after = squeezed(printed(model.source(edit rng), readings).join("\n"))

  // The settings come first, below their title.
  expect before[..at + 1] == after[..at + 1] and before[at + 2..] == after[at + 2..]
}

fn holds(stretch: Stretch, point: Fraction) -> Bool {
  if point == stretch.low.point { return stretch.low.is_included }
  if point == stretch.high.point { return stretch.high.is_included }
  stretch.low.point.is_below(point) and point.is_below(stretch.high.point)
}

test "an uncovered condition is in one gap, and a covered one is in none" (seed: u64) {
  var rng = random.new(seed)
  model = draw_model(edit rng, 2)
  book = rulebook.parse(model.source(edit rng))
  second = model.scales[1].probes().map(b => (b, as_fraction(b)))
  for at, output in model.of_kind(:output) {
    found = gaps.find(book, book.vocabulary.outputs[at])
    for gap in found {
      expect advice.advise(book, gaps.sample_of(gap)).settings[at] is none
    }

    for a in model.scales[0].probes() {
      across = found.filter(gap => holds(gap[0], as_fraction(a)))
      for (b, point) in second {
        expect across.count(gap => holds(gap[1], point))
          == Int(not model.is_covered(output, [a, b]))
      }
    }
  }
}

test "a damaged rule file is refused or used, and never panics or hangs" (
  position: u16,
  new_byte: u8?,
) {
  var bytes = paint_rules().into_bytes()
  at = Int(position) % bytes.size
  if new_byte is some(byte) { bytes[at] = byte } else { bytes.truncate(at) }
  source = bytes.utf8_lossy()
  _ = tasks.isolated(limits: tasks.Limits { cpu: :total(5s), memory: 1 << 28 }, () => {
    book = rulebook.parse(source) catch _ { return 0 }
    middles = book.vocabulary.inputs.map(input => Stretch.whole(input.range).sample())
    _ = report.advice_report(book, advice.advise(book, middles))
    book.vocabulary.outputs.sum(output => gaps.find(book, output).size)
  })
}
