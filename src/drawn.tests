// Compares the program with the model, on drawn rule files and logs.
import random
import server/scenarios { CommandResult, run_command, write_file }
import ./advice
import ./advice_report
import ./commands/tool { refused, replayed, with_tool }
import ./exact { Number }
import ./fraction { Fraction }
import ./gaps
import ./gaps_report
import ./helpers { as_fraction }
import ./log_model { draw_rows, expected_exit_code, expected_rows, expected_summary, log_source }
import ./model { InputCount, Model, draw_draft, draw_model }
import ./printout { PrintedGap, expected_advice, read_gaps, squeezed }
import ./rulebook
import ./zones { Stretch }

fn printed(source: Str, readings: [Number]) -> List<Text> {
  book = rulebook.parse(source)
  [advice_report.text(book, advice.advise(book, readings.map(as_fraction)))]
    + book.vocabulary.outputs.map(
      output => gaps_report.text(book.vocabulary.inputs, output, gaps.find(book, output))
    )
}

fn first_broken_chain(model: Model, source: Str) -> Text? {
  var forgotten = List<Text>(), ignored = List<Text>()
  for index, line in source.lines() {
    rule = model.rules.first_where(each => line.starts_with("rule {each.name}:")) else continue
    for word in model.forgotten_words(rule.premise) {
      forgotten.push("{index + 1}: no rule concludes `{model.word_text(word)}`")
    }

    for state in model.ignored_states(rule) {
      ignored.push("{index + 1}: no rule tests `{model.scales[state].name}`")
    }
  }

  forgotten.first() else ignored.first()
}

fn holds(stretch: Stretch, point: Fraction) -> Bool {
  if point == stretch.low.point { return stretch.low.is_included }
  if point == stretch.high.point { return stretch.high.is_included }
  stretch.low.point.is_below(point) and point.is_below(stretch.high.point)
}

// Readings to try: some at random, and lines through a few samples, which cross all their limits.
fn draw_probes(edit rng: random.Rng, model: Model, found: [PrintedGap]) -> List<List<Number>> {
  var probes = List.filled_by(30, _ => model.draw_readings(edit rng))
  for _ in 0..min(found.size, 3) {
    sample = found[rng.below(found.size)].sample
    for input in model.of_kind(:input) {
      for reading in model.scales[input].probes() {
        probes.push(sample[..input] + [reading] + sample[input + 1..])
      }
    }
  }

  probes
}

test "a file is refused just when a chain lacks either half, and the first is named" (
  seed: u64,
  input_count: InputCount,
) with scenarios {
  var rng = random.new(seed)
  model = draw_draft(edit rng, input_count)
  source = model.source(edit rng)
  arguments = model.of_kind(:input)
    .map(input => "{model.scales[input].name}={model.scales[input].low().decimal()}")
  with_tool(() => {
    write_file("drawn.rules", source)
    for command in ["advise drawn.rules {arguments.join(" ")}", "gaps drawn.rules"] {
      result = run_command(command)
      if first_broken_chain(model, source) is some(mistake) {
        expect result == refused("drawn.rules:{mistake}")
      } else {
        expect result.stderr == "" and not result.stdout.is_empty()
      }
    }
  })
}

test "strengths and settings match the model exactly" (seed: u64, input_count: InputCount) {
  var rng = random.new(seed)
  model = draw_model(edit rng, input_count)
  book = rulebook.parse(model.source(edit rng))
  readings = model.draw_readings(edit rng)
  given = advice.advise(book, readings.map(as_fraction))
  for rule in model.rules {
    parsed = book.rules.first_where(each => each.name == rule.name) else panic("a rule is lost")
    expect "{parsed.condition.strength(given.degrees)}" == "{model.truth(rule.premise, readings)}"
  }

  expect given.settings.map(setting => setting.map(found => "{found.value}"))
    == model.of_kind(:output).map(output => model.setting(output, readings).map(exact => "{exact}"))
  expect given.settings.map(setting => setting.map(found => "{found.balance_point}"))
    == model.of_kind(:output)
      .map(output => model.balance_point(output, readings).map(exact => "{exact}"))
}

test "advise prints what the model expects" (seed: u64, input_count: InputCount) with scenarios {
  var rng = random.new(seed)
  model = draw_model(edit rng, input_count)
  source = model.source(edit rng)
  readings = model.draw_readings(edit rng)
  var arguments =
    model.of_kind(:input).map(input => "{model.scales[input].name}={readings[input].decimal()}")
  rng.shuffle(edit arguments)
  with_tool(() => {
    write_file("drawn.rules", source)
    result = run_command("advise drawn.rules {arguments.join(" ")}")
    expect squeezed(result.stdout) == expected_advice(model, readings)
    expect result.exit_code
      == Int(not model.of_kind(:output).all(output => model.is_covered(output, readings)))
  })
}

test "shuffling the rules changes nothing that's printed" (seed: u64, input_count: InputCount) {
  var rng = random.new(seed)
  model = draw_model(edit rng, input_count)
  readings = model.draw_readings(edit rng)
  expect printed(model.source(edit rng), readings) == printed(model.source(edit rng), readings)
}

test "taking away a step changes nothing that's printed but that output's setting" (
  seed: u64,
  input_count: InputCount,
) {
  var rng = random.new(seed)
  var model = draw_model(edit rng, input_count)
  readings = model.draw_readings(edit rng)
  before = squeezed(printed(model.source(edit rng), readings).join("\n"))
  outputs = model.of_kind(:output)
  at = rng.below(outputs.size)
  model.scales[outputs[at]].step = none
  after = squeezed(printed(model.source(edit rng), readings).join("\n"))

  // The settings come first, below their title.
  expect before[..at + 1] == after[..at + 1] and before[at + 2..] == after[at + 2..]
}

test "an uncovered condition is in one gap, and a covered one is in none" (seed: u64) {
  var rng = random.new(seed)
  model = draw_model(edit rng, 2)
  book = rulebook.parse(model.source(edit rng))
  second = model.scales[1].probes().map(b => (b, as_fraction(b)))
  for at, output in model.of_kind(:output) {
    found = gaps.find(book, book.vocabulary.outputs[at])
    for gap in found {
      expect advice.advise(book, gaps.sample_of(gap)).settings[at] is none
    }

    for a in model.scales[0].probes() {
      across = found.filter(gap => holds(gap[0], as_fraction(a)))
      for (b, point) in second {
        expect across.count(gap => holds(gap[1], point))
          == Int(not model.is_covered(output, [a, b]))
      }
    }
  }
}

test "the samples and limits that gaps prints are the model's uncovered conditions" (
  seed: u64,
  input_count: InputCount,
) with scenarios {
  var rng = random.new(seed)
  model = draw_model(edit rng, input_count)
  source = model.source(edit rng)
  with_tool(() => {
    write_file("drawn.rules", source)
    result = run_command("gaps drawn.rules")
    expect result.exit_code == Int(result.stdout.contains("No rule applies"))
    reports = result.stdout.split_text("\n\n").list()
    expect reports.size == model.of_kind(:output).size
    for at, output in model.of_kind(:output) {
      found = read_gaps(model, output, reports[at])
      for gap in found {
        expect gap.stands_for(gap.sample) and not model.is_covered(output, gap.sample)
        expect gap.limits.all(limit => model.scales[limit.input].marks.has(limit.number))
      }

      for readings in draw_probes(edit rng, model, found) {
        expect found.count(gap => gap.stands_for(readings))
          == Int(not model.is_covered(output, readings))
      }

      if rng.choice(found) is some(gap) {
        expect squeezed(run_command("advise drawn.rules {gap.arguments}").stdout)
          .has("{model.scales[output].name} no setting, because no rule applies")
      }
    }
  })
}

test "replay prints the rows and the summary that the model expects" (
  seed: u64,
  input_count: InputCount,
) with scenarios {
  var rng = random.new(seed)
  model = draw_model(edit rng, input_count)
  rows = draw_rows(edit rng, model)
  (source, log) = (model.source(edit rng), log_source(edit rng, model, rows))
  with_tool(() => {
    exit_code = expected_exit_code(model, rows)
    expect replayed(source, log) == CommandResult { exit_code, stdout: expected_rows(model, rows) }
    summary = replayed(source, log, "--summary")
    expect squeezed(summary.stdout) == expected_summary(model, rows)
    expect summary.exit_code == exit_code
  })
}

test "advise agrees with each row, with any valid readings in place of the bad ones" (
  seed: u64,
  input_count: InputCount,
) with scenarios {
  var rng = random.new(seed)
  model = draw_model(edit rng, input_count)
  rows = draw_rows(edit rng, model)
  with_tool(() => {
    lines = replayed(model.source(edit rng), log_source(edit rng, model, rows)).stdout
      .lines()
      .map(line => copy line)
    write_file("shuffled.rules", model.source(edit rng))
    for at, row in rows {
      others = model.draw_readings(edit rng)
      arguments = model.of_kind(:input).map(input => {
        reading = if row.lost.has(input) { others[input] } else { row.readings[input] }
        "{model.scales[input].name}={reading.decimal()}"
      })

      advised = squeezed(run_command("advise shuffled.rules {arguments.join(" ")}").stdout)
      for output, cells in lines[at + 1].split(',').list()[1..].chunks(2).list() {
        if cells[1].starts_with("bad reading") {
          expect cells[0] == "" and not row.lost.is_empty()
        } else {
          expect advised[output + 1].words().get(1) == if cells[0] == "" { "no" } else { cells[0] }
        }
      }
    }
  })
}
