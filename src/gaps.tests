// Files with many inputs and few gaps, which have to be searched quickly.
import random
import tasks
import ./model { InputCount, draw_model }
import ./report
import ./rulebook

const stirring = "output stirring from 0 to 9\n slower: falls from 0 to 9"

fn sensor(name: Str) -> Text {
  """
    input {name} from 0 to 100
      low: falls from 20 to 40
      normal: rises from 20 to 40, falls from 60 to 80
      high: rises from 60 to 80
    """
}

fn rule(name: Str, condition: Str) -> Text { "rule {name}: if {condition} then stirring is slower" }

// The "stands for" column that `gaps` prints, for each output in turn. A slow search fails.
fn quick_limits(sections: [Text]) -> List<Text> {
  reports = tasks.isolated(limits: tasks.Limits { cpu: :total(5s) }, () => {
    book = rulebook.parse(sections.join("\n"))
    book.vocabulary.outputs.map(
      output => report.gaps_report(book.vocabulary.inputs, output, find(book, output))
    )
  })

  text = reports.join("")
  rows = text.lines().filter(line => line.contains("="))
  rows.map(row => copy (row.trim().cut_text("  ").1 else panic("a row has two columns")).trim())
}

test "a rule that needs many sensors to be normal has two gaps for each" {
  names = List.filled_by(30, at => "x{at}")
  steady = rule("steady", names.map(name => "{name} is normal").join(" and "))
  limits = quick_limits(names.map(name => sensor(name)) + [stirring, steady])
  expect limits.size == 60
  expect limits[..2] == ["x0 <= 20", "20 < x0 < 80, x1 <= 20"]
}

test "an input that covers every condition can be declared last" {
  alarms = List.filled_by(
    30,
    at => "{sensor("x{at}")}\n{rule("r{at}", "x{at} is high and batch is high")}",
  )
  usual = ["low", "normal", "high"].map(word => rule(word, "batch is {word}"))
  expect quick_limits(alarms + usual + [stirring, sensor("batch")]) == []
}

// What a condition can say about a sensor, and in how many stretches that's false.
const checks: List<(Text, Int)> = [
  ("low", 1),
  ("normal", 2),
  ("high", 1),
  ("not low", 1),
  ("not high", 1),
]

test "a condition on many sensors is searched quickly, however it's written" (seed: u64) {
  var rng = random.new(seed), sections: List<Text> = [stirring], parts = List<Text>(), gap_count = 0
  for at in 0..24 {
    (word, false_stretches) = checks[rng.below(checks.size)]
    sections.push(sensor("x{at}"))
    parts.push("x{at} is {word}")
    gap_count += false_stretches
  }

  while parts.size > 1 {
    left = parts.swap_remove(rng.below(parts.size))
    right = parts.swap_remove(rng.below(parts.size))
    alarm = "alarm{parts.size}"
    match rng.below(3) {
      0 => parts.push("({left} and {right})")
      1 => parts.push("not (not {left} or not {right})")
      else => {
        sections.push("state {alarm}\n on")
        sections.push("rule {alarm}a: if not {left} then {alarm} is on")
        sections.push("rule {alarm}b: if not {right} then {alarm} is on")
        parts.push("{alarm} is not on")
      }
    }
  }

  sections.push(rule("steady", parts[0]))
  rng.shuffle(edit sections)
  expect quick_limits(sections).size == gap_count
}

test "special cases of other rules change no gap, and don't slow the search" (
  seed: u64,
  input_count: InputCount,
) {
  var rng = random.new(seed)
  model = draw_model(edit rng, input_count)
  var sections: List<Text> = [model.source(edit rng)]
  expected = quick_limits(sections)
  for at in 0..24 {
    usual = rng.choice(model.rules) else break
    condition =
      "{model.premise_text(usual.premise)} and x{at} is {checks[rng.below(checks.size)].0}"
    sections.push(sensor("x{at}"))
    sections.push("rule special{at}: if {condition} then {model.word_text(usual.conclusions[0])}")
  }

  rng.shuffle(edit sections)
  expect quick_limits(sections) == expected
}

test "a very long condition or chain still has its inputs searched" {
  long = "{"x is high and ".repeat(1200)}x is high"
  var sections: List<Text> = [
    stirring,
    sensor("idle"),
    sensor("x"),
    sensor("spare"),
    "state s0\n on",
  ]
  sections.push("rule r0: if {long} then s0 is on")
  last = each(0, 1100)
  for at in 1..=last {
    sections.push(
      "state s{at}\n on\nrule r{at}: if s{at - 1} is on or s{at - 1} is on then s{at} is on"
    )
  }

  expect quick_limits(sections + [rule("act", "s{last} is on")]) == ["x <= 60"]
}
