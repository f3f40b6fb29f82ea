// Files with many inputs and few gaps, which have to be searched quickly.
import random
import tasks
import ./gaps_report
import ./model { InputCount, draw_model }
import ./rulebook

const stirring = "output stirring from 0 to 9\n slower: falls from 0 to 9"

fn sensor(name: Str) -> Text {
  """
    input {name} from 0 to 100
      low: falls from 20 to 40
      normal: rises from 20 to 40, falls from 60 to 80
      high: rises from 60 to 80
    """
}

fn rule(name: Str, condition: Str) -> Text { "rule {name}: if {condition} then stirring is slower" }

// The "stands for" column that `gaps` prints, for each output in turn. A slow search fails.
fn quick_limits(sections: [Text]) -> List<Text> {
  reports = tasks.isolated(limits: tasks.Limits { cpu: :total(5s) }, () => {
    book = rulebook.parse(sections.join("\n"))
    book.vocabulary.outputs.map(
      output => gaps_report.text(book.vocabulary.inputs, output, find(book, output))
    )
  })

  text = reports.join("")
  rows = text.lines().filter(line => line.contains("="))
  rows.map(row => copy (row.trim().cut_text("  ").1 else panic("a row has two columns")).trim())
}

test "a rule that needs many sensors to be normal has two gaps for each" {
  names = List.filled_by(30, at => "x{at}")
  steady = rule("steady", names.map(name => "{name} is normal").join(" and "))
  limits = quick_limits(names.map(name => sensor(name)) + [stirring, steady])
  expect limits.size == 60
  expect limits[..2] == ["x0 <= 20", "20 < x0 < 80, x1 <= 20"]
}

test "an input that covers every condition can be declared last" {
  alarms = List.filled_by(
    30,
    at => "{sensor("x{at}")}\n{rule("r{at}", "x{at} is high and batch is high")}",
  )
  usual = ["low", "normal", "high"].map(word => rule(word, "batch is {word}"))
  expect quick_limits(alarms + usual + [stirring, sensor("batch")]) == []
}

// What a condition can say about a sensor, and in how many stretches that's false.
const checks: List<(Text, Int)> = [
  ("low", 1),
  ("normal", 2),
  ("high", 1),
  ("not low", 1),
  ("not high", 1),
]

test "a condition on many sensors is searched quickly, however it's written" (seed: u64) {
  var rng = random.new(seed), sections: List<Text> = [stirring], parts = List<Text>(), gap_count = 0
  for at in 0..24 {
    (word, false_stretches) = checks[rng.below(checks.size)]
    sections.push(sensor("x{at}"))
    parts.push("x{at} is {word}")
    gap_count += false_stretches
  }

  while parts.size > 1 {
    left = parts.swap_remove(rng.below(parts.size))
    right = parts.swap_remove(rng.below(parts.size))
    alarm = "alarm{parts.size}"
    match rng.below(3) {
      0 => parts.push("({left} and {right})")
      1 => parts.push("not (not {left} or not {right})")
      else => {
        sections.push("state {alarm}\n on")
        sections.push("rule {alarm}a: if not {left} then {alarm} is on")
        sections.push("rule {alarm}b: if not {right} then {alarm} is on")
        parts.push("{alarm} is not on")
      }
    }
  }

  sections.push(rule("steady", parts[0]))
  rng.shuffle(edit sections)
  expect quick_limits(sections).size == gap_count
}

test "special cases of other rules change no gap, and don't slow the search" (
  seed: u64,
  input_count: InputCount,
) {
  var rng = random.new(seed)
  model = draw_model(edit rng, input_count)
  var sections: List<Text> = [model.source(edit rng)]
  expected = quick_limits(sections)
  for at in 0..24 {
    usual = rng.choice(model.rules) else break
    condition =
      "{model.premise_text(usual.premise)} and x{at} is {checks[rng.below(checks.size)].0}"
    sections.push(sensor("x{at}"))
    sections.push("rule special{at}: if {condition} then {model.word_text(usual.conclusions[0])}")
  }

  rng.shuffle(edit sections)
  expect quick_limits(sections) == expected
}

test "a very long condition or chain still has its inputs searched" {
  long = "{"x is high and ".repeat(1200)}x is high"
  var sections: List<Text> = [
    stirring,
    sensor("idle"),
    sensor("x"),
    sensor("spare"),
    "state s0\n on",
  ]
  sections.push("rule r0: if {long} then s0 is on")
  last = each(0, 1100)
  for at in 1..=last {
    sections.push(
      "state s{at}\n on\nrule r{at}: if s{at - 1} is on or s{at - 1} is on then s{at} is on"
    )
  }

  expect quick_limits(sections + [rule("act", "s{last} is on")]) == ["x <= 60"]
}

const grades: List<Text> = ["low", "normal", "high"]

// A rule of a chain: the sensor that its table adds, the grade so far, and that sensor's grade.
data Cell { link: Int, so_far: Int, grade: Int }

// Carries a grade down the sensors, with a table of nine rules at each link. `outcome` gives each
// rule's conclusion, or none to leave the rule out.
fn chain_of_tables(sensor_count: Int, outcome: fn(Cell) -> Int?) -> List<Text> {
  var sections: List<Text> = [sensor("stirring").replace("input", "output"), sensor("x1")]
  for link in 2..=sensor_count {
    from = if link == 2 { "x1" } else { "s{link - 1}" }
    to = if link == sensor_count { "stirring" } else { "s{link}" }
    sections.push(sensor("x{link}"))
    if link < sensor_count { sections.push("state {to}\n{grades.join("\n")}") }
    for so_far, earlier in grades {
      for grade, word in grades {
        concluded = outcome(Cell { link, so_far, grade }) else continue
        condition = "{from} is {earlier} and x{link} is {word}"
        sections.push(
          "rule r{link}_{so_far}{grade}: if {condition} then {to} is {grades[concluded]}"
        )
      }
    }
  }

  sections
}

fn Cell.worst(self) -> Int { max(@so_far, @grade) }

test "a chain that carries the worst so far has no gaps" {
  expect quick_limits(chain_of_tables(each(13, 20), cell => cell.worst())) == []
}

test "a rule that's missing from the end of that chain leaves one gap" {
  count = each(13, 20)
  missing = Cell { link: count, so_far: 0, grade: 0 }
  sections = chain_of_tables(count, cell => if cell == missing { none } else { cell.worst() })
  expect quick_limits(sections) == [List.filled_by(count, at => "x{at + 1} <= 20").join(", ")]
}

// The limit within which a sensor has this grade and no other.
fn only_grade(sensor_number: Int, grade: Int) -> Text {
  ["x <= 20", "40 <= x <= 60", "x >= 80"][grade].replace("x", "x{sensor_number}")
}

// Each gap's limits, sorted, once the declarations and the rules have been shuffled.
fn shuffled_limits(edit rng: random.Rng, take sections: List<Text>) -> List<List<Text>> {
  rng.shuffle(edit sections)
  quick_limits(sections).map(gap => gap.split_text(", ").map(limit => copy limit).sorted())
}

test "a chain's gap is found quickly, at any link and in any order" (seed: u64) {
  var rng = random.new(seed)
  missing = Cell { link: 2 + rng.below(12), so_far: 0, grade: 1 + rng.below(2) }
  sections = chain_of_tables(13, cell => if cell == missing { none } else { cell.worst() })
  limits = List.filled_by(missing.link - 1, at => only_grade(at + 1, 0))
    + [only_grade(missing.link, missing.grade)]
  expect shuffled_limits(edit rng, sections) == [limits.sorted()]
}

test "a chain is searched quickly, whatever its tables conclude" (seed: u64, has_gap: Bool) {
  var rng = random.new(seed)
  var tables = List.filled(12, [0, 0, 0, 1, 1, 1, 2, 2, 2])
  for edit outcomes in tables { rng.shuffle(edit outcomes) }
  missing = Cell { link: 2, so_far: rng.below(3), grade: rng.below(3) }
  sections = chain_of_tables(13, cell => {
    if has_gap and cell == missing { return none }
    tables[cell.link - 2][3 * cell.so_far + cell.grade]
  })

  gap: List<Text> = [only_grade(1, missing.so_far), only_grade(2, missing.grade)]
  expect shuffled_limits(edit rng, sections) == List.filled(Int(has_gap), gap.sorted())
}

// Unlike a chain, this is slow for a search that starts with the inputs behind the state.
test "a full table is noticed quickly beside a state that ties many sensors together" {
  var sections = chain_of_tables(2, cell => cell.worst())
  sections += ["state alarm\n on", "rule ease: if alarm is on then stirring is low"]
  for at in 0..30 {
    sections.push(sensor("y{at}"))
    sections.push("rule a{at}: if y{at} is high and y{(at + 1) % 30} is high then alarm is on")
    sections.push("rule b{at}: if y{at} is low and y{(at + 7) % 30} is low then alarm is on")
  }

  expect quick_limits(sections) == []
}
