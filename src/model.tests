// Compares generated rule files with a slow, plain model that shares no code with the program.
//
// Corners are whole numbers, slopes are at most 3 long and readings are in halves, so the model
// can count degrees exactly, in twelfths.
import random
import tasks
import ./advice
import ./fraction { Fraction }
import ./gaps
import ./helpers { degree_of, paint_rules, ratio }
import ./report
import ./rulebook { Rulebook }
import ./zones { Stretch }

const top_of_range = 9

// Each variable has two words. A rule only reads words that come earlier than those it concludes.
const variables: List<Text> = ["a", "b", "s", "y", "z"]
const first_concluded = 4
const first_output = 6
const word_count = 10

type Premise = word(Int) | negated(Premise) | all_of(List<Premise>) | any_of(List<Premise>)

data ModelRule { premise: Premise, conclusions: List<Int> }

// Each slope is where it starts and where it ends.
data ModelShape { rise: (Int, Int)?, fall: (Int, Int)? }

data Model { shapes: List<ModelShape>, rules: List<ModelRule> }

fn draw_shape(edit rng: random.Rng) -> ModelShape {
  start = rng.below(3)
  peak = start + 1 + rng.below(3)
  edge = peak + rng.below(2)
  end = min(edge + 1 + rng.below(3), top_of_range)
  kind = rng.below(3)
  ModelShape {
    rise: if kind == 0 { none } else { some((start, peak)) },
    fall: if kind == 1 { none } else { some((edge, end)) },
  }
}

fn draw_premise(edit rng: random.Rng, below: Int, depth: Int) -> Premise {
  kind = if depth == 0 { 0 } else { rng.below(5) }
  if kind <= 1 { return :word(rng.below(below)) }
  if kind == 2 { return :negated(draw_premise(edit rng, below, depth - 1)) }
  parts = List.filled_by(2 + rng.below(2), _ => draw_premise(edit rng, below, depth - 1))
  if kind == 3 { :all_of(parts) } else { :any_of(parts) }
}

fn draw_model(edit rng: random.Rng) -> Model {
  shapes = List.filled_by(word_count, _ => draw_shape(edit rng))
  rules = List.filled_by(rng.below(10), _ => {
    conclusions = List.filled_by(
      1 + rng.below(2),
      _ => first_concluded + rng.below(word_count - first_concluded),
    )
    earliest = conclusions.min() else panic("there's a conclusion")
    ModelRule { premise: draw_premise(edit rng, earliest, 2), conclusions }
  })

  Model { shapes, rules }
}

fn word_text(word: Int) -> Text { "{variables[word / 2]} is word {word}" }

fn Premise.source(self) -> Text {
  match self {
    :word(word) => word_text(word)
    :negated(inner) => "not {inner.source()}"
    :all_of(parts) => "({parts.map(part => part.source()).join(" and ")})"
    :any_of(parts) => "({parts.map(part => part.source()).join(" or ")})"
  }
}

fn ModelShape.source(self) -> Text {
  var slopes = List<Text>()
  if @rise is some((start, end)) { slopes.push("rises from {start} to {end}") }
  if @fall is some((start, end)) { slopes.push("falls from {start} to {end}") }
  slopes.join(", ")
}

// Writes the rules in this order, and reads the file back.
fn Model.rulebook(self, order: [Int]) -> Rulebook {
  var source = "state s\nword 4\nword 5\n"
  for variable in [3, 4, 0, 1] {
    source += "{if variable < 2 { "input" } else { "output" }} {variables[variable]} from 0 to {top_of_range}\n"
    for word in [2 * variable, 2 * variable + 1] {
      source += "word {word}: {@shapes[word].source()}\n"
    }
  }

  for at in order {
    rule = @rules[at]
    source += "rule r{at}: if {rule.premise.source()} then {rule.conclusions.map(word_text).join(" and ")}\n"
  }

  rulebook.parse(source)
}

fn Model.in_order(self) -> List<Int> { List.filled_by(@rules.size, at => at) }

fn ModelShape.height(self, x: F64) -> F64 {
  var height = 1.0
  if @rise is some((start, end)) { height = min(height, (x - F64(start)) / F64(end - start)) }
  if @fall is some((start, end)) { height = min(height, (F64(end) - x) / F64(end - start)) }
  max(height, 0.0)
}

fn Model.twelfths(self, premise: Premise, halves: [Int]) -> Int {
  match premise {
    :word(word) if word < first_concluded => (
      12.0 * @shapes[word].height(F64(halves[word / 2]) / 2.0)
    ).round().to_int() else panic("it's at most 12")
    :word(word) => @rules
        .filter(rule => rule.conclusions.has(word))
        .map(rule => @twelfths(rule.premise, halves))
        .max()
      else 0
    :negated(inner) => 12 - @twelfths(inner, halves)
    :all_of(parts) => parts.map(part => @twelfths(part, halves)).min() else 12
    :any_of(parts) => parts.map(part => @twelfths(part, halves)).max() else 0
  }
}

// Every conclusion about an output whose rule applies, with that rule's strength in twelfths.
fn Model.applying(self, output: Int, halves: [Int]) -> List<(Int, Int)> {
  var found = List<(Int, Int)>()
  for rule in @rules {
    strength = @twelfths(rule.premise, halves)
    for word in rule.conclusions {
      if strength > 0 and word / 2 == first_output / 2 + output { found.push((word, strength)) }
    }
  }

  found
}

fn Model.balance(self, applying: [(Int, Int)]) -> F64 {
  var area = 0.0, moment = 0.0
  for slice in 0..top_of_range * 600 {
    x = (F64(slice) + 0.5) / 600.0
    var height = 0.0
    for (word, strength) in applying {
      height = max(height, min(@shapes[word].height(x), F64(strength) / 12.0))
    }

    area += height
    moment += height * x
  }

  moment / area
}

fn draw_halves(edit rng: random.Rng) -> List<Int> {
  List.filled_by(2, _ => rng.below(2 * top_of_range + 1))
}

fn readings(halves: [Int]) -> List<Fraction> { halves.map(count => ratio(count, 2)) }

test "strengths and settings match the model" (seed: u64) {
  var rng = random.new(seed)
  model = draw_model(edit rng)
  book = model.rulebook(model.in_order())
  halves = draw_halves(edit rng)
  given = advice.advise(book, readings(halves))
  for at, rule in model.rules {
    expect book.rules[at].condition.strength(given.degrees)
      == degree_of(model.twelfths(rule.premise, halves), 12)
  }

  for output, setting in given.settings {
    applying = model.applying(output, halves)
    expect (setting is none) == applying.is_empty()
    if setting is some(exact) {
      found = exact.numerator.divide_to_float(exact.denominator) else panic("it's at most 9")
      expect (found - model.balance(applying)).abs() < 0.00002
    }
  }
}

fn printed(book: Rulebook, halves: [Int]) -> List<Text> {
  [report.advice_report(book, advice.advise(book, readings(halves)))] + book.vocabulary.outputs.map(
    output => report.gaps_report(book.vocabulary.inputs, output, gaps.find(book, output))
  )
}

test "shuffling the rules changes nothing that's printed" (seed: u64) {
  var rng = random.new(seed)
  model = draw_model(edit rng)
  halves = draw_halves(edit rng)
  var shuffled = model.in_order()
  rng.shuffle(edit shuffled)
  expect printed(model.rulebook(shuffled), halves)
    == printed(model.rulebook(model.in_order()), halves)
}

fn holds(stretch: Stretch, point: Fraction) -> Bool {
  if point == stretch.low.point { return stretch.low.is_included }
  if point == stretch.high.point { return stretch.high.is_included }
  stretch.low.point.is_below(point) and point.is_below(stretch.high.point)
}

test "an uncovered condition is in one gap, and a covered one is in none" (seed: u64) {
  var rng = random.new(seed)
  model = draw_model(edit rng)
  book = model.rulebook(model.in_order())
  for at, output in book.vocabulary.outputs {
    found = gaps.find(book, output)
    for gap in found {
      expect advice.advise(book, gap.map(stretch => stretch.sample())).settings[at] is none
    }

    for a in 0..=2 * top_of_range {
      across = found.filter(gap => holds(gap[0], ratio(a, 2)))
      for b in 0..=2 * top_of_range {
        expected = if model.applying(at, [a, b]).is_empty() { 1 } else { 0 }
        expect across.count(gap => holds(gap[1], ratio(b, 2))) == expected
      }
    }
  }
}

test "a damaged rule file is refused or used, and never panics or hangs" (
  position: u16,
  new_byte: u8?,
) {
  var bytes = paint_rules().into_bytes()
  at = Int(position) % bytes.size
  if new_byte is some(byte) { bytes[at] = byte } else { bytes.truncate(at) }
  source = bytes.utf8_lossy()
  _ = tasks.isolated(limits: tasks.Limits { cpu: :total(5s), memory: 1 << 28 }, () => {
    book = rulebook.parse(source) catch _ { return 0 }
    middles = book.vocabulary.inputs.map(input => Stretch.whole(input.range).sample())
    _ = report.advice_report(book, advice.advise(book, middles))
    book.vocabulary.outputs.sum(output => gaps.find(book, output).size)
  })
}
