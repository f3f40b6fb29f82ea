// Draws rule files, and works out what they mean with a slow, plain model that shares no code with
// the program. Its numbers are exact, so the tests that use it allow no error.
import random
import ./exact { Number, higher, in_order, lower, middle }
import ./outline { Piece, Slope, centroid }

pub type Kind = input | state | output

// The first and last marks are the ends of the range. Corners are drawn from the marks, so that
// they often coincide. Only an output may have a step.
pub data Scale { name: Text, kind: Kind, marks: List<Number>, step: Number? }

// `scale` is the position of its variable.
pub data Term { scale: Int, slopes: List<Slope> }

pub type Premise = word(Int) | negated(Premise) | all_of(List<Premise>) | any_of(List<Premise>)

pub data ModelRule { name: Text, premise: Premise, conclusions: List<Int> }

// The inputs are the first scales, and their words are the first words. A rule only reads words
// that come earlier than those it concludes.
pub data Model { scales: List<Scale>, words: List<Term>, rules: List<ModelRule> }

pub type InputCount = Int where 1 <= it <= 5

const last_mark = 9

// The most units from one mark to the next, and the units in 1. The last outgrows a machine word
// after one multiplication.
const spacings: List<(Int, Int)> = [
  (1, 1),
  (40, 1),
  (7, 10),
  (5000, 1000),
  (10.pow(16), 10.pow(15)),
]

fn draw_marks(edit rng: random.Rng) -> List<Number> {
  (widest, per_one) = spacings[rng.below(spacings.size)]
  var units = rng.below(20 * widest) - 12 * widest
  has_whole_ends = rng.below(2) == 0  // Then the corners may be finer than the range.
  List.filled_by(last_mark + 1, at => {
    units += 1 + rng.below(widest)
    if has_whole_ends and at == 0 { return Number(units.floor_div(per_one)) }
    if has_whole_ends and at == last_mark { return Number(units.ceil_div(per_one)) }
    Number(units, per_one)
  })
}

// No step is wider than the range, so one of its multiples is in there. A fine step often leaves a
// balance point halfway between two, and a coarse one often has its nearest outside the range.
fn draw_step(edit rng: random.Rng, marks: [Number]) -> Number {
  width = marks[last_mark].minus(marks[0])
  finest = marks.map(mark => mark.places()).max() else panic("there are marks")
  steps: List<Number> = [
    Number(1 + rng.below(2), 10.pow(finest)),
    Number(25, 10.pow(rng.below(4))),
    width.times(Number(1 + rng.below(100), 100)),
    width,
  ]
  fitting = steps.filter(step => not width.is_below(step))
  fitting[rng.below(fitting.size)]
}

fn draw_slopes(edit rng: random.Rng, marks: [Number]) -> List<Slope> {
  start = rng.below(last_mark)
  peak = min(start + 1 + rng.below(3), last_mark)
  edge = peak + rng.below(2)
  end = min(edge + 1 + rng.below(3), last_mark)
  rise = Slope { zero_at: marks[start], one_at: marks[peak] }
  if edge < end and rng.below(2) == 0 {
    return [rise, Slope { zero_at: marks[end], one_at: marks[edge] }]
  }

  [if rng.below(2) == 0 { rise } else { Slope { zero_at: marks[peak], one_at: marks[start] } }]
}

fn draw_premise(edit rng: random.Rng, below: Int, depth: Int) -> Premise {
  kind = if depth == 0 { 0 } else { rng.below(5) }
  if kind <= 1 { return :word(rng.below(below)) }
  if kind == 2 { return :negated(draw_premise(edit rng, below, depth - 1)) }
  parts = List.filled_by(2 + rng.below(2), _ => draw_premise(edit rng, below, depth - 1))
  if kind == 3 { :all_of(parts) } else { :any_of(parts) }
}

// Draws a valid file, by giving a draft each rule that it forgot.
pub fn draw_model(edit rng: random.Rng, input_count: InputCount) -> Model {
  var model = draw_draft(edit rng, input_count)
  measured = model.words.count(term => model.scales[term.scale].kind is :input)
  for word in Set.of(model.rules.flat_map(rule => model.forgotten_words(rule.premise))) {
    premise = draw_premise(edit rng, measured, 2)
    model.rules.push(ModelRule { name: "r{model.rules.size}", premise, conclusions: [word] })
  }

  for state in Set.of(model.rules.flat_map(rule => model.ignored_states(rule))) {
    model.act_on(edit rng, state)
  }

  model
}

// Adds a rule that tests the state. It concludes a new word, so that it can't close a circle.
fn Model.act_on(edit self, edit rng: random.Rng, state: Int) {
  concluded = @words_of(state).filter(word => @rules.any(rule => rule.conclusions.has(word)))
  premise = Premise.word(concluded[rng.below(concluded.size)])
  @rules.push(ModelRule { name: "r{@rules.size}", premise, conclusions: [@words.size] })
  outputs = @of_kind(:output)
  scale = outputs[rng.below(outputs.size)]
  @words.push(Term { scale, slopes: draw_slopes(edit rng, @scales[scale].marks) })
}

// Draws a file whose only mistakes, if it has any, are to test words that no rule concludes, and to
// conclude states that no rule tests.
pub fn draw_draft(edit rng: random.Rng, input_count: InputCount) -> Model {
  kinds = List.filled(input_count, Kind.input)
    + List.filled(rng.below(3), Kind.state)
    + List.filled(1 + rng.below(2), Kind.output)
  var scales = List<Scale>(), measured = List<Term>(), concluded = List<Term>()
  for scale, kind in kinds {
    marks = draw_marks(edit rng)
    has_step = kind is :output and rng.below(2) == 0
    step = if has_step { some(draw_step(edit rng, marks)) } else { none }
    scales.push(Scale { name: "v{scale}", kind, marks, step })
    terms =
      List.filled_by(1 + rng.below(3), _ => Term { scale, slopes: draw_slopes(edit rng, marks) })
    if kind is :input { measured.append(terms) } else { concluded.append(terms) }
  }

  // So a state can depend on an output, and a word on another of the same variable.
  rng.shuffle(edit concluded)
  rules = List.filled_by(rng.below(12), at => {
    var conclusions = List<Int>()
    for _ in 0..=rng.below(2) {
      conclusions.push_unique(measured.size + rng.below(concluded.size))
    }

    earliest = conclusions.min() else panic("there's a conclusion")
    readable = if rng.below(2) == 0 { measured.size } else { earliest }
    ModelRule { name: "r{at}", premise: draw_premise(edit rng, readable, 2), conclusions }
  })

  Model { scales, words: measured + concluded, rules }
}

pub fn Scale.low(self) -> Number { @marks[0] }

pub fn Scale.high(self) -> Number { @marks[last_mark] }

// Every mark, and the middle of each step between two.
pub fn Scale.probes(self) -> List<Number> {
  in_order(@marks + List.filled_by(last_mark, at => middle(@marks[at], @marks[at + 1])))
}

// A reading is often at a corner, or a hair's breadth from one.
pub fn Model.draw_readings(self, edit rng: random.Rng) -> List<Number> {
  @of_kind(:input).map(scale => {
    marks = @scales[scale].marks
    at = rng.below(last_mark)
    thousandths = [0, 1, 999, 1000, rng.below(1000), rng.below(1000)][rng.below(6)]
    marks[at].plus(marks[at + 1].minus(marks[at]).times(Number(thousandths, 1000)))
  })
}

pub fn Model.of_kind(self, kind: Kind) -> List<Int> {
  List.filled_by(@scales.size, at => at).filter(scale => @scales[scale].kind == kind)
}

pub fn Model.words_of(self, scale: Int) -> List<Int> {
  List.filled_by(@words.size, at => at).filter(word => @words[word].scale == scale)
}

// The words of states and outputs that a premise tests and no rule concludes, as they're written.
pub fn Model.forgotten_words(self, premise: Premise) -> List<Int> {
  match premise {
    :word(word) if @scales[@words[word].scale].kind is :input => []
    :word(word) => if @rules.any(rule => rule.conclusions.has(word)) { [] } else { [word] }
    :negated(inner) => @forgotten_words(inner)
    :all_of(parts) | :any_of(parts) => parts.flat_map(part => @forgotten_words(part))
  }
}

// The states that a rule concludes and no rule tests, as they're written.
pub fn Model.ignored_states(self, rule: ModelRule) -> List<Int> {
  rule.conclusions
    .map(word => @words[word].scale)
    .filter(scale => @scales[scale].kind is :state)
    .filter(state => not @rules.any(other => @is_about(other.premise, state)))
}

fn Model.is_about(self, premise: Premise, scale: Int) -> Bool {
  match premise {
    :word(word) => @words[word].scale == scale
    :negated(inner) => @is_about(inner, scale)
    :all_of(parts) | :any_of(parts) => parts.any(part => @is_about(part, scale))
  }
}

pub fn Model.word_text(self, word: Int) -> Text {
  "{@scales[@words[word].scale].name} is word {word}"
}

pub fn Model.premise_text(self, premise: Premise) -> Text {
  match premise {
    :word(word) => @word_text(word)
    :negated(:word(word)) if word % 2 == 0 => @word_text(word).replace(" is ", " is not ")
    :negated(inner) => "not {@premise_text(inner)}"
    :all_of(parts) => "({parts.map(part => @premise_text(part)).join(" and ")})"
    :any_of(parts) => "({parts.map(part => @premise_text(part)).join(" or ")})"
  }
}

fn slope_text(slope: Slope) -> Text {
  (zero, one) = (slope.zero_at.decimal(), slope.one_at.decimal())
  if slope.zero_at.is_below(slope.one_at) {
    "rises from {zero} to {one}"
  } else {
    "falls from {one} to {zero}"
  }
}

fn Model.declaration(self, at: Int) -> Text {
  scale = @scales[at]
  is_state = scale.kind is :state
  var text = "{scale.kind.name} {scale.name}"
  if not is_state {
    text += " from {scale.low().decimal()} to {scale.high().decimal()}"
  }

  if scale.step is some(step) { text += " in steps of {step.decimal()}" }
  for word in @words_of(at) {
    text += "\n  word {word}"
    if not is_state { text += ": {@words[word].slopes.map(slope_text).join(", ")}" }
  }

  text
}

// Writes a rule file, with the rules in a random order and mixed in among the declarations. The
// inputs keep their order, and so do the outputs, since the reports follow that.
pub fn Model.source(self, edit rng: random.Rng) -> Text {
  var sections = (@of_kind(:output) + @of_kind(:input)).map(scale => @declaration(scale))
  rules = @rules.map(rule => {
    conclusions = rule.conclusions.map(word => @word_text(word)).join(" and ")
    "rule {rule.name}: if {@premise_text(rule.premise)} then {conclusions}"
  })

  for section in rules + @of_kind(:state).map(scale => @declaration(scale)) {
    sections.insert(rng.below(sections.size + 1), section)
  }

  sections.join("\n")
}

pub fn Model.truth(self, premise: Premise, readings: [Number]) -> Number {
  match premise {
    :word(word) if @words[word].scale < readings.size => Piece {
      slopes: @words[word].slopes,
      strength: Number(1),
    }.height(readings[@words[word].scale])
    :word(word) => @strongest(
      @rules.filter(rule => rule.conclusions.has(word)).map(rule => rule.premise),
      readings,
    )
    :negated(inner) => Number(1).minus(@truth(inner, readings))
    :any_of(parts) => @strongest(parts, readings)
    :all_of(parts) => {
      var least = Number(1)
      for part in parts { least = lower(least, @truth(part, readings)) }
      least
    }
  }
}

fn Model.strongest(self, premises: [Premise], readings: [Number]) -> Number {
  var most = Number(0)
  for premise in premises { most = higher(most, @truth(premise, readings)) }
  most
}

pub fn Model.is_covered(self, output: Int, readings: [Number]) -> Bool {
  @rules.any(
    rule => rule.conclusions.any(word => @words[word].scale == output)
      and not @truth(rule.premise, readings).is_zero()
  )
}

pub fn Model.setting(self, output: Int, readings: [Number]) -> Number? {
  point = try @balance_point(output, readings)
  scale = @scales[output]
  step = scale.step else return point
  below = point.over(step).floor().times(step)
  var near = [below, below.plus(step)].filter(
    each => not each.is_below(scale.low()) and not scale.high().is_below(each)
  )

  // Sorts are stable, so the first one settles a tie in the second.
  near.sort_with((a, b) => a.abs().is_below(b.abs()))
  near.sort_with((a, b) => a.minus(point).abs().is_below(b.minus(point).abs()))
  near[0]
}

// Each rule adds a piece of its own, even if another rule concludes the same word.
pub fn Model.balance_point(self, output: Int, readings: [Number]) -> Number? {
  pieces = @rules.flat_map(
    rule => rule.conclusions
      .filter(word => @words[word].scale == output)
      .map(word => Piece { slopes: @words[word].slopes, strength: @truth(rule.premise, readings) })
  )
  centroid(
    @scales[output].low(),
    @scales[output].high(),
    pieces.filter(piece => not piece.strength.is_zero()),
  )
}
