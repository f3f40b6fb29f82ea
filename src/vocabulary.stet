// The variables that a rule file declares, and their words.
import ./decimals
import ./dial { Dial, is_multiple }
import ./fraction { Fraction }
import ./mistake { Mistake }
import ./range { Range, is_within }
import ./shape { Shape }
import ./tokens { Tokens }

// An input is measured, an output is set, and a state only links one rule to another.
pub type Role = input | state | output

pub data Word { variable: Text, name: Text, role: Role }

pub Word is Shown {
  fn text(self) -> Text { "{@variable} is {@name}" }
}

// An input or an output. `shapes` has each of its words, by number. Only an output that's declared
// with a step has a dial.
pub data Variable {
  name: Text,
  unit: Text?,
  range: Range,
  dial: Dial? = none,
  shapes: Map<Size, Shape>,
}

// Whether the number is an end of the variable's range, or of one of its words' slopes.
pub spec fn Variable.declares(self, number: Fraction) -> Bool {
  number == @range.low
    or number == @range.high
    or any _, shape in @shapes { shape.has_corner(number) }
}

pub spec fn Variable.is_decimal(self) -> Bool {
  @range.is_decimal()
    and (if @dial is some(dial) { decimals.is_decimal(dial.step) })
    and every _, shape in @shapes { shape.is_decimal() }
}

// Whether an output may be set to this: it's in the range, and a whole multiple of any step.
pub spec fn Variable.allows(self, setting: Fraction) -> Bool {
  is_within(setting, @range) and if @dial is some(dial) { is_multiple(setting, dial.step) }
}

// How many decimal places the finest end of the range or of a slope needs.
pub fn Variable.place_count(self) -> Size {
  proved require @is_decimal()
  claim every number: Fraction {
    if @declares(number) { decimals.has_places(number, result) }
  }

  numbers = @shapes.values().flat_map(shape => shape.corners()) + [@range.low, @range.high]
  decimals.most_places(numbers)
}

pub type Vocabulary {
  pub readonly inputs: List<Variable> = [],
  pub readonly outputs: List<Variable> = [],
  pub readonly words: List<Word> = [],          // A word's number is its position here.
  numbers: Map<Text, Map<Text, Size>> = Map(),  // By the variable's name, and then by the word's.
}
  claim every input in @inputs { is_well_declared(input, :input, @words) }
  claim every output in @outputs { is_well_declared(output, :output, @words) }
  claim have_own_names(@inputs), every input in @inputs { @numbers.has(input.name) }
  // No word is measured by two inputs.
  claim every later, input in @inputs {
    every earlier in 0..later {
      every word, _ in @inputs[earlier].shapes { not input.shapes.has(word) }
    }
  }

pub spec fn have_own_names(variables: [Variable]) -> Bool {
  every later, variable in variables {
    every earlier in 0..later { variables[earlier].name != variable.name }
  }
}

// Each of the variable's words is listed with this role, and has a shape that fits its range. Only
// an output has a dial, and that fits the range too.
pub spec fn is_well_declared(variable: Variable, role: Role, words: [Word]) -> Bool {
  variable.is_decimal()
    and (if variable.dial is some(dial) { role is :output and dial.fits(variable.range) })
    and every word, shape in variable.shapes {
      word < words.size and words[word].role == role and shape.fits(variable.range)
    }
}

pub fn Vocabulary.new() -> Vocabulary { Vocabulary {} }

// Reads a declaration. `heading` is the rest of its first line, and each of `lines` has a word.
pub fn Vocabulary.declare(edit self, role: Role, take heading: Tokens, take lines: List<Tokens>) {
  name = heading.name("a name")
  if @numbers.has(name) { fail heading.mistake("`{name}` is declared twice") }
  if lines.is_empty() {
    fail heading.mistake("`{name}` needs some words, on the lines below it")
  }

  @numbers[name] = Map()
  if role is :state {
    heading.end()
    for edit line in lines {
      _ = @add_word(role, name, edit line)
      line.end()
    }
  } else {
    variable = @read_variable(role, name, heading, lines)
    if role is :input { @inputs.push(variable) } else { @outputs.push(variable) }
  }
}

fn Vocabulary.read_variable(
  edit self,
  role: Role,
  name: Str,
  take heading: Tokens,
  take lines: List<Tokens>,
) -> Variable {
  claim identical(@inputs, old @inputs), identical(@outputs, old @outputs)
  claim every known: Text { @numbers.has(known) == (old @numbers).has(known) }
  claim if succeeds {
    result.name == name and is_well_declared(result, role, @words)
  }

  claim if succeeds {
    every word, _ in result.shapes { word >= old @words.size }
  }

  unit = if heading.eat("in") { some(heading.name("a unit")) } else { none }
  range = read_range(edit heading)
  has_step = role is :output and heading.eat("in")
  dial = if has_step { some(read_dial(edit heading, range)) } else { none }
  heading.end()

  var shapes = Map<Size, Shape>()
  for edit line in lines {
    number = @add_word(role, name, edit line)
    line.keyword(":")
    shape = read_shape(edit line)
    line.end()
    if not shape.corners().all(corner => range.has(corner)) {
      fail line.mistake("the word slopes outside the range of `{name}`, which is {range}")
    }

    shapes[number] = shape
  }

  Variable { name, unit, range, dial, shapes }
}

fn Vocabulary.add_word(edit self, role: Role, variable: Str, edit line: Tokens) -> Size {
  name = line.word()
  edit numbers = @numbers.get(variable) else panic("a variable is added before its words")
  if numbers.has(name) {
    fail line.mistake("`{variable}` already has the word `{name}`")
  }

  numbers[name] = @words.size
  @words.push(Word { variable, name, role })
  @words.size - 1
}

fn read_range(edit tokens: Tokens) -> Range {
  claim if succeeds { result.is_decimal() }

  tokens.keyword("from")
  low = tokens.number()
  tokens.keyword("to")
  high = tokens.number()
  Range.of(low, high)
    else fail tokens.mistake("the number after `from` has to be below the one after `to`")
}

fn read_dial(edit tokens: Tokens, range: Range) -> Dial {
  claim if succeeds { result.fits(range) and decimals.is_decimal(result.step) }

  tokens.keyword("steps")
  tokens.keyword("of")
  step = tokens.number()
  if step.sign() <= 0 { fail tokens.mistake("a step has to be above zero") }
  Dial.of(step, range) else fail tokens.mistake(
    "no multiple of {decimals.exact(step)} is in the range, which is {range}"
  )
}

fn read_shape(edit tokens: Tokens) -> Shape {
  claim if succeeds { result.peaks() and result.is_decimal() }

  if tokens.eat("falls") { return Shape { fall: read_range(edit tokens) } }
  if not tokens.eat("rises") { fail tokens.unexpected("`rises` or `falls`") }
  rise = read_range(edit tokens)
  if not tokens.eat(",") { return Shape { rise } }

  tokens.keyword("falls")
  fall = read_range(edit tokens)
  if fall.low.is_below(rise.high) { fail tokens.mistake("the word falls before it has risen") }
  Shape { rise, fall }
}

// Returns the number of a word that's used on this line of the file.
pub fn Vocabulary.find(self, variable: Str, word: Str, line: Int) -> Size {
  numbers = @numbers.get(variable)
    else fail Mistake { line, message: "`{variable}` isn't declared" }
  numbers.get(word) else fail Mistake {
    line,
    message: "`{variable}` has no word `{word}`. It has: {numbers.keys().join(", ")}",
  }
}
