// Works out what the rules make of each row of a log, in which some readings may be bad.
part proofs/replay

import parallel
import ./advice {
  Advice, Setting, advise, belongs_to, follows_readings, follows_rules, is_bad, is_written,
  valid_reading,
}
import ./batch_log { Row }
import ./degree { Degree, value_of }
import ./fraction { Fraction }
import ./inference { Link, truth }
import ./ratio { is_equal }
import ./rule { Rule }
import ./rulebook { Rulebook }
import ./sources { Inputs, Sources, is_traced, reaches }
import ./vocabulary { Variable }

// What an output gets. `bad_reading` has the positions of the bad inputs that it depends on.
pub type Verdict = set(Fraction) | no_rule | bad_reading(List<Size>)

// There's a strength for each rule and a verdict for each output, in the rulebook's order. A rule
// that's unknown has none as its strength.
pub data Outcome { strengths: List<Degree?>, verdicts: List<Verdict> }

pub fn Outcome.sets_every_output(self) -> Bool { @verdicts.all(verdict => verdict is :set(_)) }

// Enough rows to keep the cores busy. A whole log's strengths could fill the memory.
const rows_at_once = 128

// Passes on each row and its outcome, in the log's order.
pub fn each_outcome(book: Rulebook, rows: [Row], handle: fn(Row, Outcome)) {
  found = sources.find(book)
  for some_rows in rows.chunks(rows_at_once) {
    outcomes = parallel.map(some_rows, row => replay_row(book, found, row.cells))
    for at, row in some_rows { handle(row, outcomes[at]) }
  }
}

fn replay_row(book: Rulebook, sources: Sources, cells: [Text]) -> Outcome {
  proved require sources.are_of(book)
  require cells.size == book.vocabulary.inputs.size
  claim result.fits(book)
  claim any bad: List<Size> {
    lists_bad(bad, book.vocabulary.inputs, cells) and result.withholds_just(bad, sources)
  }

  // Whatever isn't withheld is what `advise` gives, with any readings in place of the bad ones.
  claim every other: List<Fraction> {
    if fills_in(other, book.vocabulary.inputs, cells) and advise(book, other) returns advised {
      result.agrees_with(advised, book)
    }
  }

  (readings, bad) = read_cells(book.vocabulary.inputs, cells)
  given = advise(book, readings)
  outcome = withhold(book, sources, given, bad)
  prove every other: List<Fraction> {
    if fills_in(other, book.vocabulary.inputs, cells) and advise(book, other) returns advised {
      outcome.agrees_with(advised, book)
    }
  } by {
    if fills_in(other, book.vocabulary.inputs, cells) {
      prove every at in 0..other.size { bad.has(at) or readings[at] == other[at] } by {
        fraction.equals_by_value(readings[at], other[at])
      }

      bad_readings_stay_apart(book, sources, bad, readings, other)
    }
  }

  outcome
}

// Returns a reading for each input, and the positions of those that are bad. Any number can stand
// in for one of those, since all that depends on it is withheld.
fn read_cells(inputs: [Variable], cells: [Text]) -> (List<Fraction>, List<Size>) {
  proved require cells.size == inputs.size
  claim fills_in(result.0, inputs, cells), lists_bad(result.1, inputs, cells)

  var readings = List<Fraction>(), bad = List<Size>()
  for at, input in inputs {
    reading = valid_reading(input, cells[at])
    if reading is none { bad.push(at) }
    readings.push(reading else input.range.low)
  }

  (readings, bad)
}

fn withhold(book: Rulebook, sources: Sources, given: Advice, bad: [Size]) -> Outcome {
  proved require sources.are_of(book), given.settings.size == book.vocabulary.outputs.size
  claim result.agrees_with(given, book), result.withholds_just(bad, sources)

  Outcome {
    strengths: List.filled_by(book.rules.size, at => {
      is_unknown = bad.any(input => sources.of_rules[at].has(input))
      if is_unknown { none } else { some(book.rules[at].condition.strength(given.degrees)) }
    }),
    verdicts: List.filled_by(given.settings.size, at => {
      verdict_for(given.settings[at], bad.filter(input => sources.of_outputs[at].has(input)))
    }),
  }
}

fn verdict_for(setting: Setting?, take bad: List<Size>) -> Verdict {
  if not bad.is_empty() { return :bad_reading(bad) }
  if setting is some(found) { :set(found.value) } else { :no_rule }
}

// The rest is for claims.

// These are the row's own readings, with any numbers in place of its bad ones.
spec fn fills_in(readings: [Fraction], inputs: [Variable], cells: [Text]) -> Bool {
  readings.size == inputs.size and inputs.size <= cells.size and every at, input in inputs {
    is_bad(cells[at], input) or is_written(readings[at], cells[at])
  }
}

// The list has just the inputs whose readings are bad, in declared order.
spec fn lists_bad(bad: [Size], inputs: [Variable], cells: [Text]) -> Bool {
  inputs.size <= cells.size
    and (every at: Size {
      bad.has(at) == (at < inputs.size and is_bad(cells[at], inputs[at]))
    })
    and every later in 0..bad.size {
      every earlier in 0..later { bad[earlier] < bad[later] }
    }
}

// It has a place for each rule and each output, and each setting is one that its output allows.
pub spec fn Outcome.fits(self, book: Rulebook) -> Bool {
  @strengths.size == book.rules.size
    and @verdicts.size == book.vocabulary.outputs.size
    and every at, output in book.vocabulary.outputs { @verdicts[at].fits(output) }
}

pub spec fn Verdict.fits(self, output: Variable) -> Bool {
  if self is :set(setting) { output.allows(setting) }
}

// A rule is unknown, or an output has `bad_reading`, just when it depends on one of these inputs.
spec fn Outcome.withholds_just(self, bad: [Size], sources: Sources) -> Bool {
  @strengths.size == sources.of_rules.size
    and @verdicts.size == sources.of_outputs.size
    and (every at, found in sources.of_rules {
      (@strengths[at] is not none) == is_clear(found, bad)
    })
    and every at, found in sources.of_outputs {
      if @verdicts[at] is :bad_reading(listed) {
        listed.size > 0 and listed == bad.filter(input => found.has(input))
      } else {
        is_clear(found, bad)
      }
    }
}

spec fn Outcome.agrees_with(self, advised: Advice, book: Rulebook) -> Bool {
  @strengths.size == book.rules.size
    and @verdicts.size == advised.settings.size
    and every at, rule in book.rules {
      if @strengths[at] is some(strength) {
        is_equal(value_of(strength), truth(rule.condition, advised.degrees))
      }
    }
    and every at, setting in advised.settings {
      match @verdicts[at] {
        :set(value) => setting?.value == value
        :no_rule => setting is none
        :bad_reading(_) => true
      }
    }
}
