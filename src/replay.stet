// Works out what the rules make of each row of a log, in which some readings may be bad.
import parallel
import ./advice { BadReading, advise }
import ./batch_log { Row }
import ./degree { Degree }
import ./fraction { Fraction }
import ./rulebook { Rulebook }
import ./sources { Sources }
import ./vocabulary { Variable }

// What an output gets. `bad_reading` has the positions of the bad inputs that it depends on.
pub type Verdict = set(Fraction) | no_rule | bad_reading(List<Size>)

// There's a strength for each rule and a verdict for each output, in the rulebook's order. A rule
// that's unknown has none as its strength.
pub data Outcome { strengths: List<Degree?>, verdicts: List<Verdict> }

pub fn Outcome.is_covered(self) -> Bool { @verdicts.all(verdict => verdict is :set(_)) }

// Enough rows to keep the cores busy. A whole log's strengths could fill the memory.
const rows_at_once = 128

// Passes on each row and its outcome, in the log's order.
pub fn each_outcome(book: Rulebook, rows: [Row], handle: fn(Row, Outcome)) {
  found = sources.find(book)
  for some_rows in rows.chunks(rows_at_once) {
    outcomes = parallel.map(some_rows, row => replay_row(book, found, row.cells))
    for at, row in some_rows { handle(row, outcomes[at]) }
  }
}

// Takes a cell for each input.
fn replay_row(book: Rulebook, sources: Sources, cells: [Text]) -> Outcome {
  var readings = List<Fraction>(), bad = List<Size>()
  for at, input in book.vocabulary.inputs {
    // Any number can stand in for a bad reading, since all that depends on it is withheld below.
    reading = valid_reading(input, cells[at])
    if reading is none { bad.push(at) }
    readings.push(reading else input.range.low)
  }

  given = advise(book, readings)
  Outcome {
    strengths: List.filled_by(book.rules.size, at => {
      is_unknown = bad.any(input => sources.of_rules[at].has(input))
      if is_unknown { none } else { some(book.rules[at].condition.strength(given.degrees)) }
    }),
    verdicts: List.filled_by(given.settings.size, at => {
      verdict_for(given.settings[at], bad.filter(input => sources.of_outputs[at].has(input)))
    }),
  }
}

// A reading is bad if `advise` would refuse it.
fn valid_reading(input: Variable, cell: Str) -> Fraction? {
  advice.parse_reading(input, cell) catch BadReading(_) { none }
}

fn verdict_for(setting: Fraction?, take bad: List<Size>) -> Verdict {
  if not bad.is_empty() { return :bad_reading(bad) }
  if setting is some(value) { :set(value) } else { :no_rule }
}
