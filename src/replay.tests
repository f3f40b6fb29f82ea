import ./helpers { chained_rules, degree_of, ratio }
import ./rulebook

// The rules are speed, spot, boil, ease and dose, and the outputs are stirring and defoamer.
fn outcome_for(heat: Str, foam: Str, spare: Str) -> Outcome {
  book = rulebook.parse(chained_rules)
  replay_row(book, sources.find(book), [heat, foam, spare])
}

test "a row with no bad reading has every strength, and a setting wherever a rule applies" {
  (zero, one) = (some(Degree.zero()), some(Degree.one()))
  expect outcome_for("40", "10", "0") == Outcome {
    strengths: [one, zero, zero, zero, zero],
    verdicts: [:set(ratio(20, 1)), :no_rule],
  }
}

test "a bad reading costs only what depends on it" {
  bad = each("", "NaN", "1e1", ".5", "1 0", "-0.1", "100.1")
  half = some(degree_of(1, 2))
  expect outcome_for(bad, "20", "1") == Outcome {
    strengths: [none, none, none, half, half],
    verdicts: [:bad_reading([0]), :set(ratio(1, 500))],
  }

  expect outcome_for("50", "20", bad) == outcome_for("50", "20", "1")
}

test "a rule is unknown even if its other tests would settle it" {
  // The foam isn't low at all, so `speed` would be 0 at any heat.
  expect outcome_for("", "30", "1").strengths[0] is none
}

test "an output lists just the bad inputs that it depends on" {
  expect outcome_for("", "", "").verdicts == [:bad_reading([0, 1]), :bad_reading([1])]
}

test "the ends of a range aren't bad" {
  expect outcome_for(each("0", "-0", "+100.00"), "50", "1").sets_every_output()
}

test "rows are passed on in order, each with its own outcome" {
  book = rulebook.parse(chained_rules)
  count = each(1, rows_at_once, 2 * rows_at_once + 1)
  rows = List.filled_by(count, at => Row { label: "{at}", cells: ["{at % 103}", "{at % 53}", "0"] })
  var seen = List<(Text, Outcome)>()
  each_outcome(book, rows, (row, outcome) => seen.push((row.label, outcome)))
  expect seen == rows.map(row => (row.label, replay_row(book, sources.find(book), row.cells)))
}
