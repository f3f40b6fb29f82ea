import ./helpers { degree_of, ratio }

fn set_to(top: Int, bottom: Int = 1) -> Verdict { :set(ratio(top, bottom)) }

fn output_tally(verdicts: [Verdict]) -> OutputTally {
  var tally = OutputTally {}
  for row, verdict in verdicts { tally.add(row, verdict) }
  tally
}

fn jump_rows(verdicts: [Verdict]) -> (Int, Int)? {
  jump = try output_tally(verdicts).biggest_jump
  (jump.from.row, jump.to.row)
}

test "each row is counted once for an output" {
  tally = output_tally([set_to(1), :no_rule, set_to(1), :bad_reading([0]), :no_rule, set_to(0)])
  expect (tally.set, tally.no_rule, tally.bad_reading) == (3, 2, 1)
}

test "a jump goes up or down, from one setting to the next that there is" {
  expect jump_rows([set_to(0), set_to(2), set_to(5), set_to(7)]) == (1, 2)
  expect jump_rows([set_to(0), set_to(2), set_to(2), :no_rule, :bad_reading([0]), set_to(-1)])
    == (2, 5)
}

test "the earliest jump wins a tie, and a hair's breadth isn't one" {
  expect jump_rows([set_to(0), set_to(1, 3), set_to(0), set_to(1, 3)]) == (0, 1)
  expect jump_rows([set_to(0), set_to(1, 3), set_to(-1, 10.pow(18))]) == (1, 2)
}

test "there's no jump unless two settings differ" {
  expect jump_rows([:no_rule]) is none
  expect jump_rows([set_to(4)]) is none
  expect jump_rows([set_to(4), :no_rule, set_to(8, 2)]) is none
}

test "a rule peaks where it's first at its strongest, and not at 0" {
  var tally = RuleTally {}
  tally.add(0, Degree.zero())
  tally.add(1, none)
  expect (tally.applied, tally.unknown) == (0, 1) and tally.peak is none

  for at, thirds in [1, 2, 0, 2, 1] { tally.add(2 + at, degree_of(thirds, 3)) }
  expect (tally.applied, tally.unknown) == (4, 1)
  expect tally.peak == Peak { row: 3, strength: degree_of(2, 3) }
}
