// Sums up a log's rows one at a time, so that their outcomes needn't be kept.
//
// Rows are numbered from 0, in the order in which they're added.
import ./degree { Degree }
import ./fraction { Fraction }
import ./replay { Outcome, Verdict }
import ./rulebook { Rulebook }

pub data Sample { row: Size, setting: Fraction }

pub data Jump { from: Sample, to: Sample, size: Fraction }

pub data Peak { row: Size, strength: Degree }

pub type OutputTally {
  pub readonly set: Size = 0,
  pub readonly no_rule: Size = 0,
  pub readonly bad_reading: Size = 0,
  pub readonly biggest_jump: Jump? = none,
  latest: Sample? = none,
}

pub type RuleTally {
  pub readonly applied: Size = 0,
  pub readonly unknown: Size = 0,
  pub readonly peak: Peak? = none,
}

// Outputs and rules are in the rulebook's order.
pub type Summary {
  pub readonly outputs: List<OutputTally>,
  pub readonly rules: List<RuleTally>,
  row_count: Size = 0,
}

pub fn Summary.new(book: Rulebook) -> Summary {
  Summary {
    outputs: List.filled(book.vocabulary.outputs.size, OutputTally {}),
    rules: List.filled(book.rules.size, RuleTally {}),
  }
}

pub fn Summary.add(edit self, outcome: Outcome) {
  for at, verdict in outcome.verdicts { @outputs[at].add(@row_count, verdict) }
  for at, strength in outcome.strengths { @rules[at].add(@row_count, strength) }
  @row_count += 1
}

// Whether every output has a setting in every row.
pub fn Summary.is_covered(self) -> Bool { @outputs.all(tally => tally.set == @row_count) }

fn OutputTally.add(edit self, row: Size, verdict: Verdict) {
  match verdict {
    :no_rule => @no_rule += 1
    :bad_reading(_) => @bad_reading += 1
    :set(setting) => {
      @set += 1
      to = Sample { row, setting }
      if @latest is some(from) {
        size = distance(from.setting, setting)
        record = @biggest_jump?.size else Fraction.whole(0)
        if record.is_below(size) { @biggest_jump = Jump { from, to, size } }
      }

      @latest = to
    }
  }
}

fn distance(a: Fraction, b: Fraction) -> Fraction {
  if a.is_below(b) { b.minus(a) } else { a.minus(b) }
}

fn RuleTally.add(edit self, row: Size, strength: Degree?) {
  known = strength else {
    @unknown += 1
    return
  }

  if known.is_zero() { return }
  @applied += 1
  if @peak is some(peak) and not peak.strength.is_below(known) { return }
  @peak = Peak { row, strength: known }
}
