// Sums up a log's rows one at a time, so that their outcomes needn't be kept.
//
// Rows are numbered from 0, in the order in which they're added.
part proofs/summary

import ./degree { Degree, no_truer }
import ./fraction { Fraction }
import ./ratio { Ratio, is_at_most, is_equal }
import ./replay { Outcome, Verdict }
import ./rulebook { Rulebook }

pub data Sample { row: Size, setting: Fraction }

pub data Jump { from: Sample, to: Sample, size: Fraction }

pub data Peak { row: Size, strength: Degree }

pub type OutputTally {
  pub readonly set: Size = 0,
  pub readonly no_rule: Size = 0,
  pub readonly bad_reading: Size = 0,
  pub readonly biggest_jump: Jump? = none,
  latest: Sample? = none,
  pub readonly verdicts: ProofOnly<List<Verdict>> = proof_only([]),  // One for each row so far.
}
  claim @set == @verdicts.count(verdict => verdict is :set(_))
  claim @no_rule == @verdicts.count(verdict => verdict is :no_rule)
  claim @bad_reading == @verdicts.count(verdict => verdict is :bad_reading(_))
  claim @set + @no_rule + @bad_reading == @verdicts.size
  claim is_biggest_jump(@biggest_jump, @verdicts), is_latest(@latest, @verdicts)

pub type RuleTally {
  pub readonly applied: Size = 0,
  pub readonly unknown: Size = 0,
  pub readonly peak: Peak? = none,
  pub readonly strengths: ProofOnly<List<Degree?>> = proof_only([]),  // One for each row so far.
}
  claim @applied == @strengths.count(each => each is some(known) and known.fraction.top() > 0)
  claim @unknown == @strengths.count(each => each is none)
  claim is_peak(@peak, @strengths)

// Outputs and rules are in the rulebook's order.
pub type Summary {
  pub readonly outputs: List<OutputTally>,
  pub readonly rules: List<RuleTally>,
  pub readonly row_count: Size = 0,
}
  // Each output's three counts add up to the number of rows.
  claim every tally in @outputs { tally.set + tally.no_rule + tally.bad_reading == @row_count }
  claim every tally in @rules { tally.strengths.size == @row_count }

pub fn Summary.new(book: Rulebook) -> Summary {
  Summary {
    outputs: List.filled(book.vocabulary.outputs.size, OutputTally {}),
    rules: List.filled(book.rules.size, RuleTally {}),
  }
}

pub fn Summary.add(edit self, outcome: Outcome) {
  require outcome.verdicts.size == @outputs.size, outcome.strengths.size == @rules.size
  claim @outputs.size == old @outputs.size, @rules.size == old @rules.size
  claim @row_count == old @row_count + 1
  claim every at, verdict in outcome.verdicts {
    @outputs[at].verdicts == (old @outputs)[at].verdicts + [verdict]
  }

  claim every at, strength in outcome.strengths {
    @rules[at].strengths == (old @rules)[at].strengths + [strength]
  }

  for at, verdict in outcome.verdicts { @outputs[at].add(@row_count, verdict) }
  for at, strength in outcome.strengths { @rules[at].add(@row_count, strength) }
  @row_count += 1
}

// Whether every output has a setting in every row.
pub fn Summary.sets_every_output(self) -> Bool { @outputs.all(tally => tally.set == @row_count) }

fn OutputTally.add(edit self, row: Size, verdict: Verdict) {
  proved require row == @verdicts.size
  claim @verdicts == old @verdicts + [verdict]

  spec earlier = @verdicts
  @verdicts = proof_only(@verdicts + [verdict])
  match verdict {
    :no_rule => @no_rule += 1
    :bad_reading(_) => @bad_reading += 1
    :set(setting) => {
      @set += 1
      to = Sample { row, setting }
      if @latest is some(from) {
        jump = Jump { from, to, size: distance(from.setting, setting) }
        record = @biggest_jump?.size else Fraction.whole(0)
        proof one_more_jump(earlier, @biggest_jump, record, jump)
        if record.is_below(jump.size) { @biggest_jump = jump }
      }

      @latest = to
    }
  }
}

fn distance(a: Fraction, b: Fraction) -> Fraction {
  claim is_equal(result.value(), difference(a, b))

  if a.is_below(b) { b.minus(a) } else { a.minus(b) }
}

fn RuleTally.add(edit self, row: Size, strength: Degree?) {
  proved require row == @strengths.size
  claim @strengths == old @strengths + [strength]

  @strengths = proof_only(@strengths + [strength])
  known = strength else {
    @unknown += 1
    return
  }

  if known.is_zero() { return }
  @applied += 1
  if @peak is some(peak) and not peak.strength.is_below(known) { return }
  @peak = Peak { row, strength: known }
}

// The rest is for claims.

// It has a tally for each output, and each setting so far is one that the output allows.
pub spec fn Summary.fits(self, book: Rulebook) -> Bool {
  @outputs.size == book.vocabulary.outputs.size and every at, output in book.vocabulary.outputs {
    every verdict in @outputs[at].verdicts { verdict.fits(output) }
  }
}

// The exact difference, up or down.
spec fn difference(a: Fraction, b: Fraction) -> Ratio {
  claim result.bottom > 0, result.top >= 0

  signed = a.value().minus(b.value())
  Ratio { ..signed, top: max(signed.top, -signed.top) }
}

pub spec fn Sample.is_in(self, verdicts: [Verdict]) -> Bool {
  @row < verdicts.size and verdicts[@row] is :set(setting) and setting == @setting
}

spec fn has_no_setting(verdicts: [Verdict], from: Int, to: Int) -> Bool {
  every row, verdict in verdicts {
    if from <= row < to { verdict is not :set(_) }
  }
}

spec fn is_latest(latest: Sample?, verdicts: [Verdict]) -> Bool {
  sample = latest else return has_no_setting(verdicts, 0, verdicts.size)
  sample.is_in(verdicts) and has_no_setting(verdicts, sample.row + 1, verdicts.size)
}

// These are a setting and the next, passing over rows with none.
spec fn are_neighbors(from: Sample, to: Sample, verdicts: [Verdict]) -> Bool {
  from.row < to.row
    and from.is_in(verdicts)
    and to.is_in(verdicts)
    and has_no_setting(verdicts, from.row + 1, to.row)
}

// No jump is bigger, and no earlier one is as big. There's none just when no neighbors differ.
pub spec fn is_biggest_jump(biggest: Jump?, verdicts: [Verdict]) -> Bool {
  (if biggest is some(jump) {
    are_neighbors(jump.from, jump.to, verdicts)
      and is_equal(jump.size.value(), difference(jump.from.setting, jump.to.setting))
      and jump.size.top() > 0
  })
    and every from: Sample {
      every to: Sample {
        if are_neighbors(from, to, verdicts) {
          yields_to(biggest, to.row, difference(from.setting, to.setting))
        }
      }
    }
}

spec fn yields_to(biggest: Jump?, row: Size, size: Ratio) -> Bool {
  jump = biggest else return size.top == 0
  is_at_most(size, jump.size.value())
    and (row >= jump.to.row or not is_at_most(jump.size.value(), size))
}

// No strength is greater, and no earlier one is as great. There's none just when none is above 0.
pub spec fn is_peak(highest: Peak?, strengths: [Degree?]) -> Bool {
  peak = highest else return every each in strengths {
    if each is some(known) { known.fraction.top() == 0 }
  }

  peak.row < strengths.size
    and strengths[peak.row] == peak.strength
    and peak.strength.fraction.top() > 0
    and every row, each in strengths {
      if each is some(known) {
        no_truer(known, peak.strength) and (row >= peak.row or not no_truer(peak.strength, known))
      }
    }
}
