// Finds the conditions in which no rule applies to an output.
//
// It takes the inputs in turn, and splits each one into zones. Before it looks below a zone, it
// makes sure that there are gaps there, and that they differ from those below the zone before.
part proofs/gaps

import ./advice { are_in_range, follows_book, some_rule_applies }
import ./axis { Axis, Situation, are_valid, axis_sees_reading, some_stretch_holds }
import ./comparison { Comparer }
import ./coverage { Coverage, has_levels, levels_of }
import ./degree { Degree }
import ./fraction { Fraction }
import ./rulebook { Rulebook }
import ./vocabulary { Variable, is_well_declared }
import ./zones { Stretch }

// A stretch of each input, in the order of their declarations.
pub type Gap = List<Stretch>

// The gaps hold all the readings that give `output` no setting. That they don't overlap is only
// tested.
pub fn find(book: Rulebook, output: Variable) -> List<Gap> {
  proved require is_well_declared(output, :output, book.vocabulary.words)
  claim every gap in result { is_possible(gap, book.vocabulary.inputs) }

  // Any readings are in a gap if no rule applies to them, and otherwise aren't.
  claim every readings: List<Fraction> {
    every degrees: List<Degree> {
      if are_in_range(readings, book.vocabulary.inputs) and follows_book(degrees, book, readings) {
        is_listed(readings, result) == not some_rule_applies(book.rules, output, degrees)
      }
    }
  }

  question = Coverage(book, output)
  relevant_words = question.words()
  axes = book.vocabulary.inputs.map(input => Axis(input, relevant_words))
  var comparer = Comparer(axes, question)
  gaps = gaps_from(axes, 0, question, edit comparer)
  prove every at, input in book.vocabulary.inputs { axes[at].is_for(input) }
  prove every readings: List<Fraction> {
    every degrees: List<Degree> {
      if are_in_range(readings, book.vocabulary.inputs) and follows_book(degrees, book, readings) {
        is_listed(readings, gaps) == not some_rule_applies(book.rules, output, degrees)
      }
    }
  } by {
    situation = Situation { readings, levels: levels_of(degrees) }
    prove every at, axis in axes { axis.sees(readings[at], situation) } by {
      axis_sees_reading(axis, at, book.vocabulary.inputs, readings, degrees)
    }

    prove is_listed(situation.readings[0..], gaps) == not question.holds(situation.levels)
  }

  gaps
}

// Readings that stand for the gap, with one for each input.
pub fn sample_of(gap: Gap) -> List<Fraction> {
  claim every inputs: List<Variable> {
    if is_possible(gap, inputs) { is_inside(result, gap) and are_in_range(result, inputs) }
  }

  gap.map(stretch => stretch.sample())
}

// Returns the gaps in the axes from `first` on. `question` is what the earlier ones have left open.
fn gaps_from(axes: [Axis], first: Size, question: Coverage, edit comparer: Comparer) -> List<Gap> {
  proved require are_valid(axes), first <= axes.size, comparer.is_right(axes)
  claim are_gaps(result, axes, first, question), comparer.is_right(axes)

  if question.answer() == false { return [axes[first..].map(axis => axis.whole)] }
  if comparer.are_alike(axes, question, Coverage.complete()) { return [] }

  // Neighboring zones are joined if they have the same gaps in the later axes.
  axis = axes.get(first) else panic("the question is answered once every input is chosen")
  var runs = List<(Stretch, List<Gap>)>(), previous: Coverage? = none
  for at, zone in axis.zones {
    // The runs have the right gaps for every reading in the zones so far.
    invariant are_runs(runs, axes, first, at, question), comparer.is_right(axes)
    invariant if previous is some(asked) {
      runs.last() is some(run) and are_gaps(run.1, axes, first + 1, asked)
    }

    remaining = question.given(axis.words, zone.levels)
    spec before = runs
    if previous is some(asked) and comparer.are_alike(axes, asked, remaining) {
      proof zone_is_answered(axes, first, at, runs[runs.size - 1].1, question, remaining)
      runs[runs.size - 1].0.high = zone.stretch.high
      proof longer_run(axes, first, at, before, runs, question)
    } else {
      rest = gaps_from(axes, first + 1, remaining, edit comparer)
      proof zone_is_answered(axes, first, at, rest, question, remaining)
      proof one_more_run(axes, first, at, before, rest, question)
      runs.push((zone.stretch, rest))
      previous = remaining
    }
  }

  spec finished = runs
  gaps = spread(runs)
  proof runs_give_gaps(axes, first, finished, gaps, question)
  gaps
}

// Puts each run's stretch in front of each of its gaps.
fn spread(take runs: List<(Stretch, List<Gap>)>) -> List<Gap> {
  claim is_spread(result, runs)

  spec all = runs
  var gaps = List<Gap>()
  for at, run in take runs {
    var (stretch, rest) = run
    for gap in take rest {
      invariant every earlier in gaps { comes_from(earlier, all) }
      invariant every earlier in all[..at] {
        every tail in earlier.1 { gaps.has([earlier.0] + tail) }
      }

      gaps.push([stretch] + gap)
    }
  }

  gaps
}

// The rest is for claims.

// The gap has some readings in it, and they're all in their ranges.
pub spec fn is_possible(gap: [Stretch], inputs: [Variable]) -> Bool {
  gap.size == inputs.size and every at, input in inputs { gap[at].is_in(input.range) }
}

pub spec fn is_inside(readings: [Fraction], gap: [Stretch]) -> Bool {
  gap.size == readings.size and every at, stretch in gap { stretch.holds(readings[at]) }
}

pub spec fn is_listed(readings: [Fraction], gaps: [Gap]) -> Bool {
  any gap in gaps { is_inside(readings, gap) }
}

// The two commands agree: `advise` gives an output no setting just for the readings in its gaps.
pub proof fn gaps_agree_with_advice(book: Rulebook, at: Size, readings: [Fraction]) {
  require at < book.vocabulary.outputs.size, are_in_range(readings, book.vocabulary.inputs)
  claim if find(book, book.vocabulary.outputs[at]) returns gaps
      and advice.advise(book, readings) returns given {
    is_listed(readings, gaps) == (given.settings[at] is none)
  }
}
