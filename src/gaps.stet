// Finds the conditions in which no rule applies to an output.
//
// It takes the inputs in turn, and splits each one into zones. Before it looks below a zone, it
// makes sure that there are gaps there, and that they differ from those below the zone before.
part proofs/gaps

import ./advice { are_in_range, follows_book, some_rule_applies }
import ./coverage { Coverage, has_levels, levels_of }
import ./degree { Degree, value_of }
import ./fraction { Fraction }
import ./range { Range, is_within }
import ./rulebook { Rulebook }
import ./vocabulary { Variable, is_well_declared }
import ./zones { Stretch, Zone, is_tiling, level_in, zones_of }

// A stretch of each input, in the order of their declarations.
pub type Gap = List<Stretch>

// An input, with only the words that matter to the output. A zone has a level for each of them.
// `distance` is the length of the longest chain of rules from the input to the output, if any.
data Axis { whole: Stretch, words: List<Size>, zones: List<Zone>, distance: Int? }

// Which input a comparison takes next. The likeliest to settle the question can make the others
// needless. The farthest settles the states of a chain in turn, so that few questions differ.
type Order = likeliest_first | farthest_first

// Whether two questions are alike, and how many pairs had to be split to find that out.
data Verdict { are_alike: Bool, splits: Int }

// What's been found about pairs of questions, the total size of those questions, and the order that
// finished the last comparison.
data Verdicts {
  of_pairs: Map<(Coverage, Coverage), Verdict> = Map(),
  size: Int = 0,
  favorite: Order = :likeliest_first,
}

// Verdicts only save time, so most are forgotten at this size, which is about 70 MB.
const max_verdicts_size = 2_000_000

// The gaps hold all the readings that give `output` no setting. That they don't overlap is only
// tested.
pub fn find(book: Rulebook, output: Variable) -> List<Gap> {
  proved require is_well_declared(output, :output, book.vocabulary.words)
  claim every gap in result { is_possible(gap, book.vocabulary.inputs) }

  // Any readings are in a gap if no rule applies to them, and otherwise aren't.
  claim every readings: List<Fraction> {
    every degrees: List<Degree> {
      if are_in_range(readings, book.vocabulary.inputs) and follows_book(degrees, book, readings) {
        is_listed(readings, result) == not some_rule_applies(book.rules, output, degrees)
      }
    }
  }

  question = Coverage(book, output)
  (relevant, distances) = (question.words(), question.distances())
  axes = book.vocabulary.inputs.map(input => axis_of(input, relevant, distances))
  var verdicts = Verdicts {}
  gaps = gaps_from(axes, 0, question, edit verdicts)
  prove every at, input in book.vocabulary.inputs { axes[at].is_for(input) }
  prove every readings: List<Fraction> {
    every degrees: List<Degree> {
      if are_in_range(readings, book.vocabulary.inputs) and follows_book(degrees, book, readings) {
        is_listed(readings, gaps) == not some_rule_applies(book.rules, output, degrees)
      }
    }
  } by {
    situation = Situation { readings, levels: levels_of(degrees) }
    prove every at, axis in axes { axis.sees(readings[at], situation) } by {
      axis_sees_reading(axis, at, book.vocabulary.inputs, readings, degrees)
    }

    prove is_listed(situation.readings[0..], gaps) == not question.holds(situation.levels)
  }

  gaps
}

// Readings that stand for the gap, with one for each input.
pub fn sample_of(gap: Gap) -> List<Fraction> {
  claim every inputs: List<Variable> {
    if is_possible(gap, inputs) { is_inside(result, gap) and are_in_range(result, inputs) }
  }

  gap.map(stretch => stretch.sample())
}

fn axis_of(input: Variable, relevant: Set<Size>, distances: Map<Size, Int>) -> Axis {
  proved require every _, shape in input.shapes { shape.fits(input.range) }
  claim result.is_for(input)

  words = input.shapes.keys().filter(word => relevant.has(word))
  zones = zones_of(input.range, words.map(word => input.shapes[word]))
  distance = words.filter_map(word => distances.get(word)).max()
  Axis { whole: Stretch.whole(input.range), words, zones, distance }
}

// Returns the gaps in the axes from `first` on. `question` is what the earlier ones have left open.
fn gaps_from(axes: [Axis], first: Size, question: Coverage, edit verdicts: Verdicts) -> List<Gap> {
  proved require are_valid(axes), first <= axes.size, verdicts.are_right(axes)
  claim are_gaps(result, axes, first, question), verdicts.are_right(axes)

  if question.answer() == false { return [axes[first..].map(axis => axis.whole)] }
  if are_alike(axes, question, Coverage.complete(), edit verdicts) { return [] }

  // Neighboring zones are joined if they have the same gaps in the later axes.
  axis = axes.get(first) else panic("the question is answered once every input is chosen")
  var runs = List<(Stretch, List<Gap>)>(), previous: Coverage? = none
  for at, zone in axis.zones {
    // The runs have the right gaps for every reading in the zones so far.
    invariant are_runs(runs, axes, first, at, question), verdicts.are_right(axes)
    invariant if previous is some(asked) {
      runs.last() is some(run) and are_gaps(run.1, axes, first + 1, asked)
    }

    remaining = question.given(axis.words, zone.levels)
    spec before = runs
    if previous is some(asked) and are_alike(axes, asked, remaining, edit verdicts) {
      proof zone_is_answered(axes, first, at, runs[runs.size - 1].1, question, remaining)
      runs[runs.size - 1].0.high = zone.stretch.high
      proof longer_run(axes, first, at, before, runs, question)
    } else {
      rest = gaps_from(axes, first + 1, remaining, edit verdicts)
      proof zone_is_answered(axes, first, at, rest, question, remaining)
      proof one_more_run(axes, first, at, before, rest, question)
      runs.push((zone.stretch, rest))
      previous = remaining
    }
  }

  spec finished = runs
  gaps = spread(runs)
  proof runs_give_gaps(axes, first, finished, gaps, question)
  gaps
}

// Whether two questions have the same answer for all readings. Unlike the list of gaps, this can
// take the inputs in any order. Each Order is hopelessly slow on some files that suit the other, so
// they take ever longer turns. A turn starts over, but has the verdicts of the earlier ones.
fn are_alike(axes: [Axis], a: Coverage, b: Coverage, edit verdicts: Verdicts) -> Bool {
  proved require are_valid(axes), verdicts.are_right(axes)
  claim verdicts.are_right(axes), if result { always_agree(a, b, axes) }

  favorite = verdicts.favorite
  rival: Order = if favorite is :likeliest_first { :farthest_first } else { :likeliest_first }
  var turn = 256 + axes.size  // This many splits are enough for most comparisons.
  loop {
    for (order, length) in [(favorite, turn), (rival, turn / 4)] {
      var splits_left = length
      if compare(axes, a, b, order, edit splits_left, edit verdicts) is some(verdict) {
        verdicts.favorite = order
        return verdict
      }
    }

    turn *= 4
  }
}

// Whether the questions are alike, or none if that takes more splits than are left.
fn compare(
  axes: [Axis],
  a: Coverage,
  b: Coverage,
  order: Order,
  edit splits_left: Int,
  edit verdicts: Verdicts,
) -> Bool? {
  proved require are_valid(axes), verdicts.are_right(axes)
  claim verdicts.are_right(axes), if result == true { always_agree(a, b, axes) }

  if a == b { return true }
  if a.answer() is not none and b.answer() is not none { return false }
  pair = (copy a, copy b)
  if verdicts.of_pairs.get(pair) is some(known) { return known.are_alike }
  if splits_left == 0 { return none }
  allowed = splits_left
  splits_left -= 1

  chosen = next_axis(axes, a, b, order)
  axis = axes[chosen]
  var verdict = true
  for at, zone in axis.zones {
    invariant verdicts.are_right(axes), verdict
    invariant every done in axis.zones[..at] { agree_in(done.stretch, chosen, a, b, axes) }

    a_left = a.given(axis.words, zone.levels)
    b_left = b.given(axis.words, zone.levels)
    verdict = try compare(axes, a_left, b_left, order, edit splits_left, edit verdicts)
    if not verdict { break }
  }

  proof if verdict { zones_give_agreement(chosen, a, b, axes) }
  if verdicts.size > max_verdicts_size { verdicts.forget_cheapest() }
  verdicts.size += a.size() + b.size()
  verdicts.of_pairs[pair] = Verdict { are_alike: verdict, splits: allowed - splits_left }
  verdict
}

// The costly verdicts are kept, so that a new turn soon gets back to where the last one stopped.
fn Verdicts.forget_cheapest(edit self) {
  claim every pair, verdict in @of_pairs { (old @of_pairs).get(pair) == verdict }

  var least_splits = 4
  while @size > max_verdicts_size / 4 {
    @of_pairs.retain((_, verdict) => verdict.splits >= least_splits)
    @size = @of_pairs.map((pair, _) => pair.0.size() + pair.1.size()).sum()
    least_splits *= 2
  }
}

// Returns the position of an axis that one of the questions depends on.
fn next_axis(axes: [Axis], a: Coverage, b: Coverage, order: Order) -> Size {
  claim result < axes.size

  var influence = Map<Size, F64>()
  a.add_influence(edit influence)
  b.add_influence(edit influence)

  // A tiny weight rounds to zero, but still has to come before an axis that doesn't matter.
  ranks = axes.map(
    axis => (
      axis.words.any(word => influence.has(word)),
      if order is :farthest_first { axis.distance else 0 } else { 0 },
      axis.words.sum(word => influence.get(word) else 0.0),
    )
  )
  if ranks.find_max_by(rank => rank) is some(best) and ranks[best].0 { return best }
  panic("an open question depends on some input")
}

// Puts each run's stretch in front of each of its gaps.
fn spread(take runs: List<(Stretch, List<Gap>)>) -> List<Gap> {
  claim is_spread(result, runs)

  spec all = runs
  var gaps = List<Gap>()
  for at, run in take runs {
    var (stretch, rest) = run
    for gap in take rest {
      invariant every earlier in gaps { comes_from(earlier, all) }
      invariant every earlier in all[..at] {
        every tail in earlier.1 { gaps.has([earlier.0] + tail) }
      }

      gaps.push([stretch] + gap)
    }
  }

  gaps
}

// The rest is for claims.

// The gap has some readings in it, and they're all in their ranges.
pub spec fn is_possible(gap: [Stretch], inputs: [Variable]) -> Bool {
  gap.size == inputs.size and every at, input in inputs { gap[at].is_in(input.range) }
}

pub spec fn is_inside(readings: [Fraction], gap: [Stretch]) -> Bool {
  gap.size == readings.size and every at, stretch in gap { stretch.holds(readings[at]) }
}

pub spec fn is_listed(readings: [Fraction], gaps: [Gap]) -> Bool {
  any gap in gaps { is_inside(readings, gap) }
}

// The two commands agree: `advise` gives an output no setting just for the readings in its gaps.
pub proof fn gaps_agree_with_advice(book: Rulebook, at: Size, readings: [Fraction]) {
  require at < book.vocabulary.outputs.size, are_in_range(readings, book.vocabulary.inputs)
  claim if find(book, book.vocabulary.outputs[at]) returns gaps
      and advice.advise(book, readings) returns given {
    is_listed(readings, gaps) == (given.settings[at] is none)
  }
}
