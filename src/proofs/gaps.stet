// Lemmas for the claims in gaps.stet, and the terms that its helpers' claims use.
part of gaps

spec fn fits(gap: [Stretch], axes: [Axis], first: Int) -> Bool {
  0 <= first
    and first + gap.size == axes.size
    and every at, stretch in gap { axes[first + at].has(stretch) }
}

// Whether the gaps list the readings from `first` on just if they're uncovered.
spec fn is_answered(situation: Situation, gaps: [Gap], first: Int, question: Coverage) -> Bool {
  0 <= first <= situation.readings.size
    and is_listed(situation.readings[first..], gaps) == not question.holds(situation.levels)
}

spec fn are_gaps(gaps: [Gap], axes: [Axis], first: Int, question: Coverage) -> Bool {
  (every gap in gaps { fits(gap, axes, first) }) and every situation: Situation {
    if situation.is_on(axes) { is_answered(situation, gaps, first, question) }
  }
}

// The run's gaps are right wherever the reading is in its stretch.
spec fn is_run(
  stretch: Stretch,
  rest: [Gap],
  axes: [Axis],
  first: Int,
  question: Coverage,
) -> Bool {
  0 <= first < axes.size
    and axes[first].has(stretch)
    and (every gap in rest { fits(gap, axes, first + 1) })
    and every situation: Situation {
      if situation.is_on(axes) and stretch.holds(situation.readings[first]) {
        is_answered(situation, rest, first + 1, question)
      }
    }
}

// The runs are right, and cover the axis to the end of its first `done` zones.
spec fn are_runs(
  runs: [(Stretch, List<Gap>)],
  axes: [Axis],
  first: Int,
  done: Int,
  question: Coverage,
) -> Bool {
  0 <= first < axes.size
    and 0 <= done <= axes[first].zones.size
    and (every run in runs { is_run(run.0, run.1, axes, first, question) })
    and if done == 0 {
      runs.size == 0
    } else {
      runs.size > 0
        and runs[0].0.low == axes[first].whole.low
        and runs[runs.size - 1].0.high == axes[first].zones[done - 1].stretch.high
        and every at in 1..runs.size { runs[at - 1].0.meets(runs[at].0) }
    }
}

spec fn comes_from(gap: [Stretch], runs: [(Stretch, List<Gap>)]) -> Bool {
  gap.size > 0 and any run in runs {
    gap[0] == run.0 and any tail in run.1 { tail == gap[1..] }
  }
}

spec fn is_spread(gaps: [Gap], runs: [(Stretch, List<Gap>)]) -> Bool {
  (every gap in gaps { comes_from(gap, runs) }) and every run in runs {
    every tail in run.1 {
      any gap in gaps { gap == [run.0] + tail }
    }
  }
}

proof fn zone_is_answered(
  axes: [Axis],
  first: Int,
  at: Int,
  rest: [Gap],
  question: Coverage,
  remaining: Coverage,
) {
  require are_valid(axes), 0 <= first < axes.size, 0 <= at < axes[first].zones.size

  spec axis = axes[first]
  spec zone = axis.zones[at]

  require are_gaps(rest, axes, first + 1, remaining)
  require every levels: List<Int> {
    if has_levels(levels, axis.words, zone.levels) {
      remaining.holds(levels) == question.holds(levels)
    }
  }

  claim is_run(zone.stretch, rest, axes, first, question)
}

proof fn one_more_run(
  axes: [Axis],
  first: Int,
  at: Int,
  runs: [(Stretch, List<Gap>)],
  rest: List<Gap>,
  question: Coverage,
) {
  require are_valid(axes), are_runs(runs, axes, first, at, question), at < axes[first].zones.size

  spec stretch = axes[first].zones[at].stretch

  require is_run(stretch, rest, axes, first, question)

  claim are_runs(runs + [(stretch, rest)], axes, first, at + 1, question)
}

proof fn longer_run(
  axes: [Axis],
  first: Int,
  at: Int,
  before: [(Stretch, List<Gap>)],
  after: [(Stretch, List<Gap>)],
  question: Coverage,
) {
  require are_valid(axes),
    are_runs(before, axes, first, at, question),
    at < axes[first].zones.size,
    before.size > 0

  spec stretch = axes[first].zones[at].stretch
  spec last = before[before.size - 1]
  spec both = Stretch { low: last.0.low, high: stretch.high }

  require is_run(stretch, last.1, axes, first, question)
  require after == before.with_item_at(before.size - 1, (both, last.1))

  claim are_runs(after, axes, first, at + 1, question)

  prove last.0.meets(stretch) and is_run(last.0, last.1, axes, first, question)
  zones.joined_stretches(last.0, stretch)
}

proof fn runs_give_gaps(
  axes: [Axis],
  first: Int,
  runs: [(Stretch, List<Gap>)],
  gaps: [Gap],
  question: Coverage,
) {
  require are_valid(axes), 0 <= first < axes.size
  require are_runs(runs, axes, first, axes[first].zones.size, question), is_spread(gaps, runs)
  claim are_gaps(gaps, axes, first, question)

  prove every situation: Situation {
    if situation.is_on(axes) { is_answered(situation, gaps, first, question) }
  } by {
    readings = situation.readings[first..]
    some_stretch_holds(runs.map(run => run.0), readings[0])
    spread_lists_the_same(gaps, runs, readings)
  }
}

proof fn spread_lists_the_same(gaps: [Gap], runs: [(Stretch, List<Gap>)], readings: [Fraction]) {
  require is_spread(gaps, runs), readings.size > 0
  claim is_listed(readings, gaps)
    == any run in runs { run.0.holds(readings[0]) and is_listed(readings[1..], run.1) }
}
