// Lemmas for the claims in gaps.stet, and the terms that its helpers' claims use.
part of gaps

import ../shape

// Some readings, and the level that each word then has. The search is proved right for each
// situation that agrees with its zones.
data Situation { readings: List<Fraction>, levels: List<Int> }

spec fn Axis.is_valid(self) -> Bool {
  @whole.low.is_included
    and @whole.high.is_included
    and @whole.is_filled()
    and @zones.size > 0
    and @zones[0].stretch.low == @whole.low
    and @zones[@zones.size - 1].stretch.high == @whole.high
    and (every at in 1..@zones.size { @zones[at - 1].stretch.meets(@zones[at].stretch) })
    and every zone in @zones { @has(zone.stretch) and zone.levels.size == @words.size }
}

spec fn Axis.has(self, stretch: Stretch) -> Bool {
  stretch.is_filled()
    and fraction.at_most(@whole.low.point, stretch.low.point)
    and fraction.at_most(stretch.high.point, @whole.high.point)
}

spec fn Axis.is_for(self, input: Variable) -> Bool {
  @is_valid()
    and @whole.low.point == input.range.low
    and @whole.high.point == input.range.high
    and (every word in @words { input.shapes.has(word) })
    and every zone in @zones {
      zone.describes(@words.map(word => input.shapes.get(word) else shape.Shape {}))
    }
}

// The reading is on the axis, and its zone has the levels of the situation.
spec fn Axis.sees(self, reading: Fraction, situation: Situation) -> Bool {
  @whole.holds(reading) and every zone in @zones {
    if zone.stretch.holds(reading) { has_levels(situation.levels, @words, zone.levels) }
  }
}

spec fn are_valid(axes: [Axis]) -> Bool {
  every axis in axes { axis.is_valid() }
}

// The situation agrees with the zones.
spec fn Situation.is_on(self, axes: [Axis]) -> Bool {
  @readings.size == axes.size and every at, axis in axes { axis.sees(@readings[at], self) }
}

spec fn fits(gap: [Stretch], axes: [Axis], first: Int) -> Bool {
  0 <= first
    and first + gap.size == axes.size
    and every at, stretch in gap { axes[first + at].has(stretch) }
}

// Whether the gaps list the readings from `first` on just if they're uncovered.
spec fn Situation.is_answered(self, gaps: [Gap], first: Int, question: Coverage) -> Bool {
  0 <= first <= @readings.size
    and is_listed(@readings[first..], gaps) == not question.holds(@levels)
}

spec fn are_gaps(gaps: [Gap], axes: [Axis], first: Int, question: Coverage) -> Bool {
  (every gap in gaps { fits(gap, axes, first) }) and every situation: Situation {
    if situation.is_on(axes) { situation.is_answered(gaps, first, question) }
  }
}

// The run's gaps are right wherever the reading is in its stretch.
spec fn is_run(
  stretch: Stretch,
  rest: [Gap],
  axes: [Axis],
  first: Int,
  question: Coverage,
) -> Bool {
  0 <= first < axes.size
    and axes[first].has(stretch)
    and (every gap in rest { fits(gap, axes, first + 1) })
    and every situation: Situation {
      if situation.is_on(axes) and stretch.holds(situation.readings[first]) {
        situation.is_answered(rest, first + 1, question)
      }
    }
}

// The runs are right, and cover the axis to the end of its first `done` zones.
spec fn are_runs(
  runs: [(Stretch, List<Gap>)],
  axes: [Axis],
  first: Int,
  done: Int,
  question: Coverage,
) -> Bool {
  0 <= first < axes.size
    and 0 <= done <= axes[first].zones.size
    and (every run in runs { is_run(run.0, run.1, axes, first, question) })
    and if done == 0 {
      runs.size == 0
    } else {
      runs.size > 0
        and runs[0].0.low == axes[first].whole.low
        and runs[runs.size - 1].0.high == axes[first].zones[done - 1].stretch.high
        and every at in 1..runs.size { runs[at - 1].0.meets(runs[at].0) }
    }
}

spec fn always_agree(a: Coverage, b: Coverage, axes: [Axis]) -> Bool {
  every situation: Situation {
    if situation.is_on(axes) { a.holds(situation.levels) == b.holds(situation.levels) }
  }
}

// The same, wherever the reading on the axis at `chosen` is in the stretch.
spec fn agree_in(stretch: Stretch, chosen: Int, a: Coverage, b: Coverage, axes: [Axis]) -> Bool {
  0 <= chosen < axes.size and every situation: Situation {
    if situation.is_on(axes) and stretch.holds(situation.readings[chosen]) {
      a.holds(situation.levels) == b.holds(situation.levels)
    }
  }
}

spec fn Verdicts.are_right(self, axes: [Axis]) -> Bool {
  every pair, verdict in @of_pairs {
    if verdict.are_alike { always_agree(pair.0, pair.1, axes) }
  }
}

spec fn comes_from(gap: [Stretch], runs: [(Stretch, List<Gap>)]) -> Bool {
  gap.size > 0 and any run in runs {
    gap[0] == run.0 and any tail in run.1 { tail == gap[1..] }
  }
}

spec fn is_spread(gaps: [Gap], runs: [(Stretch, List<Gap>)]) -> Bool {
  (every gap in gaps { comes_from(gap, runs) }) and every run in runs {
    every tail in run.1 {
      any gap in gaps { gap == [run.0] + tail }
    }
  }
}

proof fn zone_is_answered(
  axes: [Axis],
  first: Int,
  at: Int,
  rest: [Gap],
  question: Coverage,
  remaining: Coverage,
) {
  require are_valid(axes), 0 <= first < axes.size, 0 <= at < axes[first].zones.size

  spec axis = axes[first]
  spec zone = axis.zones[at]

  require are_gaps(rest, axes, first + 1, remaining)
  require every levels: List<Int> {
    if has_levels(levels, axis.words, zone.levels) {
      remaining.holds(levels) == question.holds(levels)
    }
  }

  claim is_run(zone.stretch, rest, axes, first, question)
}

proof fn one_more_run(
  axes: [Axis],
  first: Int,
  at: Int,
  runs: [(Stretch, List<Gap>)],
  rest: List<Gap>,
  question: Coverage,
) {
  require are_valid(axes), are_runs(runs, axes, first, at, question), at < axes[first].zones.size

  spec stretch = axes[first].zones[at].stretch

  require is_run(stretch, rest, axes, first, question)

  claim are_runs(runs + [(stretch, rest)], axes, first, at + 1, question)
}

proof fn longer_run(
  axes: [Axis],
  first: Int,
  at: Int,
  before: [(Stretch, List<Gap>)],
  after: [(Stretch, List<Gap>)],
  question: Coverage,
) {
  require are_valid(axes),
    are_runs(before, axes, first, at, question),
    at < axes[first].zones.size,
    before.size > 0

  spec stretch = axes[first].zones[at].stretch
  spec last = before[before.size - 1]
  spec both = Stretch { low: last.0.low, high: stretch.high }

  require is_run(stretch, last.1, axes, first, question)
  require after == before.with_item_at(before.size - 1, (both, last.1))

  claim are_runs(after, axes, first, at + 1, question)

  prove last.0.meets(stretch) and is_run(last.0, last.1, axes, first, question)
  zones.joined_stretches(last.0, stretch)
}

proof fn runs_give_gaps(
  axes: [Axis],
  first: Int,
  runs: [(Stretch, List<Gap>)],
  gaps: [Gap],
  question: Coverage,
) {
  require are_valid(axes), 0 <= first < axes.size
  require are_runs(runs, axes, first, axes[first].zones.size, question), is_spread(gaps, runs)
  claim are_gaps(gaps, axes, first, question)

  prove every situation: Situation {
    if situation.is_on(axes) { situation.is_answered(gaps, first, question) }
  } by {
    readings = situation.readings[first..]
    some_stretch_holds(runs.map(run => run.0), readings[0])
    spread_lists_the_same(gaps, runs, readings)
  }
}

proof fn zones_give_agreement(chosen: Int, a: Coverage, b: Coverage, axes: [Axis]) {
  require are_valid(axes), 0 <= chosen < axes.size
  require every zone in axes[chosen].zones { agree_in(zone.stretch, chosen, a, b, axes) }
  claim always_agree(a, b, axes)

  prove every situation: Situation {
    if situation.is_on(axes) { a.holds(situation.levels) == b.holds(situation.levels) }
  } by {
    some_stretch_holds(axes[chosen].zones.map(zone => zone.stretch), situation.readings[chosen])
  }
}

proof fn some_stretch_holds(stretches: [Stretch], point: Fraction) {
  require stretches.size > 0, zones.are_joined(stretches)
  require stretches[0].starts_by(point), stretches[stretches.size - 1].reaches(point)
  claim any stretch in stretches { stretch.holds(point) }
  decreases stretches.size

  last = stretches.size - 1
  if not stretches[last].starts_by(point) { some_stretch_holds(stretches[..last], point) }
}

proof fn spread_lists_the_same(gaps: [Gap], runs: [(Stretch, List<Gap>)], readings: [Fraction]) {
  require is_spread(gaps, runs), readings.size > 0
  claim is_listed(readings, gaps)
    == any run in runs { run.0.holds(readings[0]) and is_listed(readings[1..], run.1) }
}

proof fn axis_sees_reading(
  axis: Axis,
  at: Int,
  inputs: [Variable],
  readings: [Fraction],
  degrees: [Degree],
) {
  require 0 <= at < inputs.size, axis.is_for(inputs[at])
  require are_in_range(readings, inputs), advice.follows_readings(degrees, inputs, readings)
  claim axis.sees(readings[at], Situation { readings, levels: levels_of(degrees) })

  prove every word, shape in inputs[at].shapes {
    coverage.level_at(levels_of(degrees), word) == level_in(shape.height(readings[at]))
  } by {
    zones.levels_follow_order(value_of(degrees[word]), shape.height(readings[at]))
  }

  prove every zone in axis.zones {
    if zone.stretch.holds(readings[at]) { has_levels(levels_of(degrees), axis.words, zone.levels) }
  } by {
    shapes = axis.words.map(word => inputs[at].shapes.get(word) else shape.Shape {})
    prove every i, word in axis.words {
      coverage.level_at(levels_of(degrees), word) == Int(zone.levels[i])
    } by {
      prove Int(zone.levels[i]) == level_in(shapes[i].height(readings[at]))
    }
  }
}
