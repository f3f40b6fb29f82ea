// What an Axis means, and lemmas for the claims in gaps.stet and comparison.stet.
part of axis

import ../shape

// Some readings, and the level that each word then has. The search is proved right for each
// situation that agrees with its zones.
pub data Situation { readings: List<Fraction>, levels: List<Int> }

pub spec fn Axis.is_valid(self) -> Bool {
  @whole.low.is_included
    and @whole.high.is_included
    and @whole.is_filled()
    and @zones.size > 0
    and @zones[0].stretch.low == @whole.low
    and @zones[@zones.size - 1].stretch.high == @whole.high
    and (every at in 1..@zones.size { @zones[at - 1].stretch.meets(@zones[at].stretch) })
    and every zone in @zones { @has(zone.stretch) and zone.levels.size == @words.size }
}

pub spec fn Axis.has(self, stretch: Stretch) -> Bool {
  stretch.is_filled()
    and fraction.at_most(@whole.low.point, stretch.low.point)
    and fraction.at_most(stretch.high.point, @whole.high.point)
}

pub spec fn Axis.is_for(self, input: Variable) -> Bool {
  @is_valid()
    and @whole.low.point == input.range.low
    and @whole.high.point == input.range.high
    and (every word in @words { input.shapes.has(word) })
    and every zone in @zones {
      zone.describes(@words.map(word => input.shapes.get(word) else shape.Shape {}))
    }
}

// The reading is on the axis, and its zone has the levels of the situation.
pub spec fn Axis.sees(self, reading: Fraction, situation: Situation) -> Bool {
  @whole.holds(reading) and every zone in @zones {
    if zone.stretch.holds(reading) { has_levels(situation.levels, @words, zone.levels) }
  }
}

pub spec fn are_valid(axes: [Axis]) -> Bool {
  every axis in axes { axis.is_valid() }
}

// The situation agrees with the zones.
pub spec fn Situation.is_on(self, axes: [Axis]) -> Bool {
  @readings.size == axes.size and every at, axis in axes { axis.sees(@readings[at], self) }
}

pub proof fn some_stretch_holds(stretches: [Stretch], point: Fraction) {
  require stretches.size > 0, zones.are_joined(stretches)
  require stretches[0].starts_by(point), stretches[stretches.size - 1].reaches(point)
  claim any stretch in stretches { stretch.holds(point) }
  decreases stretches.size

  last = stretches.size - 1
  if not stretches[last].starts_by(point) { some_stretch_holds(stretches[..last], point) }
}

pub proof fn axis_sees_reading(
  axis: Axis,
  at: Int,
  inputs: [Variable],
  readings: [Fraction],
  degrees: [Degree],
) {
  require 0 <= at < inputs.size, axis.is_for(inputs[at])
  require are_in_range(readings, inputs), advice.follows_readings(degrees, inputs, readings)
  claim axis.sees(readings[at], Situation { readings, levels: levels_of(degrees) })

  prove every word, shape in inputs[at].shapes {
    coverage.level_at(levels_of(degrees), word) == level_in(shape.height(readings[at]))
  } by {
    zones.levels_follow_order(value_of(degrees[word]), shape.height(readings[at]))
  }

  prove every zone in axis.zones {
    if zone.stretch.holds(readings[at]) { has_levels(levels_of(degrees), axis.words, zone.levels) }
  } by {
    shapes = axis.words.map(word => inputs[at].shapes.get(word) else shape.Shape {})
    prove every i, word in axis.words {
      coverage.level_at(levels_of(degrees), word) == Int(zone.levels[i])
    } by {
      prove Int(zone.levels[i]) == level_in(shapes[i].height(readings[at]))
    }
  }
}
