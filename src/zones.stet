// Cuts an input's range into zones, so that one sample can stand for each.
//
// Whether a rule applies depends only on which words are false, partly true or fully true, because
// "and", "or" and "not" keep those three apart. That can only change at a word's corner.
part proofs/zones

import ./degree { Degree, value_of }
import ./fraction { Fraction, at_most }
import ./range { Range, between, is_within }
import ./ratio { Ratio, complement, greatest, is_at_most, is_equal, least }
import ./shape { Shape }

pub type Level = not_at_all | partly | fully

pub data End { point: Fraction, is_included: Bool }

// Part of a range, which may be a single point.
pub data Stretch { low: End, high: End }

// A stretch throughout which each of some shapes keeps its level.
pub data Zone { stretch: Stretch, levels: List<Level> }

pub fn Stretch.whole(range: Range) -> Stretch { stretch_of(range.low, range.high, true) }

fn stretch_of(low: Fraction, high: Fraction, is_included: Bool) -> Stretch {
  Stretch { low: End { point: low, is_included }, high: End { point: high, is_included } }
}

pub fn Stretch.sample(self) -> Fraction {
  claim if @is_filled() { @holds(result) }

  middle = between(@low.point, @high.point, Degree.half())
  proof {
    fraction.equals_by_value(middle, @low.point)
    fraction.equals_by_value(middle, @high.point)
  }

  middle
}

fn level_of(degree: Degree) -> Level {
  claim Int(result) == level_in(value_of(degree))

  proof fraction.equals_by_value(degree.fraction, Degree.one().fraction)
  if degree.is_zero() { :not_at_all } else if degree == Degree.one() { :fully } else { :partly }
}

// Returns the zones from the bottom of the range to its top.
pub fn zones_of(range: Range, shapes: [Shape]) -> List<Zone> {
  proved require every shape in shapes { shape.fits(range) }
  claim is_tiling(result.map(zone => zone.stretch), range)
  claim every zone in result { zone.describes(shapes) }

  corners = range.cut_at(shapes.flat_map(shape => shape.corners()))
  prove every shape in shapes { lists_corners(corners, shape) }
  var pieces = List<Stretch>()
  for at, corner in corners {
    invariant are_joined(pieces)
      and every piece in pieces { piece.is_in(range) and is_plain(piece, corners) }
    invariant if at == 0 {
      pieces.size == 0
    } else {
      pieces.size > 0
        and pieces[0].low == Stretch.whole(range).low
        and pieces[pieces.size - 1].high == End { point: corners[at - 1], is_included: true }
    }

    if at > 0 { pieces.push(stretch_of(corners[at - 1], corner, false)) }
    pieces.push(stretch_of(corner, corner, true))
  }

  var zones = List<Zone>()
  for at, stretch in pieces {
    invariant are_joined(zones.map(zone => zone.stretch))
    invariant every zone in zones { zone.stretch.is_in(range) and zone.describes(shapes) }
    invariant if at == 0 {
      zones.size == 0
    } else {
      zones.size > 0
        and zones[0].stretch.low == pieces[0].low
        and zones[zones.size - 1].stretch.high == pieces[at - 1].high
    }

    sample = stretch.sample()
    levels = shapes.map(shape => level_of(shape.degree_at(sample)))
    proof {
      prove every i, shape in shapes { Int(levels[i]) == level_in(shape.height(sample)) } by {
        levels_follow_order(value_of(shape.degree_at(sample)), shape.height(sample))
      }

      sample_stands_for_piece(Zone { stretch, levels }, sample, shapes, corners)
      if zones.last() is some(last) and last.levels == levels {
        joined_zones(last, Zone { stretch, levels }, shapes, range)
      }
    }

    if edit zones.last() is some(last) and last.levels == levels {
      last.stretch.high = stretch.high
    } else {
      zones.push(Zone { stretch, levels })
    }
  }

  zones
}

// The rest is for claims.

// A degree's Level, as a position in `Level.all`.
pub spec fn level_in(degree: Ratio) -> Int {
  if degree.top <= 0 { 0 } else if degree.top >= degree.bottom { 2 } else { 1 }
}

pub spec fn Stretch.starts_by(self, point: Fraction) -> Bool {
  if @low.is_included { at_most(@low.point, point) } else { not at_most(point, @low.point) }
}

pub spec fn Stretch.reaches(self, point: Fraction) -> Bool {
  if @high.is_included { at_most(point, @high.point) } else { not at_most(@high.point, point) }
}

pub spec fn Stretch.holds(self, point: Fraction) -> Bool { @starts_by(point) and @reaches(point) }

// Whether it holds any point at all.
pub spec fn Stretch.is_filled(self) -> Bool {
  if @low.is_included and @high.is_included {
    at_most(@low.point, @high.point)
  } else {
    not at_most(@high.point, @low.point)
  }
}

pub spec fn Stretch.is_in(self, range: Range) -> Bool {
  @is_filled() and at_most(range.low, @low.point) and at_most(@high.point, range.high)
}

// The next stretch starts where this one ends, and just one of them has that point.
pub spec fn Stretch.meets(self, next: Stretch) -> Bool {
  @high.point == next.low.point and @high.is_included != next.low.is_included
}

pub spec fn are_joined(stretches: [Stretch]) -> Bool {
  every at in 1..stretches.size { stretches[at - 1].meets(stretches[at]) }
}

// The stretches cover the range from end to end, and don't overlap.
pub spec fn is_tiling(stretches: [Stretch], range: Range) -> Bool {
  stretches.size > 0
    and stretches[0].low == End { point: range.low, is_included: true }
    and stretches[stretches.size - 1].high == End { point: range.high, is_included: true }
    and are_joined(stretches)
    and every stretch in stretches { stretch.is_in(range) }
}

// Each shape has the zone's level at every point of its stretch.
pub spec fn Zone.describes(self, shapes: [Shape]) -> Bool {
  @levels.size == shapes.size and every point: Fraction {
    if @stretch.holds(point) {
      every at, shape in shapes { Int(@levels[at]) == level_in(shape.height(point)) }
    }
  }
}

pub proof fn joined_stretches(first: Stretch, next: Stretch) {
  require first.meets(next), first.is_filled(), next.is_filled()

  spec both = Stretch { low: first.low, high: next.high }
  claim both.is_filled()
  claim every point: Fraction {
    both.holds(point) == (first.holds(point) or next.holds(point))
  }
}

// "Not", "and" and "or" keep the three levels apart.
pub proof fn levels_follow_order(a: Ratio, b: Ratio) {
  require a.bottom > 0, b.bottom > 0
  claim if is_at_most(a, b) { level_in(a) <= level_in(b) }
  claim if is_at_most(b, a) { level_in(b) <= level_in(a) }
  claim level_in(complement(a)) == 2 - level_in(a)
  claim level_in(least(a, b)) == min(level_in(a), level_in(b))
  claim level_in(greatest(a, b)) == max(level_in(a), level_in(b))
}
