// Cuts an input's range into zones, so that one sample can stand for each.
//
// Whether a rule applies depends only on which words are false, partly true or fully true, because
// "and", "or" and "not" keep those three apart. That can only change at a word's corner.
import ./degree { Degree }
import ./fraction { Fraction }
import ./range { Range, between }
import ./shape { Shape }

pub type Level = not_at_all | partly | fully

pub data End { point: Fraction, is_included: Bool }

// Part of a range, which may be a single point.
pub data Stretch { low: End, high: End }

// A stretch throughout which each of some shapes keeps its level.
pub data Zone { stretch: Stretch, levels: List<Level> }

pub fn Stretch.whole(range: Range) -> Stretch { stretch_of(range.low, range.high, true) }

fn stretch_of(low: Fraction, high: Fraction, is_included: Bool) -> Stretch {
  Stretch { low: End { point: low, is_included }, high: End { point: high, is_included } }
}

pub fn Stretch.sample(self) -> Fraction { between(@low.point, @high.point, Degree.half()) }

fn level_of(degree: Degree) -> Level {
  if degree.is_zero() { :not_at_all } else if degree == Degree.one() { :fully } else { :partly }
}

// Returns the zones from the bottom of the range to its top.
pub fn zones_of(range: Range, shapes: [Shape]) -> List<Zone> {
  var corners = shapes.flat_map(shape => shape.corners()) + [range.low, range.high]
  corners.sort_with((a, b) => a.is_below(b))
  corners.dedup()

  var pieces = List<Stretch>()
  for at, corner in corners {
    if at > 0 { pieces.push(stretch_of(corners[at - 1], corner, false)) }
    pieces.push(stretch_of(corner, corner, true))
  }

  var zones = List<Zone>()
  for stretch in pieces {
    sample = stretch.sample()
    levels = shapes.map(shape => level_of(shape.degree_at(sample)))
    if edit zones.last() is some(last) and last.levels == levels {
      last.stretch.high = stretch.high
    } else {
      zones.push(Zone { stretch, levels })
    }
  }

  zones
}
