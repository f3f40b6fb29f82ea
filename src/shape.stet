// The meaning of a word such as "thick": how true it is at each point of a scale.
import ./degree { Degree, weaker }
import ./fraction { Fraction }
import ./range { Range, between }

// A word rises from 0 to 1, stays there, and falls back to 0. One with no rise is fully true from
// the bottom of the scale, and one with no fall stays true to the top.
pub data Shape { rise: Range? = none, fall: Range? = none }

pub fn Shape.degree_at(self, point: Fraction) -> Degree {
  risen = @rise?.progress(point) else Degree.one()
  fallen = @fall?.progress(point) else Degree.zero()
  weaker(risen, fallen.opposite())
}

// The points at which the shape bends.
pub fn Shape.corners(self) -> List<Fraction> {
  @crossings(Degree.zero()) + @crossings(Degree.one())
}

// The point on each slope at which the word has this degree.
pub fn Shape.crossings(self, level: Degree) -> List<Fraction> {
  var points = List<Fraction>()
  if @rise is some(rise) { points.push(between(rise.low, rise.high, level)) }
  if @fall is some(fall) { points.push(between(fall.high, fall.low, level)) }
  points
}
