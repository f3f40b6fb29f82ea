// The meaning of a word such as "thick": how true it is at each point of a scale.
import ./degree { Degree, value_of, weaker }
import ./fraction { Fraction }
import ./range { Range, between }
import ./ratio { Ratio, complement, is_equal, least, whole }

// A word rises from 0 to 1, stays there, and falls back to 0. One with no rise is fully true from
// the bottom of the scale, and one with no fall stays true to the top.
pub data Shape { rise: Range? = none, fall: Range? = none }

pub spec fn Shape.height(self, point: Fraction) -> Ratio {
  claim result.bottom > 0

  least(@risen(point), complement(@fallen(point)))
}

pub spec fn Shape.risen(self, point: Fraction) -> Ratio { @rise?.ramp(point) else whole(1) }

pub spec fn Shape.fallen(self, point: Fraction) -> Ratio { @fall?.ramp(point) else whole(0) }

pub fn Shape.degree_at(self, point: Fraction) -> Degree {
  claim is_equal(value_of(result), @height(point))

  risen = @rise?.progress(point) else Degree.one()
  fallen = @fall?.progress(point) else Degree.zero()
  standing = fallen.opposite()
  proof {
    ratio.equals_complement(value_of(fallen), @fallen(point), value_of(standing))
    ratio.equals_combine(
      value_of(risen),
      value_of(standing),
      @risen(point),
      complement(@fallen(point)),
    )
  }

  weaker(risen, standing)
}

// The points at which the shape bends.
pub fn Shape.corners(self) -> List<Fraction> {
  @crossings(Degree.zero()) + @crossings(Degree.one())
}

// The point on each slope at which the word has this degree.
pub fn Shape.crossings(self, level: Degree) -> List<Fraction> {
  var points = List<Fraction>()
  if @rise is some(rise) { points.push(between(rise.low, rise.high, level)) }
  if @fall is some(fall) { points.push(between(fall.high, fall.low, level)) }
  points
}
