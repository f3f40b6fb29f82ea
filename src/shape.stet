// The meaning of a word such as "thick": how true it is at each point of a scale.
import ./degree { Degree, value_of, weaker }
import ./fraction { Fraction, at_most }
import ./range { Range, between, is_within }
import ./ratio { Ratio, complement, is_equal, least, whole }

// A word rises from 0 to 1, stays there, and falls back to 0. One with no rise is fully true from
// the bottom of the scale, and one with no fall stays true to the top.
pub data Shape { rise: Range? = none, fall: Range? = none }

// Its slopes lie within the range, and it finishes rising before it starts to fall.
pub spec fn Shape.fits(self, range: Range) -> Bool {
  (if @rise is some(rise) { is_within(rise.low, range) and is_within(rise.high, range) })
    and (if @fall is some(fall) { is_within(fall.low, range) and is_within(fall.high, range) })
    and @peaks()
}

pub spec fn Shape.peaks(self) -> Bool {
  if @rise is some(rise) and @fall is some(fall) { at_most(rise.high, fall.low) }
}

pub spec fn Shape.is_decimal(self) -> Bool {
  (if @rise is some(rise) { rise.is_decimal() }) and (if @fall is some(fall) { fall.is_decimal() })
}

pub spec fn Shape.has_corner(self, point: Fraction) -> Bool {
  (@rise is some(rise) and (point == rise.low or point == rise.high))
    or (@fall is some(fall) and (point == fall.low or point == fall.high))
}

pub spec fn Shape.height(self, point: Fraction) -> Ratio {
  claim result.bottom > 0

  least(@risen(point), complement(@fallen(point)))
}

pub spec fn Shape.risen(self, point: Fraction) -> Ratio { @rise?.ramp(point) else whole(1) }

pub spec fn Shape.fallen(self, point: Fraction) -> Ratio { @fall?.ramp(point) else whole(0) }

pub fn Shape.degree_at(self, point: Fraction) -> Degree {
  claim is_equal(value_of(result), @height(point))

  risen = @rise?.progress(point) else Degree.one()
  fallen = @fall?.progress(point) else Degree.zero()
  standing = fallen.opposite()
  proof {
    ratio.equals_complement(value_of(fallen), @fallen(point), value_of(standing))
    ratio.equals_combine(
      value_of(risen),
      value_of(standing),
      @risen(point),
      complement(@fallen(point)),
    )
  }

  weaker(risen, standing)
}

// The points at which the shape bends.
pub fn Shape.corners(self) -> List<Fraction> {
  claim every point in result { @has_corner(point) }
  claim if @rise is some(rise) { result.has(rise.low) and result.has(rise.high) }
  claim if @fall is some(fall) { result.has(fall.low) and result.has(fall.high) }

  @crossings(Degree.zero()) + @crossings(Degree.one())
}

// The point on each slope at which the word has this degree.
pub fn Shape.crossings(self, level: Degree) -> List<Fraction> {
  claim every scale: Range {
    if @fits(scale) {
      every point in result { is_within(point, scale) }
    }
  }

  claim if @rise is some(rise) { rise.is_marked(value_of(level), result) }
  claim if @fall is some(fall) { fall.is_marked(complement(value_of(level)), result) }

  var points = List<Fraction>()
  if @rise is some(rise) {
    points.push(between(rise.low, rise.high, level))
    proof range.line_undoes_between(
      rise,
      points[0],
      complement(value_of(level)).top,
      value_of(level).top,
    )
  }

  if @fall is some(fall) {
    points.push(between(fall.high, fall.low, level))
    proof range.line_undoes_between(
      fall,
      points[points.size - 1],
      value_of(level).top,
      complement(value_of(level)).top,
    )
  }

  points
}
