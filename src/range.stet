// Stretches of a scale, such as a variable's declared range or the slope of a word.
part proofs/range

import ./decimals
import ./degree { Degree, value_of }
import ./fraction { Fraction, at_most }
import ./ratio { Ratio, greatest, is_at_most, is_equal, least, whole }

pub type Range { pub readonly low: Fraction, pub readonly high: Fraction }
  claim not at_most(@high, @low)

pub Range is Shown {
  fn text(self) -> Text { "{decimals.exact(@low)} to {decimals.exact(@high)}" }
}

// Returns none unless `low` is below `high`.
pub fn Range.of(low: Fraction, high: Fraction) -> Range? {
  claim (result is none) == at_most(high, low)
  claim if result is some(range) { range.low == low and range.high == high }

  if low.is_below(high) { Range { low, high } } else { none }
}

// Whether both ends can be written as decimals, as those of a declared range were.
pub spec fn Range.is_decimal(self) -> Bool {
  decimals.is_decimal(@low) and decimals.is_decimal(@high)
}

pub spec fn is_within(point: Fraction, range: Range) -> Bool {
  at_most(range.low, point) and at_most(point, range.high)
}

pub fn Range.has(self, point: Fraction) -> Bool {
  claim result == is_within(point, self)

  not point.is_below(@low) and not @high.is_below(point)
}

// (point - low) / (high - low), which rises from 0 to 1 across the range.
pub spec fn Range.line(self, point: Fraction) -> Ratio {
  claim result.bottom > 0

  point.value().minus(@low.value()).over(@high.value().minus(@low.value()))
}

// The same line, kept from going below 0 or above 1.
pub spec fn Range.ramp(self, point: Fraction) -> Ratio {
  greatest(whole(0), least(@line(point), whole(1)))
}

// How far a point is along the range: 0 up to its low end, and 1 from its high end on.
pub fn Range.progress(self, point: Fraction) -> Degree {
  claim is_equal(value_of(result), @ramp(point))

  proof line_crosses_range(self, point)
  if not @low.is_below(point) { return Degree.zero() }
  if not point.is_below(@high) { return Degree.one() }

  done = point.minus(@low)
  left = @high.minus(point)
  part = Degree.share(done, left)
  proof share_is_along(self, point, done.value(), left.value(), value_of(part))
  part
}

// Returns the point that's `part` of the way from `start` to `end`.
pub fn between(start: Fraction, end: Fraction, part: Degree) -> Fraction {
  claim is_equal(
    result.value(),
    start.value().plus(end.value().minus(start.value()).times(value_of(part))),
  )
  claim (result == start) == (start == end or part.is_zero())
  claim (result == end) == (start == end or part.fraction.top() == part.fraction.bottom())
  claim if at_most(start, end) { at_most(start, result) and at_most(result, end) }
  claim if at_most(end, start) { at_most(end, result) and at_most(result, start) }

  done = part.fraction.numerator
  left = part.fraction.denominator.sub(done)
  from = start.numerator.mul(end.denominator)
  to = end.numerator.mul(start.denominator)
  point = Fraction(
    from.mul(left).add(to.mul(done)),
    start.denominator.mul(end.denominator).mul(part.fraction.denominator),
  )

  proof weighted_mean_is_between(start, end, point, left.value(), done.value())
  proof weighted_mean_is_between(end, start, point, done.value(), left.value())
  proof weighted_mean_at_end(start, end, point, left.value(), done.value())
  proof weighted_mean_at_end(end, start, point, done.value(), left.value())
  point
}
