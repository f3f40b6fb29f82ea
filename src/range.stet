// Stretches of a scale, such as a variable's declared range or the slope of a word.
part proofs/range

import ./decimals
import ./degree { Degree, value_of }
import ./fraction { Fraction, at_most }
import ./ratio { Ratio, complement, greatest, is_at_most, is_equal, least, whole }

pub type Range { pub readonly low: Fraction, pub readonly high: Fraction }
  claim not at_most(@high, @low)

pub Range is Shown {
  fn text(self) -> Text { "{decimals.exact(@low)} to {decimals.exact(@high)}" }
}

// Returns none unless `low` is below `high`.
pub fn Range.of(low: Fraction, high: Fraction) -> Range? {
  claim (result is none) == at_most(high, low)
  claim if result is some(range) { range.low == low and range.high == high }

  if low.is_below(high) { Range { low, high } } else { none }
}

// Whether both ends can be written as decimals, as those of a declared range were.
pub spec fn Range.is_decimal(self) -> Bool {
  decimals.is_decimal(@low) and decimals.is_decimal(@high)
}

pub spec fn is_within(point: Fraction, range: Range) -> Bool {
  at_most(range.low, point) and at_most(point, range.high)
}

pub fn Range.has(self, point: Fraction) -> Bool {
  claim result == is_within(point, self)

  not point.is_below(@low) and not @high.is_below(point)
}

// Returns these points and the ends of the range, from the lowest to the highest, without repeats.
pub fn Range.cut_at(self, cuts: [Fraction]) -> List<Fraction> {
  proved require every cut in cuts { is_within(cut, self) }
  claim result.first() == @low and result.last() == @high and is_rising(result)
  claim every point in result { is_within(point, self) }
  claim every cut in cuts { result.has(cut) }

  var points: List<Fraction> = cuts + [@low, @high]
  points.sort_with((a, b) => a.is_below(b))
  prove points.has(@low) and points.has(@high)
  points.dedup()
  prove every point in points { is_within(point, self) }
  check_rising(points)
  proof { fraction.equals_by_value(points[0], @low) }

  points
}

pub spec fn is_rising(points: [Fraction]) -> Bool {
  every later in 0..points.size {
    every earlier in 0..later { not at_most(points[later], points[earlier]) }
  }
}

// A proof can't rely on the sort, because comparing big numbers isn't known to return.
fn check_rising(points: [Fraction]) {
  claim is_rising(points)

  for at in 1..points.size {
    if not points[at - 1].is_below(points[at]) { panic("sorted points rise") }
  }
}

// (point - low) / (high - low), which rises from 0 to 1 across the range.
pub spec fn Range.line(self, point: Fraction) -> Ratio {
  claim result.bottom > 0

  point.value().minus(@low.value()).over(@high.value().minus(@low.value()))
}

// Whether the line is at this level at one of the points.
pub spec fn Range.is_marked(self, level: Ratio, points: [Fraction]) -> Bool {
  any point in points { is_equal(@line(point), level) }
}

// The same line, kept from going below 0 or above 1.
pub spec fn Range.ramp(self, point: Fraction) -> Ratio {
  greatest(whole(0), least(@line(point), whole(1)))
}

// How far a point is along the range: 0 up to its low end, and 1 from its high end on.
pub fn Range.progress(self, point: Fraction) -> Degree {
  claim is_equal(value_of(result), @ramp(point))

  proof line_crosses_range(self, point)
  if not @low.is_below(point) { return Degree.zero() }
  if not point.is_below(@high) { return Degree.one() }

  // The distances to the ends, over one denominator. Reducing only their share saves much time.
  done = point.numerator.mul(@low.denominator).sub(@low.numerator.mul(point.denominator))
  left = @high.numerator.mul(point.denominator).sub(point.numerator.mul(@high.denominator))
  Degree.whole_share(done.mul(@high.denominator), left.mul(@low.denominator))
}

// Whether `point` is start + (end - start) * part.
pub spec fn is_between(point: Ratio, start: Ratio, end: Ratio, part: Ratio) -> Bool {
  opaque

  point.bottom > 0 and is_equal(point, start.plus(end.minus(start).times(part)))
}

// Whether `mean` is the mean of `a` and `b`, with these weights.
pub spec fn is_mean(mean: Fraction, a: Fraction, b: Fraction, for_a: Int, for_b: Int) -> Bool {
  mean.is_ratio(
    a.top() * b.bottom() * for_a + b.top() * a.bottom() * for_b,
    a.bottom() * b.bottom() * (for_a + for_b),
  )
}

// Returns the point that's `part` of the way from `start` to `end`.
pub fn between(start: Fraction, end: Fraction, part: Degree) -> Fraction {
  claim is_between(result.value(), start.value(), end.value(), value_of(part))
  claim is_mean(result, start, end, complement(value_of(part)).top, value_of(part).top)
  claim (result == start) == (start == end or part.is_zero())
  claim (result == end) == (start == end or part.fraction.top() == part.fraction.bottom())
  claim if at_most(start, end) { at_most(start, result) and at_most(result, end) }
  claim if at_most(end, start) { at_most(end, result) and at_most(result, start) }

  done = part.fraction.numerator
  left = part.fraction.denominator.sub(done)
  from = start.numerator.mul(end.denominator)
  to = end.numerator.mul(start.denominator)
  point = Fraction(
    from.mul(left).add(to.mul(done)),
    start.denominator.mul(end.denominator).mul(part.fraction.denominator),
  )

  proof weighted_mean_is_between(start, end, point, left.value(), done.value())
  proof weighted_mean_at_end(start, end, point, left.value(), done.value())
  proof weighted_mean_at_end(end, start, point, done.value(), left.value())
  point
}
