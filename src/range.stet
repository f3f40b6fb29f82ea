// Stretches of a scale, such as a variable's declared range or the slope of a word.
import ./decimals
import ./degree { Degree }
import ./fraction { Fraction, at_most }

pub type Range { pub readonly low: Fraction, pub readonly high: Fraction }
  claim not at_most(@high, @low)

pub Range is Shown {
  fn text(self) -> Text { "{decimals.exact(@low)} to {decimals.exact(@high)}" }
}

// Returns none unless `low` is below `high`.
pub fn Range.of(low: Fraction, high: Fraction) -> Range? {
  if low.is_below(high) { Range { low, high } } else { none }
}

pub spec fn is_within(point: Fraction, range: Range) -> Bool {
  at_most(range.low, point) and at_most(point, range.high)
}

pub fn Range.has(self, point: Fraction) -> Bool {
  claim result == is_within(point, self)

  not point.is_below(@low) and not @high.is_below(point)
}

// How far a point is along the range: 0 up to its low end, and 1 from its high end on.
pub fn Range.progress(self, point: Fraction) -> Degree {
  if not @low.is_below(point) { return Degree.zero() }
  if not point.is_below(@high) { return Degree.one() }

  Degree.share(point.minus(@low), @high.minus(point))
}

// Returns the point that's `part` of the way from `start` to `end`.
pub fn between(start: Fraction, end: Fraction, part: Degree) -> Fraction {
  claim if at_most(start, end) { at_most(start, result) and at_most(result, end) }
  claim if at_most(end, start) { at_most(end, result) and at_most(result, start) }

  done = part.fraction.numerator
  left = part.fraction.denominator.sub(done)
  from = start.numerator.mul(end.denominator)
  to = end.numerator.mul(start.denominator)
  point = Fraction(
    from.mul(left).add(to.mul(done)),
    start.denominator.mul(end.denominator).mul(part.fraction.denominator),
  )

  proof weighted_mean_is_between(start, end, point, left.value(), done.value())
  proof weighted_mean_is_between(end, start, point, done.value(), left.value())
  point
}

proof fn weighted_mean_is_between(
  a: Fraction,
  b: Fraction,
  mean: Fraction,
  for_a: Int,
  for_b: Int,
) {
  require for_a >= 0, for_b >= 0, for_a + for_b > 0
  require mean.is_ratio(
    a.top() * b.bottom() * for_a + b.top() * a.bottom() * for_b,
    a.bottom() * b.bottom() * (for_a + for_b),
  )
  claim if at_most(a, b) { at_most(a, mean) and at_most(mean, b) }

  // The mean's distance from either end is a multiple of the distance between the ends.
  distance = b.top() * a.bottom() - a.top() * b.bottom()
  prove (mean.top() * a.bottom() - a.top() * mean.bottom()) * (b.bottom() * (for_a + for_b))
    == distance * (mean.bottom() * for_b)

  // That was its distance from a, and this is its distance from b.
  prove (b.top() * mean.bottom() - mean.top() * b.bottom()) * (a.bottom() * (for_a + for_b))
    == distance * (mean.bottom() * for_a)
}
