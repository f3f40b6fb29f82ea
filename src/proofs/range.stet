// Lemmas for the claims in range.stet.
part of range

pub proof fn line_crosses_range(range: Range, point: Fraction) {
  spec line = range.line(point)
  claim (line.top <= 0) == at_most(point, range.low)
  claim (line.top >= line.bottom) == at_most(range.high, point)
  claim (line.top <= line.bottom) == at_most(point, range.high)

  prove line.top - line.bottom
    == point.value().minus(range.high.value()).top * (range.low.bottom() * range.low.bottom())
}

proof fn weighted_mean_is_between(
  a: Fraction,
  b: Fraction,
  mean: Fraction,
  for_a: Int,
  for_b: Int,
) {
  require for_a >= 0, for_b >= 0, for_a + for_b > 0
  require is_mean(mean, a, b, for_a, for_b)
  claim if at_most(a, b) { at_most(a, mean) and at_most(mean, b) }

  // The mean's distance from either end is a multiple of the distance between the ends.
  distance = b.value().minus(a.value()).top
  from_a = mean.value().minus(a.value()).top

  // Both sides are that distance, cleared of denominators.
  prove from_a * (b.bottom() * (for_a + for_b)) == distance * (mean.bottom() * for_b)
  keeps_sign(from_a, b.bottom() * (for_a + for_b), distance, mean.bottom() * for_b)

  // That was its distance from a, and this is its distance from b.
  to_b = b.value().minus(mean.value()).top
  keeps_sign(to_b, a.bottom() * (for_a + for_b), distance, mean.bottom() * for_a)
}

proof fn keeps_sign(a: Int, b: Int, c: Int, d: Int) {
  require a * b == c * d, b > 0, d >= 0
  claim c < 0 or a >= 0
}

proof fn weighted_mean_at_end(a: Fraction, b: Fraction, mean: Fraction, for_a: Int, for_b: Int) {
  require for_a + for_b > 0
  require is_mean(mean, a, b, for_a, for_b)
  claim (mean == a) == (a == b or for_b == 0)

  distance = b.top() * a.bottom() - a.top() * b.bottom()
  from_a = mean.top() * a.bottom() - a.top() * mean.bottom()
  zero_products(from_a, b.bottom() * (for_a + for_b), distance, mean.bottom(), for_b)
  fraction.equals_by_value(mean, a)
  fraction.equals_by_value(a, b)
}

proof fn zero_products(a: Int, b: Int, c: Int, d: Int, e: Int) {
  require a * b == c * (d * e), b > 0, d > 0
  claim (a == 0) == (c == 0 or e == 0)
}

pub proof fn line_undoes_between(range: Range, point: Fraction, for_low: Int, for_high: Int) {
  require is_mean(point, range.low, range.high, for_low, for_high)
  claim is_equal(range.line(point), Ratio { top: for_high, bottom: for_low + for_high })
}
