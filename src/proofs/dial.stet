// Lemmas for the claims in dial.stet.
part of dial

spec fn times_step(count: Int, step: Fraction) -> Ratio {
  Ratio { top: count * step.top(), bottom: step.bottom() }
}

spec fn count_of(number: Fraction, step: Fraction) -> Int {
  claim if is_multiple(number, step) { is_equal(number.value(), times_step(result, step)) }

  if step.top() <= 0 { return 0 }
  number.top() * step.bottom() / (number.bottom() * step.top())
}

proof fn counts_span_range(
  number: Fraction,
  count: Int,
  step: Fraction,
  range: Range,
  first: Int,
  last: Int,
) {
  require step.top() > 0, is_equal(number.value(), times_step(count, step))
  require is_count(first, range.low, step, :ceiling), is_count(last, range.high, step, :floor)
  claim is_within(number, range) == (first <= count <= last)

  (low, high) = (range.low.value(), range.high.value())
  ratio.equals_compare(low, number.value(), low, times_step(count, step))
  ratio.equals_compare(number.value(), high, times_step(count, step), high)
  ceiling_is_least(first, count, low.top * step.bottom(), low.bottom * step.top())
  ceiling_is_least(-last, -count, -high.top * step.bottom(), high.bottom * step.top())
}

proof fn ceiling_is_least(ceiling: Int, count: Int, top: Int, bottom: Int) {
  require 0 <= ceiling * bottom - top < bottom
  claim (ceiling <= count) == (top <= count * bottom)
}

proof fn nearest_count_gives_nearest_step(
  dial: Dial,
  range: Range,
  point: Fraction,
  unbounded: Int,
  setting: Fraction,
) {
  spec count = min(max(unbounded, dial.first.value()), dial.last.value())

  require dial.fits(range), is_count(unbounded, point, dial.step, :half_down)
  require is_equal(setting.value(), times_step(count, dial.step))

  claim is_nearest_step(setting, point, dial.step, range)

  (step, first, last) = (dial.step, dial.first.value(), dial.last.value())
  (top, bottom) = (point.top() * step.bottom(), point.bottom() * step.top())
  counts_span_range(setting, count, step, range, first, last)
  prove every other: Fraction {
    if is_step_in(other, step, range) { is_no_worse(setting.value(), other.value(), point.value()) }
  } by {
    if is_step_in(other, step, range) {
      rival = count_of(other, step)
      counts_span_range(other, rival, step, range, first, last)
      bounded_count_is_nearest(unbounded, count, rival, top, bottom)
      counts_compare_like_steps(count, rival, step, point.value())
      equals_are_no_worse(
        setting.value(),
        other.value(),
        times_step(count, step),
        times_step(rival, step),
        point.value(),
      )
    }
  }
}

// The same as `is_no_worse`, for whole numbers and the point top / bottom.
spec fn is_no_worse_count(a: Int, b: Int, top: Int, bottom: Int) -> Bool {
  (from_a, from_b) = (unsigned(a * bottom - top), unsigned(b * bottom - top))
  from_a < from_b or (from_a == from_b and unsigned(a) <= unsigned(b))
}

// `count` lies between the nearest whole number of all and its rival.
proof fn bounded_count_is_nearest(nearest: Int, count: Int, rival: Int, top: Int, bottom: Int) {
  require bottom > 0, is_rounded_quotient(nearest, top, bottom, :half_down)
  require nearest <= count <= rival or rival <= count <= nearest
  claim is_no_worse_count(count, rival, top, bottom)
}

proof fn counts_compare_like_steps(a: Int, b: Int, step: Fraction, point: Ratio) {
  require step.top() > 0, point.bottom > 0
  require is_no_worse_count(a, b, point.top * step.bottom(), point.bottom * step.top())
  claim is_no_worse(times_step(a, step), times_step(b, step), point)

  (at_a, at_b) = (times_step(a, step), times_step(b, step))
  (top, bottom) = (point.top * step.bottom(), point.bottom * step.top())
  prove at_a.minus(point).top == a * bottom - top and at_b.minus(point).top == b * bottom - top

  // The distances from the point share a denominator, and so do those from zero.
  tops_compare(at_a.minus(point).abs(), at_b.minus(point).abs())
  tops_compare(at_a.abs(), at_b.abs())
  prove at_a.abs().top == unsigned(a) * step.top() and at_b.abs().top == unsigned(b) * step.top()
}

proof fn tops_compare(a: Ratio, b: Ratio) {
  require a.bottom > 0, a.bottom == b.bottom
  claim is_at_most(a, b) == (a.top <= b.top), is_at_most(b, a) == (b.top <= a.top)
}

proof fn equals_are_no_worse(a: Ratio, b: Ratio, c: Ratio, d: Ratio, point: Ratio) {
  require a.bottom > 0, b.bottom > 0, c.bottom > 0, d.bottom > 0, point.bottom > 0
  require is_equal(a, c), is_equal(b, d), is_no_worse(c, d, point)
  claim is_no_worse(a, b, point)

  ratio.equals_abs(a.minus(point), c.minus(point))
  ratio.equals_abs(b.minus(point), d.minus(point))
  ratio.equals_abs(a, c)
  ratio.equals_abs(b, d)
}
