// Lemmas that show that the weights in balance.stet add up to the outline's area and moment.
//
// Cross-multiplying these formulas gives products that are too long for the prover, so each lemma
// first counts its numbers in one unit.
part of balance

spec fn Weight.weighs(self, area: Ratio, moment: Ratio) -> Bool {
  is_same(@area.value(), area) and is_same(@center.value().times(@area.value()), moment)
}

// Like `is_equal`, but the prover leaves it closed.
spec fn is_same(a: Ratio, b: Ratio) -> Bool {
  opaque

  a.bottom > 0 and b.bottom > 0 and a.top * b.bottom == b.top * a.bottom
}

spec fn counts(a: Ratio, count: Int, units: Int) -> Bool {
  is_same(a, Ratio { top: count, bottom: units })
}

proof fn same_is_equal(a: Ratio, b: Ratio) {
  claim is_same(a, b) == (a.bottom > 0 and b.bottom > 0 and is_equal(a, b))
  claim is_same(a, b) == is_same(b, a)
}

proof fn same_in_turn(a: Ratio, b: Ratio, c: Ratio) {
  require is_same(a, b), is_same(b, c)
  claim is_same(a, c) and is_same(c, a)
}

proof fn both_count(a: Ratio, b: Ratio, count: Int, units: Int) {
  require counts(a, count, units), counts(b, count, units)
  claim is_same(a, b)
}

proof fn count_of_equal(a: Ratio, b: Ratio, count: Int, units: Int) {
  require a.bottom > 0, is_equal(a, b), counts(b, count, units)
  claim counts(a, count, units)
}

proof fn count_in_other_units(a: Ratio, count: Int, units: Int, new_count: Int, new_units: Int) {
  require counts(a, count, units), new_units > 0, count * new_units == new_count * units
  claim counts(a, new_count, new_units)
}

proof fn count_by_multiple(a: Ratio, factor: Int, count: Int, units: Int) {
  require a.bottom > 0, factor > 0, count == a.top * factor, units == a.bottom * factor
  claim counts(a, count, units) and units > 0
}

proof fn same_results(a: Ratio, b: Ratio, c: Ratio, d: Ratio) {
  require is_same(a, c), is_same(b, d)
  claim is_same(a.plus(b), c.plus(d))
    and is_same(a.minus(b), c.minus(d))
    and is_same(a.times(b), c.times(d))
}

proof fn counts_add(a: Ratio, b: Ratio, m: Int, n: Int, units: Int) {
  require counts(a, m, units), counts(b, n, units)
  claim counts(a.plus(b), m + n, units) and counts(a.minus(b), m - n, units)
}

proof fn counts_multiply(a: Ratio, b: Ratio, m: Int, of_a: Int, n: Int, of_b: Int) {
  require counts(a, m, of_a), counts(b, n, of_b)
  claim counts(a.times(b), m * n, of_a * of_b)
}

// This is what `Degree.share` returns.
spec fn is_share(share: Ratio, part: Ratio, rest: Ratio) -> Bool {
  share.bottom > 0 and share.top * part.plus(rest).top == part.top * rest.bottom * share.bottom
}

proof fn count_of_share(share: Ratio, part: Ratio, rest: Ratio, m: Int, n: Int, units: Int) {
  require is_share(share, part, rest), counts(part, m, units), counts(rest, n, units), m + n > 0
  claim counts(share, m, m + n)

  total = part.plus(rest)
  counts_add(part, rest, m, n, units)
  prove total.top > 0
  count_in_other_units(part.over(total), m * units, units * (m + n), m, m + n)
  prove is_equal(share, part.over(total))
}

proof fn count_of_between(
  point: Ratio,
  start: Ratio,
  end: Ratio,
  part: Ratio,
  from: Int,
  to: Int,
  units: Int,
  done: Int,
  left: Int,
) {
  require is_between(point, start, end, part), units > 0, done + left > 0
  require counts(start, from, units), counts(end, to, units), counts(part, done, done + left)
  claim counts(point, from * left + to * done, units * (done + left))

  unfold is_between(point, start, end, part)
}

// A trapezoid from `left` to `right` with sides `a` and `b`, as its four numbers count in one unit.
spec data Counts { left: Int, right: Int, a: Int, b: Int, units: Int }

spec fn Counts.are_of(self, left: Ratio, right: Ratio, a: Ratio, b: Ratio) -> Bool {
  @units > 0
    and counts(left, @left, @units)
    and counts(right, @right, @units)
    and counts(a, @a, @units)
    and counts(b, @b, @units)
}

spec fn Counts.area(self) -> Ratio {
  Ratio { top: (@a + @b) * (@right - @left), bottom: @units * 2 * @units }
}

spec fn Counts.lever(self) -> Int { @left * (@a + @b + @a) + @right * (@a + @b + @b) }

spec fn Counts.moment(self) -> Ratio {
  Ratio { top: @lever() * (@right - @left), bottom: @units * @units * @units * 6 }
}

spec fn count_all(left: Ratio, right: Ratio, a: Ratio, b: Ratio) -> Counts {
  opaque

  require left.bottom > 0, right.bottom > 0, a.bottom > 0, b.bottom > 0, a.top >= 0, b.top >= 0
  claim result.are_of(left, right, a, b)
  claim result.a >= 0
    and result.b >= 0
    and (result.a + result.b == 0) == (a.top == 0 and b.top == 0)

  across = left.bottom * right.bottom
  up = a.bottom * b.bottom
  found = Counts {
    left: left.top * (right.bottom * up),
    right: right.top * (left.bottom * up),
    a: a.top * (b.bottom * across),
    b: b.top * (a.bottom * across),
    units: across * up,
  }

  count_by_multiple(left, right.bottom * up, found.left, found.units)
  count_by_multiple(right, left.bottom * up, found.right, found.units)
  count_by_multiple(a, b.bottom * across, found.a, found.units)
  count_by_multiple(b, a.bottom * across, found.b, found.units)
  found
}

proof fn count_of_trapezoid(left: Ratio, right: Ratio, a: Ratio, b: Ratio, n: Counts) {
  require n.are_of(left, right, a, b)
  claim is_same(trapezoid_area(left, right, a, b), n.area())
  claim is_same(trapezoid_moment(left, right, a, b), n.moment())

  sides = a.plus(b)
  width = right.minus(left)
  counts_add(a, b, n.a, n.b, n.units)
  counts_multiply(sides, width, n.a + n.b, n.units, n.right - n.left, n.units)

  near = left.times(sides.plus(a))
  far = right.times(sides.plus(b))
  counts_multiply(left, sides.plus(a), n.left, n.units, n.a + n.b + n.a, n.units)
  counts_multiply(right, sides.plus(b), n.right, n.units, n.a + n.b + n.b, n.units)
  counts_multiply(near.plus(far), width, n.lever(), n.units * n.units, n.right - n.left, n.units)
}

proof fn count_of_area(
  area: Ratio,
  mean: Ratio,
  width: Ratio,
  half: Ratio,
  left: Ratio,
  right: Ratio,
  a: Ratio,
  b: Ratio,
  n: Counts,
) {
  require n.are_of(left, right, a, b), half.bottom > 0, 2 * half.top == half.bottom
  require is_between(mean, a, b, half), width.bottom > 0, is_equal(width, right.minus(left))
  require area.bottom > 0, is_equal(area, mean.times(width))
  claim is_same(area, n.area())

  count_of_between(mean, a, b, half, n.a, n.b, n.units, 1, 1)
  count_of_equal(width, right.minus(left), n.right - n.left, n.units)
}

proof fn count_of_sum(sum: Fraction, a: Ratio, b: Ratio, m: Int, n: Int, units: Int) {
  require sum.is_ratio(a.plus(b).top, a.plus(b).bottom), counts(a, m, units), counts(b, n, units)
  claim counts(sum.value(), m + n, units)
  claim if a.top >= 0 and b.top >= 0 { (sum.top() == 0) == (a.top == 0 and b.top == 0) }

  counts_add(a, b, m, n, units)
  count_of_equal(sum.value(), a.plus(b), m + n, units)
}

proof fn count_of_moment(
  center: Ratio,
  area: Ratio,
  part: Ratio,
  left: Ratio,
  right: Ratio,
  n: Counts,
) {
  require n.units > 0, n.a + n.b > 0, counts(left, n.left, n.units), counts(right, n.right, n.units)
  require is_same(area, n.area()), is_between(center, left, right, part)
  require counts(part, n.a + n.b + n.b, n.a + n.b + n.b + (n.a + n.b + n.a))
  claim is_same(center.times(area), n.moment())

  count_of_between(
    center,
    left,
    right,
    part,
    n.left,
    n.right,
    n.units,
    n.a + n.b + n.b,
    n.a + n.b + n.a,
  )
}

// The outline's own heights give the same trapezoid as the degrees that were worked out for them.
proof fn count_of_strip(
  conclusions: [Conclusion],
  left: Fraction,
  right: Fraction,
  a: Ratio,
  b: Ratio,
  n: Counts,
) {
  require n.are_of(left.value(), right.value(), a, b)
  require is_equal(a, outline(conclusions, left)), is_equal(b, outline(conclusions, right))
  claim is_same(n.area(), strip_area(conclusions, left, right))
  claim is_same(n.moment(), strip_moment(conclusions, left, right))

  count_of_equal(outline(conclusions, left), a, n.a, n.units)
  count_of_trapezoid(
    left.value(),
    right.value(),
    outline(conclusions, left),
    outline(conclusions, right),
    n,
  )
}

proof fn flat_strip_is_nothing(n: Counts, area: Ratio, moment: Ratio) {
  require n.a == 0, n.b == 0, is_same(n.area(), area), is_same(n.moment(), moment)
  claim is_same(whole(0), area) and is_same(whole(0), moment)
}

proof fn moments_add(first: Weight, second: Weight, both: Weight, part: Ratio) {
  spec (a, b) = (first.area.value(), second.area.value())
  spec (x, y) = (first.center.value(), second.center.value())

  require a.top >= 0, b.top >= 0, a.top > 0 or b.top > 0, is_share(part, b, a)
  require is_equal(both.area.value(), a.plus(b)), is_between(both.center.value(), x, y, part)

  claim both.weighs(a.plus(b), x.times(a).plus(y.times(b)))

  n = count_all(x, y, a, b)
  count_of_sum(both.area, a, b, n.a, n.b, n.units)
  counts_add(a, b, n.a, n.b, n.units)
  both_count(both.area.value(), a.plus(b), n.a + n.b, n.units)

  moment = both.center.value().times(both.area.value())
  turning = n.left * n.a + n.right * n.b
  count_of_share(part, b, a, n.b, n.a, n.units)
  count_of_between(both.center.value(), x, y, part, n.left, n.right, n.units, n.b, n.a)
  counts_multiply(
    both.center.value(),
    both.area.value(),
    turning,
    n.units * (n.b + n.a),
    n.a + n.b,
    n.units,
  )
  count_in_other_units(
    moment,
    turning * (n.a + n.b),
    n.units * (n.b + n.a) * n.units,
    turning,
    n.units * n.units,
  )
  counts_multiply(x, a, n.left, n.units, n.a, n.units)
  counts_multiply(y, b, n.right, n.units, n.b, n.units)
}

// If `sum` is `a + b`, it's also the sum of what those two are the same as.
proof fn same_sum(sum: Ratio, a: Ratio, b: Ratio, c: Ratio, d: Ratio) {
  require is_same(sum, a.plus(b)), is_same(a, c), is_same(b, d)
  claim is_same(sum, c.plus(d))
}

proof fn same_with_nothing(a: Ratio, b: Ratio, nothing: Ratio) {
  require is_same(a, b), is_same(whole(0), nothing)
  claim is_same(a, b.plus(nothing))
}

spec fn Weight.moment(self) -> Ratio { @center.value().times(@area.value()) }

spec fn Weight.is_total(self, conclusions: [Conclusion], points: [Fraction]) -> Bool {
  @weighs(area_below(conclusions, points), moment_below(conclusions, points))
}

proof fn starts_with_nothing(total: Weight, conclusions: [Conclusion], points: [Fraction]) {
  require total.area.top() == 0, points.size <= 1
  claim total.is_total(conclusions, points)
}

proof fn one_more_strip(
  before: Weight,
  strip: Weight?,
  after: Weight,
  conclusions: [Conclusion],
  points: [Fraction],
  at: Int,
) {
  require 1 <= at < points.size, before.is_total(conclusions, points[..at])
  require is_strip(strip, conclusions, points[at - 1], points[at])
  require if strip is some(added) { after.is_sum(before, added) } else { after == before }
  claim after.is_total(conclusions, points[..at + 1])

  area = strip_area(conclusions, points[at - 1], points[at])
  moment = strip_moment(conclusions, points[at - 1], points[at])
  earlier_area = area_below(conclusions, points[..at])
  earlier_moment = moment_below(conclusions, points[..at])
  if strip is some(added) {
    same_sum(after.moment(), before.moment(), added.moment(), earlier_moment, moment)
  } else {
    same_with_nothing(before.area.value(), earlier_area, area)
  }
}

spec fn Weight.is_sum(self, a: Weight, b: Weight) -> Bool {
  @weighs(a.area.value().plus(b.area.value()), a.moment().plus(b.moment()))
}

spec fn is_strip(
  strip: Weight?,
  conclusions: [Conclusion],
  left: Fraction,
  right: Fraction,
) -> Bool {
  area = strip_area(conclusions, left, right)
  moment = strip_moment(conclusions, left, right)
  if strip is some(weight) {
    weight.weighs(area, moment)
  } else {
    is_same(whole(0), area) and is_same(whole(0), moment)
  }
}

proof fn center_balances(total: Weight, conclusions: [Conclusion], points: [Fraction]) {
  require total.is_total(conclusions, points), total.area.top() != 0
  claim balances(total.center, conclusions, points)

  area = area_below(conclusions, points)
  center = total.center.value()
  same_is_equal(total.area.value(), area)
  same_results(center, area, center, total.area.value())
  same_in_turn(center.times(area), total.moment(), moment_below(conclusions, points))
  same_is_equal(center.times(area), moment_below(conclusions, points))
}
