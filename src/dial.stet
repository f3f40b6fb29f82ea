// A dial clicks from one step to the next. Its steps are the whole multiples of one number.
part proofs/dial

import big { Integer, is_rounded_quotient }
import ./decimals
import ./divisors { unsigned }
import ./fraction { Fraction, at_most }
import ./range { Range, is_within }
import ./ratio { Ratio, is_at_most, is_equal }

// The steps in its output's range are those from `first` to `last`, counted from zero.
pub type Dial { pub readonly step: Fraction, first: Integer, last: Integer }
  claim @step.top() > 0, @first.value() <= @last.value()

// Returns none if no step is in the range.
pub fn Dial.of(step: Fraction, range: Range) -> Dial? {
  proved require step.top() > 0
  claim if result is some(dial) { dial.step == step and dial.fits(range) }
  claim if result is none {
    every number: Fraction { not is_step_in(number, step, range) }
  }

  first = count_steps(range.low, step, :ceiling)
  last = count_steps(range.high, step, :floor)
  prove every number: Fraction {
    if is_step_in(number, step, range) { first.value() <= last.value() }
  } by {
    if is_step_in(number, step, range) {
      counts_span_range(number, count_of(number, step), step, range, first.value(), last.value())
    }
  }

  if last.compare(first) < 0 { none } else { Dial { step, first, last } }
}

// Returns the step in the range that's nearest to the point. A tie goes to the one nearer to zero.
pub fn Dial.nearest(self, point: Fraction) -> Fraction {
  claim every range: Range {
    if @fits(range) { is_nearest_step(result, point, @step, range) }
  }

  var count = count_steps(point, @step, :half_down)
  spec unbounded = count.value()

  // If an end of the range isn't a step, the nearest of all may be just beyond it.
  if count.compare(@first) < 0 { count = @first }
  if count.compare(@last) > 0 { count = @last }
  setting = Fraction(count.mul(@step.numerator), @step.denominator)
  prove every range: Range {
    if @fits(range) { is_nearest_step(setting, point, @step, range) }
  } by {
    if @fits(range) {
      nearest_count_gives_nearest_step(self, range, point, unbounded, setting)
    }
  }

  setting
}

// How many steps the point is from zero.
fn count_steps(point: Fraction, step: Fraction, rounding: Round) -> Integer {
  proved require step.top() > 0
  claim is_count(result.value(), point, step, rounding)

  point.numerator.mul(step.denominator).div_rounded(point.denominator.mul(step.numerator), rounding)
    else panic("a step is above zero")
}

// The rest is for claims.

pub spec fn is_multiple(number: Fraction, step: Fraction) -> Bool {
  step.top() > 0 and (number.top() * step.bottom()) % (number.bottom() * step.top()) == 0
}

pub spec fn is_step_in(number: Fraction, step: Fraction, range: Range) -> Bool {
  is_multiple(number, step) and is_within(number, range)
}

// It's a step in the range. No other is nearer to the point, or as near and nearer to zero.
pub spec fn is_nearest_step(
  setting: Fraction,
  point: Fraction,
  step: Fraction,
  range: Range,
) -> Bool {
  is_step_in(setting, step, range) and every other: Fraction {
    if is_step_in(other, step, range) { is_no_worse(setting.value(), other.value(), point.value()) }
  }
}

spec fn is_no_worse(a: Ratio, b: Ratio, point: Ratio) -> Bool {
  (from_a, from_b) = (a.minus(point).abs(), b.minus(point).abs())
  is_at_most(from_a, from_b) and (not is_at_most(from_b, from_a) or is_at_most(a.abs(), b.abs()))
}

// It's the dial for this range.
pub spec fn Dial.fits(self, range: Range) -> Bool {
  is_count(@first.value(), range.low, @step, :ceiling)
    and is_count(@last.value(), range.high, @step, :floor)
}

spec fn is_count(count: Int, point: Fraction, step: Fraction, rounding: Round) -> Bool {
  is_rounded_quotient(count, point.top() * step.bottom(), point.bottom() * step.top(), rounding)
}

// A multiple of a step is written exactly, with as many places as the step needs.
pub proof fn multiple_is_exact(written: Ratio, number: Fraction, step: Fraction, places: Int) {
  require places >= 0, is_multiple(number, step), decimals.has_places(step, places)
  require decimals.is_rounded(written, number, places)
  claim is_equal(written, number.value())

  count = count_of(number, step)
  fraction.bottom_divides(number, count * step.top(), step.bottom())
  decimals.rounding_keeps_order(written, number, places, number, places)
}
