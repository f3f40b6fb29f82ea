// A dial clicks from one step to the next. Its steps are the whole multiples of one number.
import big { Integer }
import ./fraction { Fraction }
import ./range { Range }

// The steps in its output's range are those from `first` to `last`, counted from zero.
pub type Dial { pub readonly step: Fraction, first: Integer, last: Integer }

// Returns none if no step is in the range.
pub fn Dial.of(step: Fraction, range: Range) -> Dial? {
  first = count_steps(range.low, step, :ceiling)
  last = count_steps(range.high, step, :floor)
  if last.compare(first) < 0 { none } else { Dial { step, first, last } }
}

// Returns the step in the range that's nearest to the point. A tie goes to the one nearer to zero.
pub fn Dial.nearest(self, point: Fraction) -> Fraction {
  var count = count_steps(point, @step, :half_down)

  // If an end of the range isn't a step, the nearest of all may be just beyond it.
  if count.compare(@first) < 0 { count = @first }
  if count.compare(@last) > 0 { count = @last }
  Fraction(count.mul(@step.numerator), @step.denominator)
}

// How many steps the point is from zero.
fn count_steps(point: Fraction, step: Fraction, rounding: Round) -> Integer {
  point.numerator.mul(step.denominator).div_rounded(point.denominator.mul(step.numerator), rounding)
    else panic("a step is above zero")
}
