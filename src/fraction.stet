// Exact fractions of any size. Nothing here rounds: dial.stet moves a setting to its nearest step,
// and decimals.stet rounds a number for printing.
import big { Integer }
import ./divisors { gcd, greatest_common, unsigned }
import ./ratio { Ratio }

pub type Fraction { pub readonly numerator: Integer, pub readonly denominator: Integer }
  claim @denominator.value() > 0
  // It's in lowest terms.
  claim gcd(unsigned(@numerator.value()), @denominator.value()) == 1

pub spec fn Fraction.top(self) -> Int { @numerator.value() }

pub spec fn Fraction.bottom(self) -> Int { @denominator.value() }

pub spec fn Fraction.value(self) -> Ratio { Ratio { top: @top(), bottom: @bottom() } }

// Whether this fraction has the value of top / bottom.
pub spec fn Fraction.is_ratio(self, top: Int, bottom: Int) -> Bool {
  @top() * bottom == top * @bottom()
}

pub spec fn at_most(a: Fraction, b: Fraction) -> Bool {
  a.top() * b.bottom() <= b.top() * a.bottom()
}

pub fn Fraction.new(numerator: Integer, denominator: Integer) -> Fraction {
  require denominator.sign() > 0
  claim result.is_ratio(numerator.value(), denominator.value())

  common = greatest_common(numerator, denominator)
  if common.to_int() == 1 { return Fraction { numerator, denominator } }

  proof divisors.gcd_divides_both(numerator.magnitude.value(), denominator.value())
  top = divide_exactly(numerator, common)
  bottom = divide_exactly(denominator, common)
  proof divisors.gcd_scales(top.magnitude.value(), bottom.value(), common.value())
  Fraction { numerator: top, denominator: bottom }
}

fn divide_exactly(number: Integer, factor: Integer) -> Integer {
  proved require factor.value() > 0, number.magnitude.value() % factor.value() == 0
  claim result.value() * factor.value() == number.value()
  claim result.magnitude.value() * factor.value() == number.magnitude.value()

  division = number.magnitude.div_rem(factor.magnitude) else panic("a common factor isn't zero")
  Integer.from_sign_and_magnitude(number.negative, division.quotient)
}

pub fn Fraction.whole(number: Int) -> Fraction {
  claim result.top() == number and result.bottom() == 1

  Fraction { numerator: Integer.from_int(number), denominator: Integer.from_int(1) }
}

pub fn Fraction.sign(self) -> Int { @numerator.sign() }

pub fn Fraction.is_below(self, other: Fraction) -> Bool {
  claim result == not at_most(other, self)

  @numerator.mul(other.denominator).compare(other.numerator.mul(@denominator)) < 0
}

pub fn Fraction.plus(self, other: Fraction) -> Fraction {
  claim result.is_ratio(
    @top() * other.bottom() + other.top() * @bottom(),
    @bottom() * other.bottom(),
  )

  Fraction(
    @numerator.mul(other.denominator).add(other.numerator.mul(@denominator)),
    @denominator.mul(other.denominator),
  )
}

pub fn Fraction.minus(self, other: Fraction) -> Fraction {
  claim (result.top() == 0) == @is_ratio(other.top(), other.bottom())
  claim result.is_ratio(
    @top() * other.bottom() - other.top() * @bottom(),
    @bottom() * other.bottom(),
  )

  Fraction(
    @numerator.mul(other.denominator).sub(other.numerator.mul(@denominator)),
    @denominator.mul(other.denominator),
  )
}

pub fn Fraction.times(self, other: Fraction) -> Fraction {
  claim result.is_ratio(@top() * other.top(), @bottom() * other.bottom())

  Fraction(@numerator.mul(other.numerator), @denominator.mul(other.denominator))
}

Fraction is Shown {
  fn text(self) -> Text {
    if @denominator.to_int() == 1 { "{@numerator}" } else { "{@numerator}/{@denominator}" }
  }
}

pub proof fn at_most_is_transitive(a: Fraction, b: Fraction, c: Fraction) {
  about at_most(a, b), at_most(b, c)
  claim if at_most(a, b) and at_most(b, c) { at_most(a, c) }
}

// `==` compares the values of fractions, however they were reached.
pub proof fn equals_by_value(a: Fraction, b: Fraction) {
  claim (a == b) == a.is_ratio(b.top(), b.bottom())

  if a.is_ratio(b.top(), b.bottom()) {
    // Over their common denominator they're one fraction, whose terms have each bottom as their
    // greatest common divisor.
    prove unsigned(a.top()) * b.bottom() == unsigned(b.top()) * a.bottom()
    divisors.gcd_scales(unsigned(a.top()), a.bottom(), b.bottom())
    divisors.gcd_scales(unsigned(b.top()), b.bottom(), a.bottom())
    prove a.bottom() == b.bottom() and a.top() == b.top()
    a.numerator.equals_by_value(b.numerator)
    a.denominator.equals_by_value(b.denominator)
  }
}

// Any other way to write a fraction has a multiple of its denominator.
pub proof fn bottom_divides(number: Fraction, top: Int, bottom: Int) {
  require bottom > 0, number.is_ratio(top, bottom)
  claim bottom % number.bottom() == 0

  divisors.gcd_scales(unsigned(number.top()), number.bottom(), bottom)
  divisors.gcd_scales(unsigned(top), bottom, number.bottom())
  division_is_unique(bottom, number.bottom(), gcd(unsigned(top), bottom), 0)
}
