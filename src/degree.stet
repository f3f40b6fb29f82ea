// Degrees of truth, and the fuzzy meanings of "not", "and" and "or".
import big { Integer }
import ./fraction { Fraction, at_most }
import ./ratio { Ratio }

pub type Degree { pub readonly fraction: Fraction }
  // Every degree is from zero to one.
  claim 0 <= @fraction.top() <= @fraction.bottom()

pub spec fn value_of(degree: Degree) -> Ratio { degree.fraction.value() }

pub spec fn no_truer(a: Degree, b: Degree) -> Bool { at_most(a.fraction, b.fraction) }

pub fn Degree.zero() -> Degree { Degree { fraction: Fraction.whole(0) } }

pub fn Degree.one() -> Degree { Degree { fraction: Fraction.whole(1) } }

pub fn Degree.half() -> Degree {
  claim 2 * result.fraction.top() == result.fraction.bottom()

  Degree.share(Fraction.whole(1), Fraction.whole(1))
}

// Returns part / (part + rest).
pub fn Degree.share(part: Fraction, rest: Fraction) -> Degree {
  require part.sign() >= 0, rest.sign() >= 0, part.sign() > 0 or rest.sign() > 0
  claim result.fraction.is_ratio(
    part.top() * rest.bottom(),
    part.top() * rest.bottom() + rest.top() * part.bottom(),
  )

  Degree.whole_share(part.numerator.mul(rest.denominator), rest.numerator.mul(part.denominator))
}

// The same, for whole numbers.
pub fn Degree.whole_share(part: Integer, rest: Integer) -> Degree {
  require part.sign() >= 0, rest.sign() >= 0, part.sign() > 0 or rest.sign() > 0
  claim result.fraction.is_ratio(part.value(), part.value() + rest.value())

  Degree { fraction: Fraction(part, part.add(rest)) }
}

pub fn Degree.is_zero(self) -> Bool { @fraction.numerator.is_zero() }

pub fn Degree.is_below(self, other: Degree) -> Bool { @fraction.is_below(other.fraction) }

// "Not".
pub fn Degree.opposite(self) -> Degree {
  claim result.fraction.is_ratio(@fraction.bottom() - @fraction.top(), @fraction.bottom())

  Degree { fraction: Fraction.whole(1).minus(@fraction) }
}

// "And".
pub fn weaker(a: Degree, b: Degree) -> Degree {
  claim no_truer(result, a) and no_truer(result, b) and (result == a or result == b)

  if b.is_below(a) { b } else { a }
}

// "Or".
pub fn stronger(a: Degree, b: Degree) -> Degree {
  claim no_truer(a, result) and no_truer(b, result) and (result == a or result == b)

  if a.is_below(b) { b } else { a }
}

Degree is Shown {
  fn text(self) -> Text { "{@fraction}" }
}
