// Reads and writes fractions as decimal numbers, such as -12.5.
import big { Integer }
import ./fraction { Fraction }

fn power_of_ten(exponent: Size) -> Integer { Integer.from_int(10).pow(exponent) }

fn is_digits(text: Str) -> Bool {
  not text.is_empty() and text.bytes.all(byte => byte.is_digit())
}

// Reads digits, which may have a sign before them, and a point and more digits after them.
pub fn parse(text: Str) -> Fraction? {
  unsigned = text.strip_prefix("-") else text.trim_prefix("+")
  (whole, after_point) = unsigned.cut('.')
  places = after_point else "0"
  if not is_digits(whole) or not is_digits(places) { return none }

  digits = "{whole}{places}"
  units = try Integer.parse_decimal(digits, digits.size)
  Fraction(if text.starts_with("-") { units.neg() } else { units }, power_of_ten(places.size))
}

// Writes the nearest number with that many places. A tie goes to the even digit.
pub fn rounded(number: Fraction, places: Size) -> Text {
  require places > 0

  units = number.numerator.mul(power_of_ten(places)).div_rounded(number.denominator, :half_even)
    else panic("a denominator isn't zero")
  sign = if units.negative { "-" } else { "" }
  digits = units.abs().decimal().pad_start(places + 1, '0')
  point = digits.size - places
  "{sign}{digits[..point]}.{digits[point..]}"
}

// Writes all the digits of a number that has an exact decimal form, as any that was parsed has.
pub fn exact(number: Fraction) -> Text {
  // The denominator has fewer factors of 2 or of 5 than it has bits.
  padded = rounded(number, number.denominator.magnitude.bit_length())
  var end = padded.size
  while padded[end - 1] == '0' { end -= 1 }
  padded[..end].trim_suffix(".")
}

// How many digits `exact` writes after the point.
pub fn place_count(number: Fraction) -> Size { exact(number).cut('.').1?.size else 0 }
