// Reads and writes fractions as decimal numbers, such as -12.5.
part proofs/decimals

import big { Integer, Nat, is_rounded_quotient, power }
import ./fraction { Fraction }
import ./ratio { Ratio, is_equal }

// What a decimal means: its digits over a power of ten, so -12.50 is -1250/100. Any other text
// means nothing.
pub spec fn meaning(text: [u8]) -> Ratio? {
  opaque

  is_negative = text.starts_with("-")
  (whole, after_point) = text[Int(is_negative or text.starts_with("+"))..].cut('.')
  if not are_digits(whole) or after_point is some(after) and not are_digits(after) { return none }
  places = after_point else []
  scaled(is_negative, whole + places, places.size)
}

pub spec fn are_digits(text: [u8]) -> Bool {
  text.size > 0 and every byte in text { '0' <= byte <= '9' }
}

pub spec fn scaled(is_negative: Bool, digits: [u8], places: Int) -> Ratio {
  units = value_of_digits(digits, 10)
  Ratio { top: if is_negative { -units } else { units }, bottom: power(10, places) }
}

// Whether the number's digits come to an end, as those of 1/3 don't.
pub spec fn is_decimal(number: Fraction) -> Bool { has_just_twos_and_fives(number.bottom()) }

pub spec fn has_just_twos_and_fives(number: Int) -> Bool {
  decreases max(number, 0)

  if number <= 1 { return number == 1 }
  if number % 2 == 0 { return has_just_twos_and_fives(number / 2) }
  number % 5 == 0 and has_just_twos_and_fives(number / 5)
}

fn power_of_ten(exponent: Size) -> Integer { Integer.from_int(10).pow(exponent) }

fn is_digits(text: Str) -> Bool {
  not text.is_empty() and text.bytes.all(byte => byte.is_digit())
}

// Reads digits, which may have a sign before them, and a point and more digits after them.
pub fn parse(text: Str) -> Fraction? {
  claim (result is none) == (meaning(text) is none)
  claim if result is some(number) {
    is_decimal(number) and meaning(text) is some(written) and is_equal(number.value(), written)
  }

  unsigned = text.strip_prefix("-") else text.trim_prefix("+")
  (whole, after_point) = unsigned.cut('.')
  if not is_digits(whole) or after_point is some(after) and not is_digits(after) { return none }

  places = after_point else ""
  digits = "{whole}{places}"
  magnitude = try Nat.parse_decimal(digits, digits.size)
  units = Integer.from_sign_and_magnitude(text.starts_with("-"), magnitude)
  number = Fraction(units, power_of_ten(places.size))
  proof reduced_is_decimal(number, units.value(), places.size)
  number
}

// Writes the nearest number with that many places. A tie goes to the even digit.
pub fn rounded(number: Fraction, places: Size) -> Text {
  claim meaning(result) is some(written) and is_rounded(written, number, places)

  units = nearest_units(number, places)
  with_point(units.negative, padded_digits(units.magnitude, places), places)
}

pub spec fn is_rounded(written: Ratio, number: Fraction, places: Int) -> Bool {
  written.bottom == power(10, places)
    and is_rounded_quotient(written.top, number.top() * written.bottom, number.bottom(), :half_even)
}

// Writes all the digits of a number that has an exact decimal form, as any that was parsed has.
pub fn exact(number: Fraction) -> Text {
  claim if is_decimal(number) {
    meaning(result) is some(written) and is_equal(written, number.value())
  }

  // The denominator has fewer factors of 2 or of 5 than it has bits.
  var places = number.denominator.magnitude.bit_length()
  units = nearest_units(number, places)
  var digits = padded_digits(units.magnitude, places)
  proof if is_decimal(number) { enough_places_are_exact(number, units.value(), places) }
  while places > 0 and digits[digits.size - 1] == '0' {
    invariant if is_decimal(number) {
      is_equal(scaled(units.negative, digits, places), number.value())
    }

    proof last_zero_is_idle(units.negative, digits, places)
    digits.truncate(digits.size - 1)
    places -= 1
  }

  with_point(units.negative, digits, places)
}

// How many digits `exact` writes after the point.
pub fn place_count(number: Fraction) -> Size {
  claim if is_decimal(number) { has_places(number, result) }

  text = exact(number)
  count = text.cut('.').1?.size else 0
  proof if is_decimal(number) { written_has_its_places(text, number, count) }
  count
}

// How many places the finest of the numbers needs.
pub fn most_places(numbers: [Fraction]) -> Size {
  claim every number in numbers {
    if is_decimal(number) { has_places(number, result) }
  }

  var most: Size = 0
  for number in numbers { most = max(most, place_count(number)) }

  most
}

// Whether the number can be written exactly with this many places.
pub spec fn has_places(number: Fraction, places: Int) -> Bool {
  power(10, places) % number.bottom() == 0
}

// Counts the number in units of its last place.
fn nearest_units(number: Fraction, places: Size) -> Integer {
  claim is_rounded(Ratio { top: result.value(), bottom: power(10, places) }, number, places)

  number.numerator.mul(power_of_ten(places)).div_rounded(number.denominator, :half_even)
    else panic("a denominator isn't zero")
}

// There's always a digit to go before the point.
fn padded_digits(units: Nat, places: Size) -> Text {
  claim are_digits(result) and result.size > places and value_of_digits(result, 10) == units.value()

  proof padding_is_idle(units.value(), places + 1 - decimal(units.value()).char_count())
  units.decimal().pad_start(places + 1, '0')
}

fn with_point(is_negative: Bool, digits: Str, places: Size) -> Text {
  proved require are_digits(digits), places < digits.size
  claim meaning(result) == scaled(is_negative, digits, places)

  sign = if is_negative { "-" } else { "" }
  point = digits.size - places
  text = if places == 0 { "{sign}{digits}" } else { "{sign}{digits[..point]}.{digits[point..]}" }
  proof parts_give_meaning(text, is_negative, digits[..point], digits[point..])
  text
}

// Rounding can't take a number past a limit that has no more places than the rounded number has.
pub proof fn rounding_keeps_order(
  written: Ratio,
  number: Fraction,
  places: Int,
  limit: Fraction,
  limit_places: Int,
) {
  require is_rounded(written, number, places),
    has_places(limit, limit_places),
    0 <= limit_places <= places
  claim if fraction.at_most(limit, number) { ratio.is_at_most(limit.value(), written) }
  claim if fraction.at_most(number, limit) { ratio.is_at_most(written, limit.value()) }

  big.exponents_add(10, limit_places, places - limit_places)
  multiple = power(10, limit_places) / limit.bottom() * power(10, places - limit_places)
  whole_units_keep_order(written, number.value(), limit.value(), multiple)
}

// A decimal has no spaces, so it's all of the first word of a text that has a space after it.
pub proof fn is_first_word(number: [u8], text: [u8]) {
  require meaning(number) is not none, text.starts_with(number + " ")
  claim text.cut(' ').0 == number
}
