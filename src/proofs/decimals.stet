// Lemmas for the claims in decimals.stet.
part of decimals

proof fn parts_give_meaning(text: [u8], is_negative: Bool, whole: [u8], places: [u8]) {
  require are_digits(whole), places.size == 0 or are_digits(places)

  spec unsigned = if places.size == 0 { whole } else { whole + "." + places }

  require text == if is_negative { "-" + unsigned } else { unsigned }

  claim meaning(text) == scaled(is_negative, whole + places, places.size)

  unfold meaning(text)
  prove text[0] == if is_negative { '-' } else { whole[0] }
}

proof fn padding_is_idle(number: Int, zeros: Int) {
  require number >= 0

  spec padded = repeated_byte('0', zeros) + decimal(number)
  claim are_digits(padded) and value_of_digits(padded, 10) == number
}

proof fn last_zero_is_idle(is_negative: Bool, digits: [u8], places: Int) {
  require places > 0, digits.last() == '0'
  claim is_equal(
    scaled(is_negative, digits[..digits.size - 1], places - 1),
    scaled(is_negative, digits, places),
  )
}

proof fn reduced_is_decimal(number: Fraction, units: Int, places: Int) {
  require number.is_ratio(units, power(10, places))
  claim is_decimal(number)

  fraction.bottom_divides(number, units, power(10, places))
  divisor_of_tens(number.bottom(), power(10, places) / number.bottom(), places)
}

proof fn divisor_of_tens(divisor: Int, other: Int, places: Int) {
  require divisor > 0, divisor * other == power(10, places)
  claim has_just_twos_and_fives(divisor)
  decreases (divisor, max(places, 0))

  if divisor > 1 {
    if divisor % 2 == 0 {
      divisor_of_tens(divisor / 2, other * 2, places)
    } else if divisor % 5 == 0 {
      divisor_of_tens(divisor / 5, other * 5, places)
    } else {
      tens_pass_over(divisor, other, power(10, places - 1))
      divisor_of_tens(divisor, other / 10, places - 1)
    }
  }
}

// If one factor of a multiple of ten shares nothing with ten, the other is a multiple of ten.
proof fn tens_pass_over(factor: Int, other: Int, tens: Int) {
  require factor > 0, other > 0, factor % 2 != 0, factor % 5 != 0, factor * other == 10 * tens
  claim factor * (other / 10) == tens

  prove (factor % 10) * (other % 10)
    == 10 * (tens - factor / 10 * other - factor % 10 * (other / 10))
  prove other % 10 == 0 by {
    cases factor % 10 == 1, factor % 10 == 3, factor % 10 == 7, factor % 10 == 9
  }
}

proof fn bits_are_enough_places(bottom: Int, places: Int) {
  require has_just_twos_and_fives(bottom), bottom < power(2, places)
  claim bottom > 0 and power(10, places) % bottom == 0
  decreases max(bottom, 0)

  if bottom > 1 {
    prime = if bottom % 2 == 0 { 2 } else { 5 }
    rest = bottom / prime
    bits_are_enough_places(rest, places - 1)
  }
}

proof fn enough_places_are_exact(number: Fraction, units: Int, places: Int) {
  require is_decimal(number), number.bottom() < power(2, places)
  require is_rounded(Ratio { top: units, bottom: power(10, places) }, number, places)
  claim number.is_ratio(units, power(10, places))

  bits_are_enough_places(number.bottom(), places)
  rounding_keeps_order(
    Ratio { top: units, bottom: power(10, places) },
    number,
    places,
    number,
    places,
  )
}

proof fn written_has_its_places(text: [u8], number: Fraction, places: Int) {
  require meaning(text) is some(written) and is_equal(written, number.value())
  require places == (text.cut('.').1?.size else 0)
  claim has_places(number, places)

  if meaning(text) is some(written) { fraction.bottom_divides(number, written.top, written.bottom) }
}

// `written` is less than a unit from `number`, and `limit` is a whole number of those units.
proof fn whole_units_keep_order(written: Ratio, number: Ratio, limit: Ratio, multiple: Int) {
  require number.bottom > 0,
    limit.bottom > 0,
    written.bottom > 0,
    written.bottom == multiple * limit.bottom
  require -number.bottom < written.top * number.bottom - number.top * written.bottom < number.bottom
  claim if ratio.is_at_most(limit, number) { ratio.is_at_most(limit, written) }
  claim if ratio.is_at_most(number, limit) { ratio.is_at_most(written, limit) }

  units = limit.top * multiple
  prove multiple > 0

  if ratio.is_at_most(number, limit) { prove units * number.bottom >= number.top * written.bottom }
}

proof fn more_places_are_enough(number: Fraction, places: Int, more: Int) {
  about has_places(number, places), has_places(number, more)
  claim if 0 <= places <= more and has_places(number, places) { has_places(number, more) }
}
