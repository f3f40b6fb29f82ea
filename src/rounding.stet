// Writes a setting as a decimal, with the places that its output calls for.
part proofs/rounding

import big
import ./decimals
import ./dial { is_multiple, multiple_is_exact }
import ./fraction { Fraction, at_most }
import ./ratio { Ratio, is_at_most, is_equal }
import ./vocabulary { Variable }

// A multiple of a step needs no more places than the step does. Any other setting gets more than
// any declared number has, so that rounding can't take it past one.
pub fn rounded_setting(setting: Fraction, output: Variable) -> Text {
  proved require output.is_decimal(), output.allows(setting)
  claim is_printed_setting(result, setting, output)

  if output.dial is some(dial) {
    places = decimals.place_count(dial.step)
    number = decimals.rounded(setting, places)
    proof if decimals.meaning(number) is some(printed) {
      multiple_is_exact(printed, setting, dial.step, places)
    }

    return number
  }

  finest = output.place_count()
  number = decimals.rounded(setting, finest + 2)
  proof if decimals.meaning(number) is some(printed) {
    prove every mark: Fraction {
      if output.declares(mark) { is_fine_enough(printed, setting, mark) }
    } by {
      // Every declared number can be written with `finest` places.
      if output.declares(mark) { two_more_places_are_enough(printed, setting, mark, finest) }
    }

    two_more_places_are_enough(printed, setting, output.range.low, finest)
    two_more_places_are_enough(printed, setting, output.range.high, finest)
    big.exponents_add(10, 2, finest)
  }

  number
}

// The rest is for claims.

// The number is in the range, and no more than 1/200 from the exact setting. If there's a step,
// it's the setting itself and a whole multiple. If not, it's fine enough for each declared number.
pub spec fn is_printed_setting(number: [u8], setting: Fraction, output: Variable) -> Bool {
  printed = decimals.meaning(number) else return false
  error = printed.minus(setting.value())
  is_at_most(output.range.low.value(), printed)
    and is_at_most(printed, output.range.high.value())
    and -error.bottom <= 200 * error.top <= error.bottom
    and if output.dial is some(dial) {
      is_equal(printed, setting.value()) and is_multiple(setting, dial.step)
    } else {
      every mark: Fraction {
        if output.declares(mark) { is_fine_enough(printed, setting, mark) }
      }
    }
}

// The setting is rounded to at least two more places than the mark needs, and isn't moved past it.
// So a dose of at least 0.001 isn't printed as zero, if that's where its word begins.
spec fn is_fine_enough(printed: Ratio, setting: Fraction, mark: Fraction) -> Bool {
  printed.bottom % (100 * mark.bottom()) == 0
    and big.is_rounded_quotient(
      printed.top,
      setting.top() * printed.bottom,
      setting.bottom(),
      :half_even,
    )
    and (if at_most(mark, setting) { is_at_most(mark.value(), printed) })
    and (if at_most(setting, mark) { is_at_most(printed, mark.value()) })
}
