// Writes a setting as a decimal, with the places that its output calls for.
part proofs/rounding

import big
import ./decimals
import ./dial { is_multiple, multiple_is_exact }
import ./fraction { Fraction, at_most }
import ./ratio { Ratio, is_at_most, is_equal }
import ./vocabulary { Variable }

pub fn rounded_setting(setting: Fraction, output: Variable) -> Text {
  proved require output.is_decimal(), output.allows(setting)
  claim is_printed_setting(result, setting, output)

  places = places_for(output)
  number = decimals.rounded(setting, places)
  proof rounding_gives_printed_setting(number, setting, output, places)
  number
}

// A multiple of a step needs no more places than the step does. Any other setting gets more than
// any declared number has, so that rounding can't take it past one.
fn places_for(output: Variable) -> Size {
  proved require output.is_decimal()
  claim are_enough_places(result, output)

  if output.dial is some(dial) { decimals.place_count(dial.step) } else { output.place_count() + 2 }
}

// The rest is for claims.

// The number is in the range. If there's a step, it's the setting itself and a whole multiple. If
// not, it's fine enough for each declared number.
pub spec fn is_printed_setting(number: [u8], setting: Fraction, output: Variable) -> Bool {
  printed = decimals.meaning(number) else return false
  is_at_most(output.range.low.value(), printed)
    and is_at_most(printed, output.range.high.value())
    and if output.dial is some(dial) {
      is_equal(printed, setting.value()) and is_multiple(setting, dial.step)
    } else {
      every mark: Fraction {
        if output.declares(mark) { is_fine_enough(printed, setting, mark) }
      }
    }
}

// The setting is rounded to at least two more places than the mark needs, and isn't moved past it.
// So a dose of at least 0.001 isn't printed as zero, if that's where its word begins.
spec fn is_fine_enough(printed: Ratio, setting: Fraction, mark: Fraction) -> Bool {
  printed.bottom % (100 * mark.bottom()) == 0
    and big.is_rounded_quotient(
      printed.top,
      setting.top() * printed.bottom,
      setting.bottom(),
      :half_even,
    )
    and (if at_most(mark, setting) { is_at_most(mark.value(), printed) })
    and (if at_most(setting, mark) { is_at_most(printed, mark.value()) })
}
