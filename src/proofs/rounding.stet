// Lemmas for the claims in rounding.stet.
part of rounding

// The step can be written with that many places. If there's none, every declared number can be
// written with two fewer.
spec fn are_enough_places(places: Int, output: Variable) -> Bool {
  if output.dial is some(dial) {
    places >= 0 and decimals.has_places(dial.step, places)
  } else {
    places >= 2 and every mark: Fraction {
      if output.declares(mark) { decimals.has_places(mark, places - 2) }
    }
  }
}

proof fn rounding_gives_printed_setting(
  number: [u8],
  setting: Fraction,
  output: Variable,
  places: Int,
) {
  require output.allows(setting), are_enough_places(places, output)
  require decimals.meaning(number) is some(written)
    and decimals.is_rounded(written, setting, places)
  claim is_printed_setting(number, setting, output)

  printed = decimals.meaning(number) else return
  if output.dial is some(dial) {
    multiple_is_exact(printed, setting, dial.step, places)
  } else {
    // The ends of the range are among the marks, so this also keeps the number in its range.
    prove every mark: Fraction {
      if output.declares(mark) { is_fine_enough(printed, setting, mark) }
    } by {
      if output.declares(mark) {
        two_more_places_are_enough(printed, setting, mark, places - 2)
      }
    }
  }
}

proof fn two_more_places_are_enough(
  printed: Ratio,
  setting: Fraction,
  mark: Fraction,
  places: Int,
) {
  require places >= 0,
    decimals.has_places(mark, places),
    decimals.is_rounded(printed, setting, places + 2)
  claim is_fine_enough(printed, setting, mark)

  decimals.rounding_keeps_order(printed, setting, places + 2, mark, places)
  big.exponents_add(10, 2, places)
}
