// Lemmas for the claims in rounding.stet.
part of rounding

proof fn two_more_places_are_enough(
  printed: Ratio,
  setting: Fraction,
  mark: Fraction,
  places: Int,
) {
  require places >= 0,
    decimals.has_places(mark, places),
    decimals.is_rounded(printed, setting, places + 2)
  claim is_fine_enough(printed, setting, mark)

  decimals.rounding_keeps_order(printed, setting, places + 2, mark, places)
  big.exponents_add(10, 2, places)
}
