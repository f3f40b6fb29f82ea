// Lemmas for the claims in summary.stet.
part of summary

// A new setting makes just one new jump, which is from the latest setting.
proof fn one_more_jump(earlier: [Verdict], biggest: Jump?, record: Fraction, jump: Jump) {
  require is_biggest_jump(biggest, earlier), is_latest(jump.from, earlier)
  require if biggest is some(held) { record == held.size } else { record.top() == 0 }
  require jump.to.row == earlier.size
  require is_equal(jump.size.value(), difference(jump.from.setting, jump.to.setting))
  claim is_biggest_jump(
    if fraction.at_most(jump.size, record) { biggest } else { jump },
    earlier + [Verdict.set(jump.to.setting)],
  )

  verdicts = earlier + [Verdict.set(jump.to.setting)]
  winner = if fraction.at_most(jump.size, record) { biggest } else { some(jump) }
  prove every from: Sample {
    every to: Sample {
      if are_neighbors(from, to, verdicts) {
        yields_to(winner, to.row, difference(from.setting, to.setting))
      }
    }
  } by {
    if are_neighbors(from, to, verdicts) {
      size = difference(from.setting, to.setting)
      if to.row < earlier.size {
        prove are_neighbors(from, to, earlier)
        prove yields_to(biggest, to.row, size)
        prove is_at_most(size, record.value())
      } else {
        prove from.setting == jump.from.setting and to.setting == jump.to.setting
        prove is_equal(size, jump.size.value())
      }

      prove yields_to(winner, to.row, size)
    }
  }
}
