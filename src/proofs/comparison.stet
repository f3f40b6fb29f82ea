// The terms that the claims in comparison.stet use, and a lemma for them.
part of comparison

pub spec fn always_agree(a: Coverage, b: Coverage, axes: [Axis]) -> Bool {
  every situation: Situation {
    if situation.is_on(axes) { a.holds(situation.levels) == b.holds(situation.levels) }
  }
}

// The same, wherever the reading on the axis at `chosen` is in the stretch.
spec fn agree_in(stretch: Stretch, chosen: Int, a: Coverage, b: Coverage, axes: [Axis]) -> Bool {
  0 <= chosen < axes.size and every situation: Situation {
    if situation.is_on(axes) and stretch.holds(situation.readings[chosen]) {
      a.holds(situation.levels) == b.holds(situation.levels)
    }
  }
}

// The questions that it remembers as alike really are.
pub spec fn Comparer.is_right(self, axes: [Axis]) -> Bool { @cache.is_right(axes) }

spec fn Cache.is_right(self, axes: [Axis]) -> Bool {
  every pair, finding in @findings {
    if finding.are_alike { always_agree(pair.0, pair.1, axes) }
  }
}

proof fn zones_give_agreement(chosen: Int, a: Coverage, b: Coverage, axes: [Axis]) {
  require are_valid(axes), 0 <= chosen < axes.size
  require every zone in axes[chosen].zones { agree_in(zone.stretch, chosen, a, b, axes) }
  claim always_agree(a, b, axes)

  prove every situation: Situation {
    if situation.is_on(axes) { a.holds(situation.levels) == b.holds(situation.levels) }
  } by {
    some_stretch_holds(axes[chosen].zones.map(zone => zone.stretch), situation.readings[chosen])
  }
}
