// Lemmas for the claims in gaps.stet, and the terms that its helpers' claims use.
part of gaps

import ../shape
import ../ratio

// Some readings, and the level that each word then has. The search is proved right for each
// situation that its bounds allow.
spec data Situation { readings: List<Fraction>, levels: List<Int> }

spec fn situation_of(readings: [Fraction], degrees: [Degree]) -> Situation {
  Situation { readings, levels: degrees.map(degree => level_in(value_of(degree))) }
}

spec fn Situation.level_at(self, word: Int) -> Int {
  if 0 <= word < @levels.size { @levels[word] } else { 0 }
}

spec fn Situation.level(self, condition: Condition) -> Int {
  match condition {
    :word(word) => @level_at(word)
    :negated(inner) => 2 - @level(inner)
    :both(left, right) => min(@level(left), @level(right))
    :either(left, right) => max(@level(left), @level(right))
  }
}

spec fn Bounds.has(self, level: Int) -> Bool { @least <= level <= @most }

spec fn bound_words_of(condition: Condition, words: [Bounds], situation: Situation) -> Bool {
  every word in 0..words.size {
    if mentions(condition, word) { words[word].has(situation.level_at(word)) }
  }
}

// `links` are just those of `all` that conclude a needed word, and they only read needed words.
spec fn are_behind(links: [Link], all: [Link], needed: Set<Size>) -> Bool {
  (every link in all { not needed.has(link.conclusion) or links.has(link) })
    and every link in links {
      all.has(link) and every word: Size { not mentions(link.condition, word) or needed.has(word) }
    }
}

spec fn Axis.is_valid(self) -> Bool {
  @whole.low.is_included
    and @whole.high.is_included
    and @whole.is_filled()
    and @zones.size > 0
    and @zones[0].stretch.low == @whole.low
    and @zones[@zones.size - 1].stretch.high == @whole.high
    and (every at in 1..@zones.size { @zones[at - 1].stretch.meets(@zones[at].stretch) })
    and every zone in @zones { @has(zone.stretch) and zone.levels.size == @words.size }
}

spec fn Axis.has(self, stretch: Stretch) -> Bool {
  stretch.is_filled()
    and fraction.at_most(@whole.low.point, stretch.low.point)
    and fraction.at_most(stretch.high.point, @whole.high.point)
}

spec fn Axis.is_for(self, input: Variable, needed: Set<Size>) -> Bool {
  @is_valid()
    and @whole.low.point == input.range.low
    and @whole.high.point == input.range.high
    and (every word, _ in input.shapes { not needed.has(word) or @words.has(word) })
    and (every word in @words { input.shapes.has(word) })
    and every zone in @zones {
      zone.describes(@words.map(word => input.shapes.get(word) else shape.Shape {}))
    }
}

spec fn Axis.is_chosen(self, word: Int, bounds: Bounds, zone: Zone) -> Bool {
  bounds.least == bounds.most and any at, level in zone.levels {
    at < @words.size and @words[at] == word and bounds.least == Int(level)
  }
}

// The reading is on the axis, and its zone has the levels of the situation.
spec fn Axis.sees(self, reading: Fraction, situation: Situation) -> Bool {
  @whole.holds(reading) and every zone in @zones {
    if zone.stretch.holds(reading) {
      every at, level in zone.levels {
        at < @words.size and Int(level) == situation.level_at(@words[at])
      }
    }
  }
}

spec fn is_start(given: [Bounds], axes: [Axis], word_count: Int) -> Bool {
  given.size == word_count and every word in 0..word_count {
    given[word]
      == if axes.any(axis => axis.words.has(word)) { unknown } else { Bounds { least: 0, most: 0 } }
  }
}

spec fn Search.is_valid(self) -> Bool {
  is_in_order(@links) and every axis in @axes { axis.is_valid() }
}

spec fn Search.is_for(self, book: Rulebook, output: Variable, needed: Set<Size>) -> Bool {
  @targets == output.shapes.keys()
    and (every word in @targets { needed.has(word) })
    and are_behind(@links, book.chain.links, needed)
    and @axes.size == book.vocabulary.inputs.size
    and every at, input in book.vocabulary.inputs { @axes[at].is_for(input, needed) }
}

spec fn Search.reads(self, word: Int) -> Bool {
  @targets.has(word) or any link in @links { mentions(link.condition, word) }
}

spec fn Search.is_uncovered(self, situation: Situation) -> Bool {
  every word in @targets { situation.level_at(word) <= 0 }
}

// The situation agrees with the zones and the links.
spec fn Search.sees(self, situation: Situation) -> Bool {
  situation.readings.size == @axes.size
    and (every level in situation.levels { 0 <= level <= 2 })
    and (every at, axis in @axes { axis.sees(situation.readings[at], situation) })
    and every link in @links {
      situation.level(link.condition) <= situation.level_at(link.conclusion)
    }
}

// Each word's level is within its bounds, unless one of the links from `next` on raises it.
spec fn Search.brackets(self, words: [Bounds], next: Int, situation: Situation) -> Bool {
  every word in 0..words.size {
    not @reads(word) or @brackets_word(word, words[word], next, situation)
  }
}

spec fn Search.brackets_word(
  self,
  word: Int,
  bounds: Bounds,
  next: Int,
  situation: Situation,
) -> Bool {
  level = situation.level_at(word)
  bounds.least <= level
    and (level <= bounds.most or any at in max(next, 0)..@links.size {
      @links[at].conclusion == word and situation.level(@links[at].condition) == level
    })
}

spec fn Search.allows(self, given: [Bounds], situation: Situation) -> Bool {
  @sees(situation) and @brackets(given, 0, situation)
}

spec fn Search.fits(self, gap: [Stretch], first: Int) -> Bool {
  0 <= first
    and first + gap.size == @axes.size
    and every at, stretch in gap { @axes[first + at].has(stretch) }
}

// Whether the gaps list the situation's readings from `first` on just if it's uncovered.
spec fn Search.is_answered(self, situation: Situation, first: Int, gaps: [Gap]) -> Bool {
  0 <= first <= situation.readings.size
    and is_listed(situation.readings[first..], gaps) == @is_uncovered(situation)
}

spec fn Search.are_gaps(self, gaps: [Gap], first: Int, given: [Bounds]) -> Bool {
  (every gap in gaps { @fits(gap, first) }) and every situation: Situation {
    if @allows(given, situation) { @is_answered(situation, first, gaps) }
  }
}

// The run's gaps are right wherever the reading is in its stretch.
spec fn Search.is_run(self, stretch: Stretch, rest: [Gap], first: Int, given: [Bounds]) -> Bool {
  0 <= first < @axes.size
    and @axes[first].has(stretch)
    and (every gap in rest { @fits(gap, first + 1) })
    and every situation: Situation {
      if @allows(given, situation) and stretch.holds(situation.readings[first]) {
        @is_answered(situation, first + 1, rest)
      }
    }
}

// The runs are right, and cover the axis to the end of its first `done` zones.
spec fn Search.are_runs(
  self,
  runs: [(Stretch, List<Gap>)],
  first: Int,
  done: Int,
  given: [Bounds],
) -> Bool {
  0 <= first < @axes.size
    and 0 <= done <= @axes[first].zones.size
    and (every run in runs { @is_run(run.0, run.1, first, given) })
    and if done == 0 {
      runs.size == 0
    } else {
      runs.size > 0
        and runs[0].0.low == @axes[first].whole.low
        and runs[runs.size - 1].0.high == @axes[first].zones[done - 1].stretch.high
        and every at in 1..runs.size { runs[at - 1].0.meets(runs[at].0) }
    }
}

spec fn comes_from(gap: [Stretch], runs: [(Stretch, List<Gap>)]) -> Bool {
  gap.size > 0 and any run in runs {
    gap[0] == run.0 and any tail in run.1 { tail == gap[1..] }
  }
}

spec fn is_spread(gaps: [Gap], runs: [(Stretch, List<Gap>)]) -> Bool {
  (every gap in gaps { comes_from(gap, runs) }) and every run in runs {
    every tail in run.1 {
      any gap in gaps { gap == [run.0] + tail }
    }
  }
}

proof fn zone_is_answered(
  search: Search,
  first: Int,
  at: Int,
  rest: [Gap],
  given: [Bounds],
  chosen: [Bounds],
) {
  require search.is_valid(), 0 <= first < search.axes.size, 0 <= at < search.axes[first].zones.size

  spec axis = search.axes[first]
  spec zone = axis.zones[at]

  require search.are_gaps(rest, first + 1, chosen), chosen.size == given.size
  require every word in 0..given.size {
    axis.is_chosen(word, chosen[word], zone)
      or chosen[word] == given[word]
      or chosen[word] == unknown
  }

  claim search.is_run(zone.stretch, rest, first, given)

  prove every situation: Situation {
    if search.allows(given, situation) and zone.stretch.holds(situation.readings[first]) {
      search.allows(chosen, situation)
    }
  }
}

proof fn one_more_run(
  search: Search,
  first: Int,
  at: Int,
  runs: [(Stretch, List<Gap>)],
  rest: List<Gap>,
  given: [Bounds],
) {
  require search.is_valid(),
    search.are_runs(runs, first, at, given),
    at < search.axes[first].zones.size

  spec stretch = search.axes[first].zones[at].stretch

  require search.is_run(stretch, rest, first, given)

  claim search.are_runs(runs + [(stretch, rest)], first, at + 1, given)
}

proof fn longer_run(
  search: Search,
  first: Int,
  at: Int,
  before: [(Stretch, List<Gap>)],
  after: [(Stretch, List<Gap>)],
  given: [Bounds],
) {
  require search.is_valid(),
    search.are_runs(before, first, at, given),
    at < search.axes[first].zones.size,
    before.size > 0

  spec stretch = search.axes[first].zones[at].stretch
  spec last = before[before.size - 1]
  spec both = Stretch { low: last.0.low, high: stretch.high }

  require search.is_run(stretch, last.1, first, given)
  require after == before.with_item_at(before.size - 1, (both, last.1))

  claim search.are_runs(after, first, at + 1, given)

  prove last.0.meets(stretch) and search.is_run(last.0, last.1, first, given)
  zones.joined_stretches(last.0, stretch)
  prove search.is_run(both, last.1, first, given)
}

proof fn runs_give_gaps(
  search: Search,
  first: Int,
  runs: [(Stretch, List<Gap>)],
  gaps: [Gap],
  given: [Bounds],
) {
  require search.is_valid(), 0 <= first < search.axes.size
  require search.are_runs(runs, first, search.axes[first].zones.size, given), is_spread(gaps, runs)
  claim search.are_gaps(gaps, first, given)

  prove every situation: Situation {
    if search.allows(given, situation) { search.is_answered(situation, first, gaps) }
  } by {
    readings = situation.readings[first..]
    some_run_holds(runs, readings[0])
    spread_lists_the_same(gaps, runs, readings)
  }
}

proof fn some_run_holds(runs: [(Stretch, List<Gap>)], point: Fraction) {
  require runs.size > 0, every at in 1..runs.size { runs[at - 1].0.meets(runs[at].0) }
  require runs[0].0.starts_by(point), runs[runs.size - 1].0.reaches(point)
  claim any run in runs { run.0.holds(point) }
  decreases runs.size

  if not runs[runs.size - 1].0.starts_by(point) { some_run_holds(runs[..runs.size - 1], point) }
}

proof fn spread_lists_the_same(gaps: [Gap], runs: [(Stretch, List<Gap>)], readings: [Fraction]) {
  require is_spread(gaps, runs), readings.size > 0
  claim is_listed(readings, gaps)
    == any run in runs { run.0.holds(readings[0]) and is_listed(readings[1..], run.1) }
}

proof fn level_follows_truth(condition: Condition, readings: [Fraction], degrees: [Degree]) {
  claim situation_of(readings, degrees).level(condition) == level_in(truth(condition, degrees))

  match condition {
    :word(_) => {}
    :negated(inner) => level_follows_truth(inner, readings, degrees)
    :both(left, right) | :either(left, right) => {
      level_follows_truth(left, readings, degrees)
      level_follows_truth(right, readings, degrees)
    }
  }
}

proof fn axis_sees_reading(
  axis: Axis,
  input: Variable,
  needed: Set<Size>,
  at: Int,
  inputs: [Variable],
  readings: [Fraction],
  degrees: [Degree],
) {
  require 0 <= at < inputs.size, identical(input, inputs[at]), axis.is_for(input, needed)
  require are_in_range(readings, inputs), advice.follows_readings(degrees, inputs, readings)
  claim axis.sees(readings[at], situation_of(readings, degrees))

  prove every word, shape in input.shapes {
    situation_of(readings, degrees).level_at(word) == level_in(shape.height(readings[at]))
  } by {
    zones.levels_follow_order(value_of(degrees[word]), shape.height(readings[at]))
  }
}

// A concluded word has the highest level of the links that conclude it.
proof fn links_give_level(book: Rulebook, word: Size, readings: [Fraction], degrees: [Degree]) {
  require advice.follows_rules(degrees, word, book.rules)

  spec situation = situation_of(readings, degrees)
  claim every link in book.chain.links {
    if link.conclusion == word { situation.level(link.condition) <= situation.level_at(word) }
  }

  claim situation.level_at(word) == 0 or any link in book.chain.links {
    link.conclusion == word and situation.level(link.condition) == situation.level_at(word)
  }

  found = value_of(degrees[word])
  prove every rule in book.rules {
    (if ratio.is_at_most(truth(rule.condition, degrees), found) {
      situation.level(rule.condition) <= level_in(found)
    })
      and (if ratio.is_equal(truth(rule.condition, degrees), found) {
        situation.level(rule.condition) == level_in(found)
      })
  } by {
    level_follows_truth(rule.condition, readings, degrees)
  }
}

proof fn search_sees_situation(
  search: Search,
  book: Rulebook,
  output: Variable,
  needed: Set<Size>,
  start: [Bounds],
  readings: [Fraction],
  degrees: [Degree],
) {
  require search.is_for(book, output, needed),
    is_start(start, search.axes, book.vocabulary.words.size)
  require is_well_declared(output, :output, book.vocabulary.words)
  require are_in_range(readings, book.vocabulary.inputs), follows_book(degrees, book, readings)

  spec situation = situation_of(readings, degrees)
  claim search.allows(start, situation)
  claim search.is_uncovered(situation) == not some_rule_applies(book.rules, output, degrees)

  advice.applying_rules_give_support(book.rules, output, degrees)
  prove every level in situation.levels { 0 <= level <= 2 }
  prove every at, axis in search.axes { axis.sees(readings[at], situation) } by {
    axis_sees_reading(
      axis,
      book.vocabulary.inputs[at],
      needed,
      at,
      book.vocabulary.inputs,
      readings,
      degrees,
    )
  }

  prove every link in search.links {
    situation.level(link.condition) <= situation.level_at(link.conclusion)
  } by {
    prove rulebook.can_conclude(link.conclusion, book.vocabulary)
    links_give_level(book, link.conclusion, readings, degrees)
  }

  prove every word in 0..degrees.size {
    if search.reads(word) { search.brackets_word(word, start[word], 0, situation) }
  } by {
    prove needed.has(word)
    if advice.belongs_to(word, book.vocabulary.inputs) {
      prove start[word] == unknown
    } else {
      links_give_level(book, word, readings, degrees)
    }
  }
}
