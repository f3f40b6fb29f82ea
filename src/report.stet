// Lays out the results for a person to read.
part proofs/report

import big
import unicode
import ./advice { Advice, Setting, is_sound }
import ./decimals
import ./degree { Degree }
import ./dial { is_multiple, multiple_is_exact }
import ./fraction { Fraction, at_most }
import ./gaps { Gap, sample_of }
import ./ratio { Ratio, is_at_most, is_equal }
import ./rulebook { Rulebook }
import ./vocabulary { Variable }
import ./zones { End, Stretch }

const bar_width = 10

pub fn advice_report(book: Rulebook, advice: Advice) -> Text {
  proved require has_sound_settings(book, advice)

  [
    section("Settings", setting_rows(book, advice)),
    section("Rule strengths", strength_rows(book, advice)),
    section("Readings", reading_rows(book, advice)),
  ]
    .filter(text => not text.is_empty())
    .join("\n")
}

pub spec fn has_sound_settings(book: Rulebook, advice: Advice) -> Bool {
  advice.settings.size == book.vocabulary.outputs.size
    and every at, output in book.vocabulary.outputs {
      is_sound(advice.settings[at], output, advice.degrees)
    }
}

pub fn section(title: Str, rows: [List<Text>]) -> Text {
  if rows.is_empty() { return "" }
  "{title}\n{unicode.format_table(rows, []).lines().map(line => "  {line}\n").join("")}"
}

fn setting_rows(book: Rulebook, advice: Advice) -> List<List<Text>> {
  proved require has_sound_settings(book, advice)
  claim result.size == book.vocabulary.outputs.size
  claim every at, output in book.vocabulary.outputs {
    result[at] is [name, text]
      and name == output.name
      and tells_setting(text, advice.settings[at], output)
  }

  var rows = List<List<Text>>()
  for at, output in book.vocabulary.outputs {
    invariant rows.size == at and every done, earlier in book.vocabulary.outputs[..at] {
      rows[done] is [name, text]
        and name == earlier.name
        and tells_setting(text, advice.settings[done], earlier)
    }

    rows.push([output.name, setting_text(advice.settings[at], output)])
  }

  rows
}

fn setting_text(setting: Setting?, output: Variable) -> Text {
  proved require output.is_decimal(), if setting is some(found) { output.allows(found.value) }
  claim tells_setting(result, setting, output)

  found = setting else return "no setting, because no rule applies"
  number = rounded_setting(found.value, output)
  relation = if output.dial is none { "exactly" } else { "nearest step to" }
  text = "{with_unit(number, output)} ({relation} {found.balance_point})"
  proof decimals.is_first_word(number, text)
  text
}

// The text begins with the setting as it's printed, or says that there's none.
spec fn tells_setting(text: [u8], setting: Setting?, output: Variable) -> Bool {
  value = setting?.value else return text == "no setting, because no rule applies"
  is_printed_setting(text.cut(' ').0, value, output)
}

// The number is in the range, and no more than 1/200 from the exact setting. If there's a step,
// it's the setting itself and a whole multiple. If not, it's fine enough for each declared number.
spec fn is_printed_setting(number: [u8], setting: Fraction, output: Variable) -> Bool {
  printed = decimals.meaning(number) else return false
  error = printed.minus(setting.value())
  is_at_most(output.range.low.value(), printed)
    and is_at_most(printed, output.range.high.value())
    and -error.bottom <= 200 * error.top <= error.bottom
    and if output.dial is some(dial) {
      is_equal(printed, setting.value()) and is_multiple(setting, dial.step)
    } else {
      every mark: Fraction {
        if output.declares(mark) { is_fine_enough(printed, setting, mark) }
      }
    }
}

// The setting is rounded to at least two more places than the mark needs, and isn't moved past it.
// So a dose of at least 0.001 isn't printed as zero, if that's where its word begins.
spec fn is_fine_enough(printed: Ratio, setting: Fraction, mark: Fraction) -> Bool {
  printed.bottom % (100 * mark.bottom()) == 0
    and big.is_rounded_quotient(
      printed.top,
      setting.top() * printed.bottom,
      setting.bottom(),
      :half_even,
    )
    and (if at_most(mark, setting) { is_at_most(mark.value(), printed) })
    and (if at_most(setting, mark) { is_at_most(printed, mark.value()) })
}

// A multiple of a step needs no more places than the step does. Any other setting gets more than
// any declared number has, so that rounding can't take it past one.
pub fn rounded_setting(setting: Fraction, output: Variable) -> Text {
  proved require output.is_decimal(), output.allows(setting)
  claim is_printed_setting(result, setting, output)

  if output.dial is some(dial) {
    places = decimals.place_count(dial.step)
    number = decimals.rounded(setting, places)
    proof if decimals.meaning(number) is some(printed) {
      multiple_is_exact(printed, setting, dial.step, places)
    }

    return number
  }

  finest = output.place_count()
  number = decimals.rounded(setting, finest + 2)
  proof if decimals.meaning(number) is some(printed) {
    prove every mark: Fraction {
      if output.declares(mark) { is_fine_enough(printed, setting, mark) }
    } by {
      // Every declared number can be written with `finest` places.
      if output.declares(mark) { two_more_places_are_enough(printed, setting, mark, finest) }
    }

    two_more_places_are_enough(printed, setting, output.range.low, finest)
    two_more_places_are_enough(printed, setting, output.range.high, finest)
    big.exponents_add(10, 2, finest)
  }

  number
}

fn with_unit(number: Str, variable: Variable) -> Text {
  if variable.unit is some(unit) { "{number} {unit}" } else { number }
}

// The strongest rule is first, and ties go by name, so the order of the file doesn't show.
fn strength_rows(book: Rulebook, advice: Advice) -> List<List<Text>> {
  var ranked = book.rules.map(rule => (rule, rule.condition.strength(advice.degrees)))
  ranked.sort_with(((a, of_a), (b, of_b)) => if of_a == of_b {
    a.name < b.name
  } else {
    of_b.is_below(of_a)
  })

  ranked.map(((rule, strength)) => {
    conclusions = rule.conclusions.map(word => "{book.vocabulary.words[word]}").join(" and ")
    row: List<Text> = [rule.name, bar(strength), "{strength}", conclusions]
    row
  })
}

// This rounds up, so that the bar is empty only if the rule doesn't apply at all.
fn bar(strength: Degree) -> Text {
  scaled = strength.fraction.times(Fraction.whole(bar_width))
  var cells = ""
  for cell in 0..bar_width {
    cells.add(if Fraction.whole(cell).is_below(scaled) { "█" } else { "░" })
  }

  cells
}

fn reading_rows(book: Rulebook, advice: Advice) -> List<List<Text>> {
  var rows = List<List<Text>>()
  for at, input in book.vocabulary.inputs {
    holding = input.shapes.keys().filter(word => not advice.degrees[word].is_zero())
    words = holding.map(word => "{advice.degrees[word]} {book.vocabulary.words[word].name}")
    rows.push([
      input.name,
      with_unit(decimals.exact(advice.readings[at]), input),
      if words.is_empty() { "none of its words" } else { words.join(", ") },
    ])
  }

  rows
}

pub fn gaps_report(inputs: [Variable], output: Variable, gaps: [Gap]) -> Text {
  if gaps.is_empty() {
    return "Some rule applies to {output.name} in every condition.\n"
  }

  header: List<Text> = ["sample", "stands for"]
  section(
    "No rule applies to {output.name} in these conditions:",
    [header] + gaps.map(gap => gap_row(inputs, gap)),
  )
}

// The sample is written as the arguments that `advise` takes.
fn gap_row(inputs: [Variable], gap: Gap) -> List<Text> {
  readings = sample_of(gap)
  var sample = List<Text>(), limits = List<Text>()
  for at, input in inputs {
    sample.push("{input.name}={decimals.exact(readings[at])}")
    if limit_text(input, gap[at]) is some(limit) { limits.push(limit) }
  }

  [sample.join(" "), if limits.is_empty() { "all readings" } else { limits.join(", ") }]
}

// Leaves out a limit that's just an end of the input's range. Returns none if both are.
fn limit_text(input: Variable, stretch: Stretch) -> Text? {
  whole = Stretch.whole(input.range)
  low = decimals.exact(stretch.low.point)
  high = decimals.exact(stretch.high.point)
  if stretch == whole { return none }
  if low == high { return "{input.name} = {low}" }
  if stretch.high == whole.high { return "{input.name} >{or_equal(stretch.low)} {low}" }

  below = "{input.name} <{or_equal(stretch.high)} {high}"
  if stretch.low == whole.low { below } else { "{low} <{or_equal(stretch.low)} {below}" }
}

fn or_equal(end: End) -> Str {
  if end.is_included { "=" } else { "" }
}
