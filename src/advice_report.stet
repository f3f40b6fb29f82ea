// Lays out the advice for one set of readings, for a person to read.
import ./advice { Advice, Setting, is_sound }
import ./decimals
import ./degree { Degree }
import ./fraction { Fraction }
import ./layout { section }
import ./rounding { is_printed_setting, rounded_setting }
import ./rulebook { Rulebook }
import ./vocabulary { Variable }

const bar_width = 10

pub fn text(book: Rulebook, advice: Advice) -> Text {
  proved require has_sound_settings(book, advice)

  [
    section("Settings", setting_rows(book, advice)),
    section("Rule strengths", strength_rows(book, advice)),
    section("Readings", reading_rows(book, advice)),
  ]
    .filter(text => not text.is_empty())
    .join("\n")
}

pub spec fn has_sound_settings(book: Rulebook, advice: Advice) -> Bool {
  advice.settings.size == book.vocabulary.outputs.size
    and every at, output in book.vocabulary.outputs {
      is_sound(advice.settings[at], output, advice.degrees)
    }
}

fn setting_rows(book: Rulebook, advice: Advice) -> List<List<Text>> {
  proved require has_sound_settings(book, advice)
  claim result.size == book.vocabulary.outputs.size
  claim every at, output in book.vocabulary.outputs {
    result[at] is [name, text]
      and name == output.name
      and tells_setting(text, advice.settings[at], output)
  }

  var rows = List<List<Text>>()
  for at, output in book.vocabulary.outputs {
    invariant rows.size == at and every done, earlier in book.vocabulary.outputs[..at] {
      rows[done] is [name, text]
        and name == earlier.name
        and tells_setting(text, advice.settings[done], earlier)
    }

    rows.push([output.name, setting_text(advice.settings[at], output)])
  }

  rows
}

fn setting_text(setting: Setting?, output: Variable) -> Text {
  proved require output.is_decimal(), if setting is some(found) { output.allows(found.value) }
  claim tells_setting(result, setting, output)

  found = setting else return "no setting, because no rule applies"
  number = rounded_setting(found.value, output)
  relation = if output.dial is none { "exactly" } else { "nearest step to" }
  text = "{with_unit(number, output)} ({relation} {found.balance_point})"
  proof decimals.is_first_word(number, text)
  text
}

// The text begins with the setting as it's printed, or says that there's none.
spec fn tells_setting(text: [u8], setting: Setting?, output: Variable) -> Bool {
  value = setting?.value else return text == "no setting, because no rule applies"
  is_printed_setting(text.cut(' ').0, value, output)
}

fn with_unit(number: Str, variable: Variable) -> Text {
  if variable.unit is some(unit) { "{number} {unit}" } else { number }
}

// The strongest rule is first, and ties go by name, so the order of the file doesn't show.
fn strength_rows(book: Rulebook, advice: Advice) -> List<List<Text>> {
  var ranked = book.rules.map(rule => (rule, rule.condition.strength(advice.degrees)))
  ranked.sort_with(((a, of_a), (b, of_b)) => if of_a == of_b {
    a.name < b.name
  } else {
    of_b.is_below(of_a)
  })

  ranked.map(((rule, strength)) => {
    conclusions = rule.conclusions.map(word => "{book.vocabulary.words[word]}").join(" and ")
    row: List<Text> = [rule.name, bar(strength), "{strength}", conclusions]
    row
  })
}

// This rounds up, so that the bar is empty only if the rule doesn't apply at all.
fn bar(strength: Degree) -> Text {
  scaled = strength.fraction.times(Fraction.whole(bar_width))
  var cells = ""
  for cell in 0..bar_width {
    cells.add(if Fraction.whole(cell).is_below(scaled) { "█" } else { "░" })
  }

  cells
}

fn reading_rows(book: Rulebook, advice: Advice) -> List<List<Text>> {
  var rows = List<List<Text>>()
  for at, input in book.vocabulary.inputs {
    holding = input.shapes.keys().filter(word => not advice.degrees[word].is_zero())
    words = holding.map(word => "{advice.degrees[word]} {book.vocabulary.words[word].name}")
    rows.push([
      input.name,
      with_unit(decimals.exact(advice.readings[at]), input),
      if words.is_empty() { "none of its words" } else { words.join(", ") },
    ])
  }

  rows
}
