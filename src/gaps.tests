// Files with many inputs and few gaps, which have to be searched quickly.
import tasks
import ./report
import ./rulebook

const stirring = "output stirring from 0 to 9\n slower: falls from 0 to 9"

fn sensor(name: Str) -> Text {
  """
    input {name} from 0 to 100
      low: falls from 20 to 40
      normal: rises from 20 to 40, falls from 60 to 80
      high: rises from 60 to 80
    """
}

fn rule(name: Str, condition: Str) -> Text { "rule {name}: if {condition} then stirring is slower" }

// The "stands for" column that `gaps` prints for the last output. A slow search fails.
fn quick_limits(sections: [Text]) -> List<Text> {
  text = tasks.isolated(limits: tasks.Limits { cpu: :total(5s) }, () => {
    book = rulebook.parse(sections.join("\n"))
    output = book.vocabulary.outputs[book.vocabulary.outputs.size - 1]
    report.gaps_report(book.vocabulary.inputs, output, find(book, output))
  })

  rows = text.lines().filter(line => line.contains("="))
  rows.map(row => copy (row.trim().cut_text("  ").1 else panic("a row has two columns")).trim())
}

test "a rule that needs many sensors to be normal has two gaps for each" {
  names = List.filled_by(30, at => "x{at}")
  steady = rule("steady", names.map(name => "{name} is normal").join(" and "))
  limits = quick_limits(names.map(name => sensor(name)) + [stirring, steady])
  expect limits.size == 60
  expect limits[..2] == ["x0 <= 20", "20 < x0 < 80, x1 <= 20"]
}

test "an input that covers every condition can be declared last" {
  alarms = List.filled_by(
    30,
    at => "{sensor("x{at}")}\n{rule("r{at}", "x{at} is high and batch is high")}",
  )
  usual = ["low", "normal", "high"].map(word => rule(word, "batch is {word}"))
  expect quick_limits(alarms + usual + [stirring, sensor("batch")]) == []
}
