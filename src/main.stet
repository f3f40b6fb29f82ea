// The `shades` command. Only this module reads files or prints.
import cli
import io
import system
import ./advice { BadReading }
import ./advice_report
import ./batch_log { BatchLog }
import ./gaps
import ./gaps_report
import ./mistake { Mistake }
import ./replay
import ./replay_report
import ./rulebook { Rulebook }
import ./summary { Summary }

// Blends loosely worded mixing rules into stirrer settings.
type Command =
  // recommend settings for readings such as batch=1200
  | advise(rules: cli.File, readings: List<Text>)
  | gaps(rules: cli.File)  // list sampled conditions that no rule covers
  | replay(rules: cli.File, log: cli.File, ReplayOptions)  // try the rules on each row of a CSV log

data ReplayOptions {
  summary: Bool,  // print totals for each output and rule, in place of the rows
}

Command is cli.Cli
ReplayOptions is cli.Cli

// What to print, and whether every output has a setting in all that was asked about: the readings,
// every condition, or each row of the log.
data Answer { text: Text, sets_every_output: Bool }

// A Mistake's message, with the file's name and any line in front of it.
data RefusedFile { message: Text }

fn answer_for(command: Command) -> Answer {
  match command {
    :advise(rules, readings) => advise(read_rules(rules), readings)
    :gaps(rules) => list_gaps(read_rules(rules))
    :replay(rules, log_file, options) => {
      book = read_rules(rules)
      log = read_file(log_file, source => batch_log.parse(book.vocabulary.inputs, source))
      if options.summary { summarize(book, log) } else { list_rows(book, log) }
    }
  }
}

fn read_rules(file: cli.File) -> Rulebook { read_file(file, rulebook.parse) }

fn read_file<T: Owned>(file: cli.File, parse: fn(Str) -> T fails Mistake) -> T {
  source = io.read_text(file.path())
  parse(source) catch mistake {
    line = if mistake.line is some(number) { ":{number}" } else { "" }
    fail RefusedFile { message: "{file.text()}{line}: {mistake.message}" }
  }
}

fn advise(book: Rulebook, readings: [Text]) -> Answer {
  given = advice.advise(book, advice.parse_readings(book.vocabulary.inputs, readings))
  Answer {
    text: advice_report.text(book, given),
    sets_every_output: given.settings.all(setting => setting is not none),
  }
}

fn list_gaps(book: Rulebook) -> Answer {
  var reports = List<Text>(), sets_every_output = true
  for output in book.vocabulary.outputs {
    found = gaps.find(book, output)
    if not found.is_empty() { sets_every_output = false }
    reports.push(gaps_report.text(book.vocabulary.inputs, output, found))
  }

  Answer { text: reports.join("\n"), sets_every_output }
}

fn list_rows(book: Rulebook, log: BatchLog) -> Answer {
  var text = replay_report.heading_line(book, log.label_heading), sets_every_output = true
  replay.each_outcome(book, log.rows, (row, outcome) => {
    if not outcome.sets_every_output() { sets_every_output = false }
    text += replay_report.row_line(book, row.label, outcome)
  })

  Answer { text, sets_every_output }
}

fn summarize(book: Rulebook, log: BatchLog) -> Answer {
  var summary = Summary(book)
  replay.each_outcome(book, log.rows, (_, outcome) => {
    invariant summary.fits(book)

    summary.add(outcome)
  })

  Answer {
    text: replay_report.summary_report(book, log.rows, summary),
    sets_every_output: summary.sets_every_output(),
  }
}

fn refuse(message: Str) -> u8 { io.report(2, "shades: {system.unquoted_line(message)}") }

fn main() -> u8 {
  command = cli.read<Command>("shades") catch e { return cli.report(e) }
  answer = answer_for(command) catch failure {
    return match failure {
      io.Error(e) => refuse(e.unquoted())
      BadReading(bad) => refuse(bad.message)
      RefusedFile(refused) => refuse(refused.message)
    }
  }

  io.write_stdout(answer.text) catch e { return io.report(3, "shades: output was lost: {e}") }
  if answer.sets_every_output { 0 } else { 1 }
}
