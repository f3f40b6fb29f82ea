// The `shades` command. Only this module reads files or prints.
import cli
import io
import system
import ./advice { BadReading }
import ./report
import ./rulebook
import ./tokens { Mistake }

// Blends loosely worded mixing rules into stirrer settings.
type Command =
  // recommend settings for readings such as batch=1200
  | advise(rules: cli.File, readings: List<Text>)

Command is cli.Cli

// What to print, and whether the rules covered all that was asked about.
data Answer { text: Text, is_covered: Bool }

fn answer_for(command: Command) -> Answer {
  book = rulebook.parse(io.read_text(rules_file(command).path()))
  match command {
    :advise(_, arguments) => {
      given = advice.advise(book, advice.parse_readings(book.vocabulary.inputs, arguments))
      Answer {
        text: report.advice_report(book, given),
        is_covered: given.settings.all(setting => setting is not none),
      }
    }
  }
}

fn rules_file(command: Command) -> read cli.File {
  match command {
    :advise(rules, _) => rules
  }
}

fn refuse(message: Str) -> u8 { io.report(2, "shades: {system.unquoted_line(message)}") }

fn main() -> u8 {
  command = cli.read<Command>("shades") catch e { return cli.report(e) }
  answer = answer_for(command) catch failure {
    return match failure {
      io.Error(e) => refuse(e.unquoted())
      Mistake(mistake) => {
        line = if mistake.line is some(number) { ":{number}" } else { "" }
        refuse("{rules_file(command).text()}{line}: {mistake.message}")
      }
      BadReading(bad) => refuse(bad.message)
    }
  }

  io.write_stdout(answer.text) catch e { return io.report(3, "shades: output was lost: {e}") }
  if answer.is_covered { 0 } else { 1 }
}
