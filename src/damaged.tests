// Damages the example files, by changing one byte or cutting them short.
import tasks
import server/scenarios
import ./advice
import ./advice_report
import ./commands/tool { replayed, with_tool }
import ./gaps
import ./helpers { paint_log, paint_rules }
import ./rulebook
import ./zones { Stretch }

fn damaged(take text: Text, position: u16, new_byte: u8?) -> Text {
  var bytes = text.into_bytes()
  at = Int(position) % bytes.size
  if new_byte is some(byte) { bytes[at] = byte } else { bytes.truncate(at) }
  bytes.utf8_lossy()
}

test "a damaged rule file is refused or used, and never panics or hangs" (
  position: u16,
  new_byte: u8?,
) {
  source = damaged(paint_rules(), position, new_byte)
  _ = tasks.isolated(limits: tasks.Limits { cpu: :total(5s), memory: 1 << 28 }, () => {
    book = rulebook.parse(source) catch _ { return 0 }
    middles = book.vocabulary.inputs.map(input => Stretch.whole(input.range).sample())
    _ = advice_report.text(book, advice.advise(book, middles))
    book.vocabulary.outputs.sum(output => gaps.find(book, output).size)
  })
}

test "a damaged log is refused at a line or replayed, and never panics" (
  position: u16,
  new_byte: u8?,
) with scenarios {
  log = damaged(paint_log(), position, new_byte)
  with_tool(() => {
    result = replayed(paint_rules(), log, each("", "--summary"))
    if result.exit_code == 2 {
      expect result.stdout == "" and result.stderr.starts_with("shades: log.csv:")
    } else {
      expect result.exit_code is 0 | 1 and result.stderr == "" and not result.stdout.is_empty()
    }
  })
}
