import random
import ./helpers { paint_rules, refusal_of }
import ./rulebook

const heading = "time,batch,surface,temperature\n"
const ditto_message = "a quote isn't closed on its line, and may be a ditto mark"

fn parse_log(source: Str) -> BatchLog {
  parse(rulebook.parse(paint_rules()).vocabulary.inputs, source)
}

fn refusal(source: Str) -> Text {
  refusal_of(() => { _ = parse_log(source) })
}

test "columns are matched by name in any order, and the rest are ignored" {
  expect parse_log("batch,temperature,note,\u{a0}surface ,batch,note\n B7 ,20,\t, 5\u{a0},,x")
    == BatchLog { label_heading: "batch", rows: [Row { label: " B7 ", cells: ["", "5", "20"] }] }
}

test "quotes, CRLF, a byte-order mark and empty lines are accepted" {
  log = parse_log(
    "\u{feff}\r\n\"a,b\",batch,surface,temperature,\r\n\n\"\"\"\",\"1\",2,3,\"x\r\n\"\n\n"
  )
  expect log
    == BatchLog { label_heading: "a,b", rows: [Row { label: "\"", cells: ["1", "2", "3"] }] }
}

test "each input needs just one column, after the first" {
  expect refusal("time,batch,Surface,temperature\na,1,2,3") == "1: there's no column for `surface`"
  expect refusal("\nbatch,surface,temperature\n1,2,3") == "2: there's no column for `batch`"
  expect refusal("time,batch,surface,temperature, batch\na,1,2,3,1")
    == "1: `batch` has more than one column"
}

test "a row needs as many cells as the heading" {
  expect refusal("{heading}a,1,2,3\n\nb,1,2\nc") == "4: the row has 3 cells, but the heading has 4"
  expect refusal("{heading}a,\"1\n\",2,3\nb,\"1\n\",2,3,")
    == "4: the row has 5 cells, but the heading has 4"
  expect refusal("{heading}a,1,2,3\n{each(" ", "\"\"")}\n")
    == "3: the row has 1 cell, but the heading has 4"
}

test "broken quotes are refused, even in an ignored column" {
  start = "time,batch,surface,temperature,note\na,1,2,3,"
  expect refusal("{start}\"open\nb,1,2,3,\n") == "2: a quote isn't closed"
  expect refusal("{start}6\" pipe") == "2: an unquoted cell contains a quote"
  expect refusal("{start}\"two\nlines\" ") == "3: there's text after a cell's closing quote"
  expect refusal("{start}\rb,1,2,3,") == "2: a CR isn't followed by an LF"
}

const sound_notes: List<Text> = [
  "",
  "stirred",
  `""`,
  `" "`,
  `","`,
  `" , "`,
  `""""`,
  "\"Lid off,\nthen on\"",
  "\" a\r\n\r\n,\"",
  "\"\"\",\n\"",
  "\"a,\"\",\n\"\"\n\"",
]

// Each of these opens a cell as a ditto mark does, whether or not it goes on to close it.
const dittos: List<Text> = [`"`, `"  `, "\"\u{a0}\t", "\"\nlate\"", "\",\"\"a\"\"\r\n\""]

test "each row keeps its own readings, or the log is refused at its first ditto mark" (seed: u64) {
  var rng = random.new(seed), rows = List<Row>(), first_ditto: Int? = none
  line_end = ["\n", "\r\n", "\n\n"][rng.below(3)]
  column = 2 + rng.below(4)
  var names: List<Text> = ["\"time\"", "remark", "batch", "surface", "temperature"]
  names.insert(column, "note")
  var source = "{["", "\u{feff}"][rng.below(2)]}{names.join(",")}{line_end}"
  for at in 0..=rng.below(6) {
    row = Row { label: "t{at}", cells: List.filled_by(3, _ => "{rng.below(100)}") }
    source += "{row.label},{sound_notes[rng.below(sound_notes.size)]},"
    is_ditto = rng.below(4) == 0
    if is_ditto and first_ditto is none { first_ditto = source.count("\n") + 1 }
    notes = if is_ditto { dittos } else { sound_notes }
    var cells = copy row.cells
    cells.insert(column - 2, notes[rng.below(notes.size)])
    source += "{cells.join(",")}{line_end}"
    rows.push(row)
  }

  if first_ditto is some(line) {
    expect refusal(source) == "{line}: {ditto_message}"
  } else {
    expect parse_log(source).rows == rows
  }
}

test "a ditto mark is refused in a heading or a label too" {
  expect refusal("\u{feff}\",batch,surface,temperature\n\",1,2,3") == "1: {ditto_message}"
  expect refusal("{heading}a,1,2,3\n\",1,2,3\n\",1,2,3") == "3: {ditto_message}"
}

test "a cell that holds only a line end is two ditto marks" {
  expect refusal("time,batch,surface,temperature,\r\na,1,2,3,\"\r\n\"") == "2: {ditto_message}"
  expect refusal("\"\n\",batch,surface,temperature\na,1,2,3") == "1: {ditto_message}"
}

test "a ditto mark is reported ahead of whatever it does to the rest of its row" {
  below = each("b,1,2,3", "b,\"1\",2,3", "b,\",2", "b,\",2\",3", "b,\",2\r3")
  expect refusal("{heading}\"a\tb\",\"1\n\",\",3\n{below}") == "3: {ditto_message}"
}

test "a mistake before a ditto mark is reported first" {
  marks = "b,\",2,3\nc,\",2,3\n"
  expect refusal("{heading}a,1,2\n{marks}") == "2: the row has 3 cells, but the heading has 4"
  expect refusal("{heading}a,1,2,3\"\n{marks}") == "2: an unquoted cell contains a quote"
  expect refusal("{heading}a,\"1\" ,2,3\n{marks}") == "2: there's text after a cell's closing quote"
}

test "the first column can't have a control character" {
  char = each("\t", "\n", "\r", "\u{0}", "\u{1b}", "\u{7f}", "\u{85}", "\u{2028}", "\u{202e}")
  expect refusal("{heading}\"a{char}\",1,2,3") == "2: the first column has a control character"
  expect refusal("\"t{char}\",batch,surface,temperature\na,1,2,3")
    == "1: the first column has a control character"
  expect refusal("{heading}a,\"1{char}0\",2,3") == "accepted"
}

test "each row of joined logs is read by its own heading, or they're refused" (seed: u64) {
  inputs: List<Text> = ["batch", "surface", "temperature"]
  var rng = random.new(seed), source = "", rows = List<Row>(), mistakes = List<Text>()
  var columns = inputs + ["note", "operator"]
  rng.shuffle(edit columns)
  first_columns = copy columns
  for part in 0..4 {
    if inputs.first_where(name => columns.find(name) != first_columns.find(name)) is some(moved) {
      line = source.count("\n") + 1
      mistakes.push("{line}: a second heading has `{moved}` in a different column")
    }

    names = columns.map(name => copy [copy name, " {name}\u{a0}", "\"{name} \""][rng.below(3)])
    source += "time{part},{names.join(",")}\n"
    if part > 0 { rows.push(Row { label: "time{part}", cells: inputs }) }
    for _ in 0..=rng.below(2) {
      row = Row { label: "t{rows.size}", cells: inputs.map(_ => "{rng.below(100)}") }
      cells = columns.map(name => inputs.find(name).map(at => row.cells[at]) else "surface")
      source += "{row.label},{cells.join(",")}{"\n".repeat(1 + rng.below(2))}"
      rows.push(row)
    }

    if rng.below(2) == 0 { columns.swap(rng.below(5), rng.below(5)) }
  }

  if mistakes.first() is some(first) {
    expect refusal(source) == first
  } else {
    expect parse_log(source).rows == rows
  }
}

test "a row is a second heading only if it has no good reading, and names every input" {
  wide = "time,batch,surface,temperature,,,\nt"
  expect refusal("{wide},,,{each("", "71", "hot")},batch,surface,temperature")
    == "2: a second heading has `batch` in a different column"
  expect refusal("{wide},,,70,batch,surface,temperature") == "accepted"
  expect refusal("{wide},batch,surface,temperature,surface,batch,") == "accepted"
  expect refusal("{heading}batch,temperature,surface,") == "accepted"
  expect refusal("{heading}time,Batch,temperature,surface") == "accepted"
}

test "a log needs a row" {
  expect refusal(each("", "\u{feff}", "\n\r\n", heading, "{heading}\n")) == "1: the log has no rows"
  expect refusal("\n\n{heading}") == "3: the log has no rows"
}
