// The layout that the reports share.
import unicode

// A title with an indented table below it, or nothing if there are no rows.
pub fn section(title: Str, rows: [List<Text>]) -> Text {
  if rows.is_empty() { return "" }
  "{title}\n{unicode.format_table(rows, []).lines().map(line => "  {line}\n").join("")}"
}
