// Splits a rule file into its declarations and its rules.
import ./tokens { Tokens, split_lines }
import ./vocabulary { Role }

// A line that begins with `input`, `state`, `output` or `rule`, and those below it until the next.
// That first token has been read. A declaration has a word on each later line, but a rule's lines
// run together.
pub type Section = declaration(role: Role, heading: Tokens, lines: List<Tokens>) | rule(Tokens)

pub fn split_sections(source: Str) -> List<Section> {
  var sections = List<Section>(), lines = split_lines(source)
  for edit line in lines {
    if Role.all.first_where(each => line.peek() == each.name) is some(role) {
      line.keyword(role.name)
      sections.push(:declaration(role, line, []))
    } else if line.eat("rule") {
      sections.push(:rule(line))
    } else {
      edit last = sections.last() else fail line.unexpected("`input`, `state`, `output` or `rule`")
      last.add_line(line)
    }
  }

  sections
}

fn Section.add_line(edit self, line: Tokens) {
  match edit self {
    :declaration(_, _, lines) => lines.push(line)
    :rule(tokens) => tokens.append(line)
  }
}
