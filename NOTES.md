# Notes

## Rules that must always hold
1. Every degree of truth is an exact fraction from zero to one.
2. The order of my rules never changes the result.
3. A recommended setting lies within its declared range, both exactly and as it's printed.
4. When no rule applies, I'm told so and get no setting. When one applies, however weakly, I get a setting, unless the output depends on a bad reading in a log.
5. The setting is the balance point of the combined conclusions, with their overlap counted once. If the output has a step, it's the whole multiple of that step in the range that's nearest to that exact point, and of two equally near, the one nearer to zero. That multiple is printed exactly, and the step affects no degree, strength or gap, and no other output.
6. A condition that's listed as uncovered really has no rule, and no uncovered condition is left out.
7. A mistake in my rules or readings is never turned into advice. It's refused, except that a bad reading in a log costs only what depends on it.
8. No advice and no list of gaps comes from a file that lacks either half of a chain, whatever the order of its rules. That's a file that tests a state's or an output's word that no rule concludes, or concludes a state that no rule tests.
9. Each setting in a log's row is the one that `advise` gives for that row, with any valid readings in place of its bad ones. A row with no bad reading gets all of `advise`'s settings. Neither depends on the other rows, or on the order of the rules or the input columns.
10. A log's summary agrees with its rows, and each output's three counts add up to the number of rows.

## Other rules
These are the rules that neither SPEC.md nor README.md gives.

### Rule files
- A rule file is UTF-8, with no control characters but tabs and line ends. Any kind of space, such as a no-break one, counts as a plain space, including beside a `#`.
- Numbers are plain decimals of any length, such as `-12.5`. `1e3`, `1,000` and `.5` are refused. In a range or a slope, the number after `from` is below the one after `to`.
- Names are case-sensitive. A variable's name, a rule's name and a unit have no spaces. A word may have spaces, but stays on one line. None of them can hold `:`, `,`, `(`, `)` or `#`, or use `if`, `then`, `is`, `and`, `or` or `not` as a part.
- "Very", "barely" and "a little" have no built-in meaning. They're part of the word that an engineer defines.
- A line that begins with `input`, `state`, `output` or `rule` always starts a new declaration or rule. These can come in any order, and indentation doesn't matter.
- A file needs an output, each variable needs a word, and no two variables, rules or words of one variable share a name.
- One step in an output's range is enough. With none, the file is refused at the first line of that output's declaration.
- Parentheses and `not` nest up to 999 deep, which keeps the stack from overflowing.
- Only one mistake is reported. It's the file's first of the earliest kind in this list:
  1. A control character, an invisible character or a misplaced `#`. An invisible character is named by its code, such as `U+200B`.
  2. A mistake in a declaration, or text that comes before any declaration or rule.
  3. A mistake in a rule.
  4. A file with no output.
  5. Rules that go in a circle. If there are several circles, any one may be named.
  6. A test of a word that no rule concludes, at the line where its rule begins.
  7. A conclusion of a state that no rule tests, at the line where its rule begins.

### Answers
- A chained rule gets the degree that the earlier rules reached, and not a balance point. A word whose rules don't apply has degree 0, so `is not` is then fully true.
- An output's range bounds only that output, whether it stands for a speed or a change of speed. The program doesn't know the stirrer's present speed.
- `advise` says `nearest step to` even if the balance point is on a step, or a step outside the range is nearer.
- Each rule is listed with its own strength, strongest first, and then by name. A bar rounds up, so it's empty only for a strength of 0.
- Coverage is judged for each output alone. A rule that only concludes a state covers nothing.
- A jump is judged by the settings, and not by how they're printed. So for an output with no step, its two ends may be printed as the same number.
- `replay` prints nothing until it has been through the whole log.

### Logs
- Only a log's first mistake is reported. Its line counts empty lines and the line breaks inside quoted cells. It's where the row begins, or for broken quotes, where they break. A log with no rows is refused at its heading, or at line 1 if it has none.
- A line that holds only spaces isn't empty, so it's a row. A space before or after a cell's quotes breaks them, and a CR outside quotes has to have an LF after it.
- A tab counts as a space, including after a ditto mark. A real note that begins with a line break is refused as a ditto mark, and so is a note of several lines that begins with a comma.
- The first column is never an input, even if it has an input's name. Ignored columns may share a name. An input that no rule tests still needs a column.
- A label keeps its spaces, and may be empty or repeated. It's copied even if a spreadsheet would run it as a formula.
- The control characters that the first column and its heading can't hold are tabs, line breaks and all that a rule file refuses as one. That includes the marks that change the direction of text.
