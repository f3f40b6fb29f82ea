# Notes

## Open questions about the spec
None.

## Rules that must always hold
1. Every degree of truth is an exact fraction from zero to one.
2. The order of my rules never changes the result.
3. A recommended setting lies within its declared range, both exactly and as it's printed.
4. When no rule applies, I'm told so and get no setting. When one applies, however weakly, I get a setting, unless the output depends on a bad reading in a log.
5. The setting is the balance point of the combined conclusions, with their overlap counted once. If the output has a step, it's the step in the range that's nearest to that exact point, and of two equally near, the one nearer to zero.
6. A condition that's listed as uncovered really has no rule, and no uncovered condition is left out.
7. A mistake in my rules or readings is never turned into advice. It's refused, except that a bad reading in a log costs only what depends on it.
8. No advice and no list of gaps comes from a file that tests a state's or an output's word that no rule concludes, whatever the order of its rules.
9. A log's row with no bad reading gets just the settings that `advise` gives, whatever the other rows hold and whatever the order of the rules or the input columns.
10. No setting rests on a bad reading: `advise` gives that same setting with any valid readings in place of the bad ones.
11. A log's summary agrees with its rows, and each output's three counts add up to the number of rows.
12. If an output has a step, each of its settings is a whole multiple of that step, and is printed exactly.
13. An output with no step gets the same answers whatever steps the other outputs have. Steps change no degree, no rule's strength and no gap.
14. No advice and no list of gaps comes from a file that concludes a state that no rule tests, whatever the order of its rules.

## Other rules
- Numbers are plain decimals of any length, such as `-12.5`. `1e3`, `1,000` and `.5` are refused.
- A slope has some width, and lies within its variable's range. A word finishes rising before it starts to fall.
- Any kind of space, such as a no-break one, counts as a plain space, including beside a `#`.
- Names are case-sensitive. A variable's name, a rule's name and a unit have no spaces. A word may have spaces, but stays on one line. None of them can hold `:`, `,`, `(`, `)` or `#`, or use `if`, `then`, `is`, `and`, `or` or `not` as a part.
- A name may hold a character that a shell acts on, as `a>b` does. A sample prints it without quotes.
- A line that begins with `input`, `state`, `output` or `rule` always starts a new declaration or rule. These can come in any order, and indentation doesn't matter.
- "Very", "barely" and "a little" have no built-in meaning. They're part of the word that an engineer defines.
- A file needs an output, each variable needs a word, and no two variables, rules or words of one variable share a name. A rule can't conclude an input.
- A rule file is UTF-8, with no control characters but tabs and line ends. Only one mistake is reported. The first line with a control character, an invisible character or a misplaced `#` comes ahead of any other mistake. Then a mistake in a declaration comes before one in a rule, wherever they are.
- An invisible character of those that README.md lists is refused with its line and its code, such as `U+200B`. So is a second byte-order mark at the start of the file.
- A word that's tested but never concluded is reported only if the file has no other mistake, apart from a state that no rule tests. The message names the file's first such test, and gives the line where its rule begins.
- Parentheses and `not` nest up to 999 deep, which keeps the stack from overflowing.
- A chained rule gets the degree that the earlier rules reached, and not a balance point. A word whose rules don't apply has degree 0, so `is not` is then fully true.
- Rules that agree don't add up: a conclusion is as true as its strongest rule. Each rule is still shown with its own strength.
- An output's range bounds only that output, whether it stands for a speed or a change of speed. The program doesn't know the stirrer's present speed.
- A step comes last on the first line of an output's declaration. The ends of the range needn't be steps, and one step in the range is enough. With none, every command refuses the file at the output's line. `steps` and `of` can still be used as names.
- A setting with a step always has the places that the step needs, so steps of 2.5 give `5.0` and `0.0`. `advise` says `nearest step to` even if the balance point is on a step, or a step outside the range is nearer.
- A setting with no step is printed with two more decimal places than the finest number in its output's declaration needs. That counts the ends of the range and of every word's slopes, whether or not the word applies. Trailing zeros don't count, and a tie rounds to the even digit.
- Rules are listed strongest first, and then by name. A bar rounds up, so it's empty only for a strength of 0.
- Coverage is judged for each output alone. A rule that only concludes a state covers nothing.
- `gaps` lists every gap, with no limit on rows or time, and prints nothing until it has them all.
- Only a log's first mistake is reported. Its line counts empty lines and the line breaks inside quoted cells. It's where the row begins, or for broken quotes, where they break. A log with no rows is refused at its heading, or at line 1 if it has none.
- A log's line that holds only spaces isn't empty, so it's a row. A space before or after a cell's quotes breaks them, and a CR outside quotes has to have an LF after it.
- In a log, a tab counts as a space, including after a ditto mark. A real note that begins with a line break is refused as a ditto mark, and so is a note of several lines that begins with a comma.
- A log's first column is never an input, even if it has an input's name. Ignored columns may share a name. An input that no rule tests still needs a column.
- A label keeps its spaces, and may be empty or repeated. It's copied even if a spreadsheet would run it as a formula.
- The first column, with its heading, can't hold a tab, a line break or anything else that a rule file counts as a control character. That includes the marks that change the direction of text.
- A jump is judged by the settings, and not by how they're printed. So for an output with no step, its two ends may be printed as the same number.
- `replay` prints nothing until it has been through the whole log.
