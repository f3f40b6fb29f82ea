# Mixing Rules in Shades

Experienced operators give advice such as "if the batch is thick and barely foaming, stir a little faster". `shades` is a command that turns such advice into stirrer settings. You write the advice in a rule file, and say what each loose word means as a sloping range, so that a batch can be partly thick and partly normal. `shades` then blends all the rules that apply to your readings into one setting, and shows how strongly each rule applied. When no rule applies, it says so and gives no setting.

It can also list the conditions that no rule covers, and try the rules on the log of a past batch.

## Get a setting

The file examples/paint.rules has six rules for a paint tank. Here is one of them, with the words that it uses:

    input batch in cP from 0 to 2000
      thick: rises from 1000 to 1400

    input surface in mm from 0 to 60
      barely foaming: falls from 5 to 20

    output stirring in rpm from -60 to 60
      a little faster: rises from 0 to 20, falls from 20 to 40

    rule loosen: if batch is thick and surface is barely foaming then stirring is a little faster

A batch isn't thick at all up to 1000 cP, and is fully thick from 1400. At 1240 it's 3/5 thick.

Run `stet build` in this folder, which writes the program to tmp/main. Then give `advise` the rule file and a reading for each input:

    $ tmp/main advise examples/paint.rules batch=1240 surface=11 temperature=41
    Settings
      stirring  2.44 rpm (exactly 100/41)

    Rule strengths
      loosen  ██████░░░░  3/5   stirring is a little faster
      calm    ████░░░░░░  2/5   stirring is a little slower
      hold    ████░░░░░░  2/5   stirring is unchanged
      cool    ███░░░░░░░  3/10  stirring is a little slower
      skin    ███░░░░░░░  3/10  skinning is likely
      rescue  ░░░░░░░░░░  0     stirring is much slower

    Readings
      batch        1240 cP  2/5 normal, 3/5 thick
      surface      11 mm    3/5 barely foaming, 2/5 frothy
      temperature  41 °C    3/10 warm

The rules pull in different directions here, and they balance at 2.44 rpm. Below the setting is each rule's strength, from 0 to 1, and then how true each word is at your readings.

Every reading has to be within its input's range. An output that no rule applies to gets `no setting, because no rule applies`.

## Write your own rules

A rule file declares inputs, outputs and any states, each with its words, and gives rules that use them. This is a whole file:

    input batch in cP from 0 to 2000      # An input is a reading. Its unit is optional.
      thin: falls from 400 to 800         # This is fully true up to 400, and false from 800.
      normal: rises from 400 to 800, falls from 1000 to 1400
      thick: rises from 1000 to 1400

    state flow                            # A state links one rule to another.
      sluggish

    output stirring in rpm from -60 to 60
      unchanged: rises from -15 to 0, falls from 0 to 15
      a little faster: rises from 0 to 20, falls from 20 to 40

    rule drag: if batch is thick then flow is sluggish
    rule loosen: if flow is sluggish then stirring is a little faster
    rule hold:
      if (batch is thin or batch is normal) and flow is not sluggish
      then stirring is unchanged

- A rule's strength is the truth of its condition: `and` takes the weaker side, `or` takes the stronger, and `not` takes it from one. A `not` covers only the test or the parentheses right after it. Mixing `and` with `or` needs parentheses.
- A rule can conclude several things, joined by `and`. A state's or an output's word is as true as the strongest rule that concludes it, so rules that agree don't add up. Other rules can test that word, though not in a circle.
- Each word of an output is cut off at its degree of truth. The setting is the balance point of the area that those shapes cover together.

If the stirrer's dial clicks from step to step, end the output's first line with the step. The setting is then the step that's nearest to the balance point. With this line in examples/paint.rules, the setting above becomes `2.5 rpm (nearest step to 100/41)`:

    output stirring in rpm from -60 to 60 in steps of 2.5

A file with a mistake in it is refused, with a message that says what's wrong.

## Find what no rule covers

`gaps` lists the conditions in which an output would get no setting:

    $ tmp/main gaps examples/paint.rules
    No rule applies to stirring in these conditions:
      sample                                    stands for
      batch=1700 surface=22.5 temperature=22.5  batch >= 1400, 20 <= surface <= 25, temperature <= 35

Each row is one gap, with a sample that you can pass to `advise`. Every gap is listed, even one that's a single point.

## Replay a batch log

A log is a CSV file with a heading row. Its first column is a label, such as the time, and each input has a column of its own name. `replay` prints each row's settings, with the strongest rule behind each:

    $ cat examples/paint.csv
    time,batch,surface,temperature
    08:00,1240,11,41
    08:05,1500,19.9,20
    08:10,1700,22.5,22.5
    08:15,,61,30
    08:20,1500,25.01,20
    08:25,600,12.5,20

    $ tmp/main replay examples/paint.rules examples/paint.csv
    time,stirring,stirring why
    08:00,2.44,loosen at 3/5
    08:05,20.00,loosen at 1/150
    08:10,,no rule applies
    08:15,,bad reading: batch surface
    08:20,-40.00,rescue at 1/1500
    08:25,-11.93,calm hold at 1/2

A reading is bad if it's empty, isn't a plain decimal or is out of range. It costs only the settings that depend on it, in its own row.

With `--summary`, it counts the rows for each output and each rule instead:

    $ tmp/main replay examples/paint.rules examples/paint.csv --summary
    Outputs
      output    set  no rule  bad reading  biggest jump
      stirring  4    1        1            20.00 at 08:05 to -40.00 at 08:20

    Rules
      rule    applied  unknown  peak
      calm    2        1        1/2 at 08:25
      cool    1        1        3/10 at 08:00
      hold    2        1        1/2 at 08:25
      loosen  2        1        3/5 at 08:00
      rescue  1        1        1/1500 at 08:20
      skin    1        1        3/10 at 08:00

## Exit codes

| Exit code | Meaning |
|-|-|
| 0 | Every output has a setting (in every row of a log), or there are no gaps. |
| 1 | Some output has no setting (in some row of a log), or there are gaps. |
| 2 | There's a mistake in the rules, the readings for `advise`, a log's layout or the command line, or a file can't be read. |
| 3 | The output couldn't be written. |

## What's proved and what's tested

Working out the answers is proved. Reading your files, matching readings to inputs and most of the printing are only tested. The proofs are about runs that finish, and they rely on the claims of Stet's own libraries. `stet prove` checks the proofs, and `stet test --scripts` runs the tests.

### These are proved
- **Numbers are exact.** That covers reading a decimal, adding, subtracting, multiplying and comparing. Fractions are in lowest terms, and every degree of truth is from zero to one.
- **Degrees follow the file.** An input's word is as true as its slopes say at the reading. A condition's strength follows the meanings above. Every other word is as true as the strongest rule that concludes it, and false if there's none.
- **Rule order changes no degree, strength or setting,** and nor does repeating a rule under another name. The proof doesn't cover reordering the declarations.
- **`advise` gives an output a setting just when a rule about it applies,** however weakly. Otherwise its row says that no rule applies.
- **A setting with no step is exactly the balance point** of its output's words, each cut off at its degree, with their overlap counted once. The proof takes the formulas for a trapezoid's area and moment as given.
- **A setting with a step is the step in its range that's nearest to that exact balance point,** with a tie going to the one nearer to zero. It's a whole multiple of the step, and the number that's printed is exactly that multiple.
- **Steps change no degree or strength, and no other output's setting.**
- **A setting lies within its declared range,** both exactly and once it's rounded for printing.
- **A setting with no step is printed finely enough.** It's correctly rounded to at least two more places than any number in its output's declaration needs, with a tie going to the even digit, and rounding never moves it past one of those numbers.
- **The gaps are right.** Readings within their ranges are in one of an output's gaps if `advise` would give it no setting, and otherwise in none. Each gap's sample is inside that gap, and within the ranges.
- **Replaying one row gives what `advise` gives** for its readings: the same settings, the same strengths, and the same outputs with no rule. With bad readings, whatever isn't withheld is the same with any readings in their place.
- **A bad reading costs just what depends on it.** A cell is bad just when it isn't a plain decimal in its range. A rule is unknown, or an output is withheld, just when it depends on a bad input, directly or through chained rules. A withheld output lists just the bad inputs that it depends on, in declared order.
- **The summary's counts, biggest jumps and peaks are right for the rows that it's given,** with the earliest winning a tie, and each output's three counts add up to the number of those rows.
- **No advice is worked out from these mistakes:** a reading outside its range, a slope outside its range, a word that falls before it has risen, a rule that concludes an input, a test of a state's or an output's word that no rule concludes, or a state that's concluded and has no tested word.

### These are checked on every run
If one of them were ever false, the program would stop, rather than give a wrong answer.
- Each word's degree is final before a rule uses it.
- The ends of the words' slopes have been sorted in order.
- An output that a rule applies to has an area to balance.
- The search for gaps has its answer by the time it has tried every input.
- Every rule behind a replayed setting is known.

### These are only tested
- The rules, shapes, steps and readings are the ones that you wrote, and valid ones are accepted.
- Each mistake is refused, including an invisible character, a misplaced `#` or a wrong step, and the right one is reported.
- The exit codes and the rest of what's printed are right. That includes the exact count of a setting's places, that zero has no minus sign, the fraction after "exactly" or "nearest step to", the strengths and their order, and the text of a gap's sample and limits.
- Shuffling the rules changes nothing that's printed, and a step changes only its own output's settings and biggest jump.
- A log's cells are matched to the right inputs, whatever the order of its columns. A broken log is refused at the right line, including one with a ditto mark or a second heading that moves an input.
- Each row of a log is replayed once and in order, and its answers go with its own label. Both the CSV and the summary rely on this.
- The CSV and the tables that `replay` prints are right, including the labels and which rules are named as the strongest. Its settings are stepped and rounded by the proved code.
- Gaps don't overlap, and neighboring stretches of an input are joined if all their gaps in the inputs declared later are the same.
- A run finishes, and passes the checks above.

The tests also draw rule files and logs at random, run all three commands on them, and compare what's printed with a plain model in exact fractions, which shares no code with the program. The files have one to five inputs, chained rules, outputs with and without steps, and corners that may be negative or have 15 decimal places. Other drawn files have few gaps, which have to be found within a time limit, among 24 or more inputs or down a chain of 13 sensors.

## Limits

- **`gaps` can be slow, even with no gap to list.** Dozens of inputs usually take under a second, and so does a chain of 20 small tables with one gap or none, in whatever order it's declared. But when many rules tie many inputs together, the time can multiply with each input. One file had rules about pairs of sensors that raise an alarm, and an "otherwise" rule for when the alarm is off. It took 12 seconds with 20 inputs, and with 24 it was stopped after 90 seconds.
- **A long list of gaps takes memory too.** `gaps` has no limit on rows or time, and prints nothing until it has every row. With 12 inputs, 40 random rules gave over 100,000 rows in 3 seconds. With 32 inputs, 65,536 rows took 570 MB.
- **The time for a log depends on the rules.** On four cores, a day's 86,400 rows took 2 to 7 seconds with the paint rules. One file of 10 inputs, 3 outputs and 100 rules took 8 to 12 seconds. Another of that size, with seven words for each output and two tests in each rule, took 31.
- **A log that's cut short in its last number is read as if it were whole.** If a last reading of `45` is cut to `4`, that row gets the advice for 4, with no warning.
- **A log that isn't UTF-8 is refused with no line number,** even if the stray byte is in an ignored column.

## The fine print

NOTES.md has the remaining rules, such as what a name can hold, and which mistake is reported when a file has several.

### Mistakes in a rule file
- A slope has to lie within its variable's range, and a word has to finish rising before it starts to fall. A rule can't conclude an input.
- Testing a state's or an output's word, by `is` or `is not`, is a mistake unless some rule in the file concludes it. Any rule counts, above or below, even one that can never apply. A word that's never tested needs no rule.
- Concluding a state is a mistake unless some rule tests one of its words. The message is like ``no rule tests `skinning` ``. A state that no rule mentions is allowed. One tested word is enough, whatever the testing rule concludes. So a lost rule still goes unnoticed if another rule tests the same state, or if it wasn't part of a chain.
- A comment runs from a line's first `#` to its end, and may hold more of them. A line that begins with `#`, indented or not, is all comment. After other text, that first `#` needs a space or tab before it, and a space, a tab or the line's end after it, or else the file is refused. That catches a word such as `likely in tank #1`, but `likely in tank # 1` still loses the rest of its line with no warning.
- Outside comments, the invisible characters U+00AD, U+200B to U+200D, U+2060 to U+2064 and U+FEFF are refused, except for one byte-order mark at the very start of the file. Other spellings that look alike are different names, such as one with a separately typed accent, or with an invisible character that isn't in this list.

### Steps and decimal places
- A step is a plain decimal above zero, and a dial's steps are its whole multiples, counted from zero. Of two steps that are equally near to the balance point, the setting is the one nearer to zero.
- Only the steps within the output's range count, and its ends needn't be steps. So with `from 12 to 98 in steps of 5`, a balance point of 12.2 gives 15, and not 10. A range with no step in it is a mistake.
- A setting with a step always has just the places that the step needs. Steps of 5 give `55`, steps of 2.5 give `5.0`, and steps of 0.250 give `0.50`.
- A setting with no step has two more places than the finest number in its output's declaration needs, not counting trailing zeros. Those numbers are the ends of the range and of every word's slopes, whether or not the word applies. So a dose whose word peaks at 0.002 is printed as `0.00200`.

### Samples of gaps
Samples are taken at and between the corners of the words, and are printed without quotes. When you pass one to `advise`, put `--` before it if an input's name begins with a dash, and quote any name that has a character that your shell acts on, such as `>` or `'`.

### Reading a log
- A log is UTF-8. Quoted cells, CRLF and a leading byte-order mark are accepted, and empty lines are skipped.
- The label is copied. Later columns are matched to inputs by exact name, in any order, and the rest are ignored. Spaces around a name or a reading don't count.
- A log is refused, with a place such as `log.csv:4`, for a missing or repeated input column, broken quotes, a row with too few or too many cells, a control character in the first column, or no rows. Mistakes in the rules are reported first.
- A ditto mark (`"`) would open a quoted cell and swallow the rows below it. So a quoted cell that runs over a line end is refused, at the line where it opens, if nothing but spaces stands between its opening quote and the next comma or line end. Other quoted cells are valid, including `","` and notes of several lines. So a mark with text after it, as in `" again`, can still swallow the rows down to the next lone mark.
- Joined logs are read by their first heading. A later row is a second heading if it has no good reading, and its cells after the first include every input's name, matched as in the heading. The log is refused at that row, unless every input's column holds that input's own name. Then it's just a row of bad readings. A heading that misspells or lacks an input's name passes as bad readings too, and a log that's joined on without its heading isn't noticed at all.

### What `replay` prints
- Each setting is rounded or stepped as by `advise`. If several rules tie as the strongest about an output, they're all listed, by name.
- In a row with a bad reading, a rule is unknown if it tests that input, or a word that an unknown rule concludes, whatever the other readings are. An output gets no setting if an unknown rule concludes any of its words, and the bad inputs that it depends on are listed.
- In the summary, a rule applied where its strength is known and above 0. Its peak is its greatest strength, or `never applied`.
- The biggest jump is the largest exact difference, up or down, between a setting and the next, passing over rows with none. With a step, it's between the stepped settings. It's `none` if no two settings differ. For a jump or a peak, the earliest wins a tie.
