# Reviews

## 2027-01-07, at 38ac3e3

I found one bug, which is slowness. I found no answer that breaks a stated rule, and no panic.

### What I tried
- 3,000 drawn rule files went through `advise`, `gaps`, `replay` and `--summary`, and all agreed with a new model in exact fractions. They had steps, ranges that don't end on a step, chained outputs, odd names, huge and tiny numbers, shuffled columns, quoted cells and bad readings.
- Wrong and misplaced steps, a file with no inputs or rules, files that were doubled, cut short, swapped, linked or piped, `replay` fed its own output, and a full disk.
- Parentheses 999 deep, 3,000 inputs, a reading with 20,000 digits, a day's log, and `gaps` on files with an "otherwise" rule.

### Bug: `gaps` takes minutes on a file with an "otherwise" rule
This writes 24 sensors, 48 rules that raise an alarm, one rule for when it's on, and one for when it's not:

    awk -v n=24 'BEGIN {
      print "output stirring from 0 to 9\n slower: falls from 0 to 5\n unchanged: rises from 4 to 9"
      print "state alarm\n on"
      print "rule ease: if alarm is on then stirring is slower"
      print "rule otherwise: if alarm is not on then stirring is unchanged"
      for (i = 0; i < n; i++) {
        print "input x" i " from 0 to 9\n low: falls from 1 to 3\n high: rises from 6 to 8"
        print "rule a" i ": if x" i " is high and x" (i + 1) % n " is high then alarm is on"
        print "rule b" i ": if x" i " is low and x" (i + 7) % n " is low then alarm is on"
      }
    }' > alarm.rules
    tmp/main gaps alarm.rules

**The right answer** is `Some rule applies to stirring in every condition.`, within seconds. The strengths of `ease` and `otherwise` add up to one, so one of them applies whatever the readings are.

**The program** had printed nothing when I stopped it after 7 minutes. With `n=20` it gave the right answer in 17 seconds, and with `n=16` in 0.6. With alarm rules drawn at random, 30 inputs and 60 rules took 71 seconds, and 20 inputs and 100 rules took 150 (each with three other runs beside it).

README.md warns that a search can be too long when many rules tie many inputs together, and NOTES.md sets no limit on time. I count it anyway, because there are no gaps to list, and an "otherwise" rule is the natural way to close them.

### For the owner to decide
Each of these is allowed by README.md or NOTES.md, but could hurt a user. Unless another file is described, the rules are examples/paint.rules.

1. **A log that's cut short in its last number gets advice.** Under `time,batch,temperature,surface`, the row `b,1500,20,45` should give -46.00. Cut to `b,1500,20,4`, with no line end, it gives 20.00 and exit code 0. Should a last row with no line end get a warning?
2. **A state that no rule acts on goes unnoticed.** Lose the file's last line, the rule `cool`, and `batch=1500 surface=5 temperature=60` goes from 0.00 to 20.00 rpm, with exit code 0. Losing `skin`, the other half of that chain, is refused. Should a state's word that's concluded but never tested be refused too?
3. **Ditto marks in an ignored column swallow rows.** If the unquoted notes of rows `a` and `c` are each a lone `"`, that's one valid quoted cell. Rows `b` and `c` vanish, with exit code 0.
4. **Joined logs are read by the first heading.** A second heading becomes a row of bad readings, so the exit code is 1. But if it swaps `surface` and `temperature`, the rows below it get wrong settings: `b,1240,41,11` gives -46.00, and not 2.44.
5. **"Nearest step" can be far away at the end of a range** (the first open question in NOTES.md). With `from 0 to 99 in steps of 50`, `advise` prints `50 (nearest step to 98)`, and doesn't say that 100 was ruled out.
6. **A dial with just one step is accepted.** With `from 0 to 1 in steps of 25`, a slip for `0.25`, every setting is 0, as in `0 (nearest step to 9/10)`.
7. **A label such as `=1+1` is copied** into the CSV, where a spreadsheet may run it.
8. **A day's log can take longer than README.md's 8 to 12 seconds** for 10 inputs, 3 outputs and 100 rules. With two tests in each rule and seven words for each output, it took 32 seconds on four cores, and 49 with readings of 15 places.

An earlier ticket settled two more, and they behave as README.md says: names that differ only by a separately typed accent, and samples with a character that a shell acts on.

## 2027-01-07, second review, at ff501fb

I found one bug that matters, which is slowness, and two small ones. I found no wrong setting, strength or gap, and no panic. The code hasn't changed since the review above, so its bug is still open too.

### What I tried
- 20,000 mangled rule files and 20,000 mangled logs, against new readers of both formats. They agreed on what's refused, the strengths, a log's labels and bad readings, and the line at which a log is refused.
- Odd command lines, other encodings, unusual spaces, closed output streams, and a condition of 63,000 tests, 999 deep, in all three commands.
- A month's log (2.6 million rows, all in order, in 46 seconds), a 2.3 GB log with 3,000 ignored columns, one core against four, and a day's log with widely overlapping words of 14 places (23 seconds).
- `gaps` on tables of up to 10,000 rules with one missing, and on small tables joined by states, both as a tree and as a chain.

### Bug 1: `gaps` takes minutes on a chain of small, complete tables
This carries "the worst so far" down 13 sensors. Each link is a full table of nine rules, and there's no `not` or "otherwise" rule:

    awk -v n=13 'BEGIN {
      split("low normal high", w)
      print "output stirring from 0 to 9\n low: falls from 1 to 3\n high: rises from 6 to 8"
      print " normal: rises from 1 to 3, falls from 6 to 8"
      for (i = 1; i <= n; i++) {
        print "input x" i " from 0 to 9\n low: falls from 1 to 3\n high: rises from 6 to 8"
        print " normal: rises from 1 to 3, falls from 6 to 8"
        to = i == 1 ? "x1" : i == n ? "stirring" : "worst" i
        if (i > 1 && i < n) print "state " to "\n low\n normal\n high"
        if (i > 1) for (a = 1; a <= 3; a++) for (b = 1; b <= 3; b++)
          print "rule r" i a b ": if " from " is " w[a] " and x" i " is " w[b] \
            " then " to " is " w[(a > b ? a : b)]
        from = to
      }
    }' > worst.rules
    tmp/main gaps worst.rules

**The right answer** is `Some rule applies to stirring in every condition.`, within seconds. Every reading is partly low, normal or high, and each table has all nine pairs, so some rule applies at every link.

**The program** gave that answer after 4½ minutes. With `n=14` it had printed nothing when I stopped it after 8. Each sensor multiplies the time by about five: 10 took 1.8 seconds, 11 took 10, and 12 took 53 (with up to three other runs beside each). The same tables joined as a balanced tree took under 0.1 seconds for 16 sensors.

As with the first review's bug, README.md warns of long searches, but for 20 inputs or more. This file has 13, with 108 rules and no gaps to list, and SPEC.md has engineers write chained rules.

### Bug 2 (small): neighboring gaps aren't always joined

    input x from 0 to 10
     high: rises from 5 to 6
    input y from 0 to 10
     mid: rises from 3 to 4, falls from 6 to 7
     high: rises from 6 to 7
    output o from 0 to 1
     up: rises from 0 to 1
    rule a: if y is mid then o is up
    rule b: if x is high and y is high then o is up

**The right answer** from `gaps` has two rows, `y <= 3` and `x <= 5, y >= 7`. README.md says that "neighboring gaps are joined if their limits on the inputs declared later are the same".

**The program** prints three: `x <= 5, y <= 3`, then `x <= 5, y >= 7`, then `x > 5, y <= 3`. They cover the right readings. That sentence came with ff501fb, so it may be the sentence that's wrong.

### Bug 3 (small): a rule's mistake can be reported ahead of a declaration's
In examples/paint.rules, write `from 2000 to 0` on line 3, and put U+200B inside the name `cool` on line 34.

**The right answer** names line 3, since NOTES.md says that "a mistake in a declaration comes before one in a rule, wherever they are". **The program** names line 34. The file is refused either way.

### For the owner to decide
These are allowed too, and are numbered on from the list above.

9. **A `#` in a state's word can drop half of a condition.** In examples/paint.rules, rename `likely` to `likely in tank #1` throughout. Write `cool` as `if skinning is likely in tank #1 and surface is frothy`, with its `then` on the next line. The test of `surface` becomes a comment, so `batch=1500 surface=5 temperature=60` gives 0.00 rpm, with exit code 0. With `tank 1` it gives 20.00. Should a comment need a space after its `#`?
10. **A long list of gaps can fill the memory,** and README.md warns only of rows and time. Give each of several tanks two inputs, and one rule that needs both to be high. 16 tanks took 0.6 GB, and 18 took 2.7 GB, for 262,144 rows. With 24, I stopped it at 8 GB, after 15 seconds and with nothing printed. Should rows be printed as they're found?
11. **A log that isn't UTF-8 is refused with no line.** One Windows-1252 `°` in an ignored column gives just `log.csv: it isn't UTF-8 text`, which is hard to track down in a day's rows.
