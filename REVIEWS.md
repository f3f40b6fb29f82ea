# Reviews

## 2027-01-07, at 38ac3e3

I found one bug, which is slowness. I found no answer that breaks a stated rule, and no panic.

### What I tried
- 3,000 drawn rule files went through `advise`, `gaps`, `replay` and `--summary`, and all agreed with a new model in exact fractions. They had steps, ranges that don't end on a step, chained outputs, odd names, huge and tiny numbers, shuffled columns, quoted cells and bad readings.
- Wrong and misplaced steps, a file with no inputs or rules, files that were doubled, cut short, swapped, linked or piped, `replay` fed its own output, and a full disk.
- Parentheses 999 deep, 3,000 inputs, a reading with 20,000 digits, a day's log, and `gaps` on files with an "otherwise" rule.

### Bug: `gaps` takes minutes on a file with an "otherwise" rule
This writes 24 sensors, 48 rules that raise an alarm, one rule for when it's on, and one for when it's not:

    awk -v n=24 'BEGIN {
      print "output stirring from 0 to 9\n slower: falls from 0 to 5\n unchanged: rises from 4 to 9"
      print "state alarm\n on"
      print "rule ease: if alarm is on then stirring is slower"
      print "rule otherwise: if alarm is not on then stirring is unchanged"
      for (i = 0; i < n; i++) {
        print "input x" i " from 0 to 9\n low: falls from 1 to 3\n high: rises from 6 to 8"
        print "rule a" i ": if x" i " is high and x" (i + 1) % n " is high then alarm is on"
        print "rule b" i ": if x" i " is low and x" (i + 7) % n " is low then alarm is on"
      }
    }' > alarm.rules
    tmp/main gaps alarm.rules

**The right answer** is `Some rule applies to stirring in every condition.`, within seconds. The strengths of `ease` and `otherwise` add up to one, so one of them applies whatever the readings are.

**The program** had printed nothing when I stopped it after 7 minutes. With `n=20` it gave the right answer in 17 seconds, and with `n=16` in 0.6. With alarm rules drawn at random, 30 inputs and 60 rules took 71 seconds, and 20 inputs and 100 rules took 150 (each with three other runs beside it).

README.md warns that a search can be too long when many rules tie many inputs together, and NOTES.md sets no limit on time. I count it anyway, because there are no gaps to list, and an "otherwise" rule is the natural way to close them.

### For the owner to decide
Each of these is allowed by README.md or NOTES.md, but could hurt a user. Unless another file is described, the rules are examples/paint.rules.

1. **A log that's cut short in its last number gets advice.** Under `time,batch,temperature,surface`, the row `b,1500,20,45` should give -46.00. Cut to `b,1500,20,4`, with no line end, it gives 20.00 and exit code 0. Should a last row with no line end get a warning?
2. **A state that no rule acts on goes unnoticed.** Lose the file's last line, the rule `cool`, and `batch=1500 surface=5 temperature=60` goes from 0.00 to 20.00 rpm, with exit code 0. Losing `skin`, the other half of that chain, is refused. Should a state's word that's concluded but never tested be refused too?
3. **Ditto marks in an ignored column swallow rows.** If the unquoted notes of rows `a` and `c` are each a lone `"`, that's one valid quoted cell. Rows `b` and `c` vanish, with exit code 0.
4. **Joined logs are read by the first heading.** A second heading becomes a row of bad readings, so the exit code is 1. But if it swaps `surface` and `temperature`, the rows below it get wrong settings: `b,1240,41,11` gives -46.00, and not 2.44.
5. **"Nearest step" can be far away at the end of a range** (the first open question in NOTES.md). With `from 0 to 99 in steps of 50`, `advise` prints `50 (nearest step to 98)`, and doesn't say that 100 was ruled out.
6. **A dial with just one step is accepted.** With `from 0 to 1 in steps of 25`, a slip for `0.25`, every setting is 0, as in `0 (nearest step to 9/10)`.
7. **A label such as `=1+1` is copied** into the CSV, where a spreadsheet may run it.
8. **A day's log can take longer than README.md's 8 to 12 seconds** for 10 inputs, 3 outputs and 100 rules. With two tests in each rule and seven words for each output, it took 32 seconds on four cores, and 49 with readings of 15 places.

An earlier ticket settled two more, and they behave as README.md says: names that differ only by a separately typed accent, and samples with a character that a shell acts on.
