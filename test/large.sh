#!/bin/sh
# Runs the built program, $PROGRAM, on rule files far larger than a plant would write.
set -e

expect_line() {
  grep -qxF -- "$1" out || { echo "expected the line '$1', but got: $(head -5 out)"; exit 1; }
}

# A chain of 50,000 negations, with each rule written before the one that it depends on.
awk 'BEGIN {
  print "input x from 0 to 100\n high: rises from 40 to 80"
  print "output y from 0 to 30\n more: rises from 0 to 30"
  print "rule last: if s0 is on then y is more"
  for (i = 0; i < 50000; i++)
    printf "state s%d\n on\nrule r%d: if s%d is not on then s%d is on\n", i, i, i + 1, i
  print "state s50000\n on\nrule first: if x is high then s50000 is on"
}' > chain.rules
"$PROGRAM" advise chain.rules x=60 > out
expect_line '  y  18.33 (exactly 55/3)'
"$PROGRAM" gaps chain.rules > out || [ $? = 1 ]
expect_line '  x=20    x <= 40'

# The same chain without the rule that starts it, which only the last rule that's left tests.
sed '$d' chain.rules > broken.rules
"$PROGRAM" gaps broken.rules > out 2>&1 || [ $? = 2 ]
expect_line 'shades: broken.rules:150005: no rule concludes `s50000 is on`'

# 300 overlapping words that all apply, placed evenly around 249.5.
awk 'BEGIN {
  print "input x from 0 to 7\n high: rises from 0 to 7\noutput y from 0 to 1000"
  for (i = 0; i < 300; i++)
    printf " w%d: rises from %d to %d, falls from %d to %d\n", i, i, i + 100, i + 100, i + 200
  for (i = 0; i < 300; i++) printf "rule r%d: if x is high then y is w%d\n", i, i
}' > words.rules
"$PROGRAM" advise words.rules x=6.99 > out
expect_line '  y  249.50 (exactly 499/2)'

# 40 inputs, whose 3^40 combinations of zones leave one corner uncovered.
awk 'BEGIN {
  print "output y from 0 to 1\n more: rises from 0 to 1"
  for (i = 0; i < 40; i++)
    printf "input x%d from 0 to 9\n high: rises from 2 to 8\nrule r%d: if x%d is high then y is more\n", i, i, i
}' > wide.rules
"$PROGRAM" gaps wide.rules > out || [ $? = 1 ]
[ "$(wc -l < out)" = 3 ]
[ "$(grep -o '<= 2' out | wc -l)" = 40 ]

# 30 sensors with 60 rules about pairs of them, and then a full table for two inputs declared last.
awk 'function declare(name) {
  print "input " name " from 0 to 9\n w0: falls from 1 to 3"
  print " w1: rises from 1 to 3, falls from 6 to 8\n w2: rises from 6 to 8"
}
BEGIN {
  print "output y from 0 to 1\n less: falls from 0 to 1\n more: rises from 0 to 1"
  for (i = 0; i < 30; i++) declare("x" i)
  declare("batch"); declare("surface")
  for (i = 0; i < 60; i++)
    printf "rule r%d: if x%d is w%d and x%d is w2 then y is less\n", i, i % 30, i % 2, (i * 7 + int(i / 30) + 1) % 30
  for (i = 0; i < 9; i++)
    printf "rule t%d: if batch is w%d and surface is w%d then y is more\n", i, i / 3, i % 3
}' > table.rules
"$PROGRAM" gaps table.rules > out
expect_line 'Some rule applies to y in every condition.'
