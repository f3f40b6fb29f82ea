#!/bin/sh
# Runs the built program, $PROGRAM, on rule files far larger than a plant would write.
set -e

expect_line() {
  grep -qxF -- "$1" out || { echo "expected the line '$1', but got: $(head -5 out)"; exit 1; }
}

# A chain of 50,000 negations, with each rule written before the one that it depends on.
awk 'BEGIN {
  print "input x from 0 to 100\n high: rises from 40 to 80"
  print "output y from 0 to 30\n more: rises from 0 to 30"
  print "rule last: if s0 is on then y is more"
  for (i = 0; i < 50000; i++)
    printf "state s%d\n on\nrule r%d: if s%d is not on then s%d is on\n", i, i, i + 1, i
  print "state s50000\n on\nrule first: if x is high then s50000 is on"
}' > chain.rules
"$PROGRAM" advise chain.rules x=60 > out
expect_line '  y  18.33 (exactly 55/3)'
"$PROGRAM" gaps chain.rules > out || [ $? = 1 ]
expect_line '  x=20    x <= 40'

# The same chain without the rule that starts it, which only the last rule that's left tests.
sed '$d' chain.rules > broken.rules
"$PROGRAM" gaps broken.rules > out 2>&1 || [ $? = 2 ]
expect_line 'shades: broken.rules:150005: no rule concludes `s50000 is on`'

# 300 overlapping words that all apply, placed evenly around 249.5.
awk 'BEGIN {
  print "input x from 0 to 7\n high: rises from 0 to 7\noutput y from 0 to 1000"
  for (i = 0; i < 300; i++)
    printf " w%d: rises from %d to %d, falls from %d to %d\n", i, i, i + 100, i + 100, i + 200
  for (i = 0; i < 300; i++) printf "rule r%d: if x is high then y is w%d\n", i, i
}' > words.rules
"$PROGRAM" advise words.rules x=6.99 > out
expect_line '  y  249.50 (exactly 499/2)'

# 40 inputs, whose 3^40 combinations of zones leave one corner uncovered.
awk 'BEGIN {
  print "output y from 0 to 1\n more: rises from 0 to 1"
  for (i = 0; i < 40; i++)
    printf "input x%d from 0 to 9\n high: rises from 2 to 8\nrule r%d: if x%d is high then y is more\n", i, i, i
}' > wide.rules
"$PROGRAM" gaps wide.rules > out || [ $? = 1 ]
[ "$(wc -l < out)" = 3 ]
[ "$(grep -o '<= 2' out | wc -l)" = 40 ]

# 30 sensors with 60 rules about pairs of them, and then a full table for two inputs declared last.
awk 'function declare(name) {
  print "input " name " from 0 to 9\n w0: falls from 1 to 3"
  print " w1: rises from 1 to 3, falls from 6 to 8\n w2: rises from 6 to 8"
}
BEGIN {
  print "output y from 0 to 1\n less: falls from 0 to 1\n more: rises from 0 to 1"
  for (i = 0; i < 30; i++) declare("x" i)
  declare("batch"); declare("surface")
  for (i = 0; i < 60; i++)
    printf "rule r%d: if x%d is w%d and x%d is w2 then y is less\n", i, i % 30, i % 2, (i * 7 + int(i / 30) + 1) % 30
  for (i = 0; i < 9; i++)
    printf "rule t%d: if batch is w%d and surface is w%d then y is more\n", i, i / 3, i % 3
}' > table.rules
"$PROGRAM" gaps table.rules > out
expect_line 'Some rule applies to y in every condition.'

# The worst so far of 100 sensors, with a table at each link, and no rule for when they're all low.
awk 'function declare(heading) {
  print heading " from 0 to 9\n w0: falls from 1 to 3"
  print " w1: rises from 1 to 3, falls from 6 to 8\n w2: rises from 6 to 8"
}
BEGIN {
  declare("input s1"); declare("output s100")
  for (i = 2; i <= 100; i++) {
    declare("input x" i)
    if (i < 100) print "state s" i "\n w0\n w1\n w2"
    for (a = 0; a < 3; a++) for (b = 0; b < 3; b++) if (i < 100 || a + b > 0)
      printf "rule r%d_%d%d: if s%d is w%d and x%d is w%d then s%d is w%d\n",
        i, a, b, i - 1, a, i, b, i, (a > b ? a : b)
  }
}' > worst.rules
timeout 60 "$PROGRAM" gaps worst.rules > out || [ $? = 1 ]
[ "$(wc -l < out)" = 3 ]
[ "$(grep -o '<= 1' out | wc -l)" = 100 ]

# A day's log, with a row for each second. The heat drops out once a minute, and the foam once.
cat > tank.rules <<'RULES'
input heat from 0 to 100
  warm: rises from 40 to 60
input foam from 0 to 50
  high: rises from 10 to 30
output stirring from -40 to 40
  slower: rises from -40 to -20, falls from -20 to 10
  faster: rises from -10 to 20, falls from 20 to 40
rule ease: if foam is high then stirring is slower
rule speed: if heat is warm then stirring is faster
RULES
awk 'BEGIN {
  print "second,foam,heat\n0,30,0\n1,0,60\n2,,50"
  for (i = 3; i < 86400; i++)
    printf "%d,%d.%03d,%s\n", i, 11 + i % 18, i % 997, i % 60 == 59 ? "" : 41 + i % 19 "." i % 991
}' > day.csv
timeout 60 "$PROGRAM" replay tank.rules day.csv > out || [ $? = 1 ]
[ "$(wc -l < out)" = 86401 ]
[ "$(cut -d, -f1 out | cksum)" = "$(cut -d, -f1 day.csv | cksum)" ]
expect_line '86399,,bad reading: heat'
last=$("$PROGRAM" advise tank.rules foam=27.656 heat=46.181 | awk 'NR == 2 { print $2 }')
expect_line "86398,$last,ease at 2207/2500"
timeout 60 "$PROGRAM" replay tank.rules day.csv --summary > out || [ $? = 1 ]
expect_line '  stirring  84959  0        1441         -16.67 at 0 to 16.67 at 1'
expect_line '  speed  84959    1440     1 at 1'

# The same day on a dial, whose steps are all that's printed.
sed 's/from -40 to 40/& in steps of 2.5/' tank.rules > dial.rules
timeout 60 "$PROGRAM" replay dial.rules day.csv > out || [ $? = 1 ]
[ "$(cut -d, -f2 out | grep -cxE -- '0\.0|-?(2\.5|5\.0|7\.5|1[05]\.0|1[27]\.5)')" = 84959 ]
expect_line '0,-17.5,ease at 1'

# A step of 10^-2000, which gives 55/3 that many places.
sed "s/^output y from 0 to 30/& in steps of 0.$(printf '%02000d' 1)/" chain.rules > fine.rules
"$PROGRAM" advise fine.rules x=60 > out
expect_line "  y  18.$(printf '%02000d' 0 | tr 0 3) (nearest step to 55/3)"

# A bad reading is followed down the whole chain of 50,000.
printf 't,x\na,60\nb,\n' > chain.csv
"$PROGRAM" replay chain.rules chain.csv > out || [ $? = 1 ]
expect_line 'a,18.33,last at 1/2'
expect_line 'b,,bad reading: x'
