// These tests run the real main on a simulated machine.
import server/scenarios { CommandResult, run_command, start_command, write_file }
import ./commands/tool { refused, replayed, with_tool }
import ./helpers { chained_rules, paint_log, paint_rules, paint_rules_without }
import ./printout { squeezed }

test "advise prints the settings, the rules' strengths and the readings" with scenarios {
  expected = """
    Settings
      stirring  2.86 rpm (exactly 20/7)

    Rule strengths
      loosen  ██████████  1    stirring is a little faster
      cool    █████░░░░░  1/2  stirring is a little slower
      skin    █████░░░░░  1/2  skinning is likely
      calm    ░░░░░░░░░░  0    stirring is a little slower
      hold    ░░░░░░░░░░  0    stirring is unchanged
      rescue  ░░░░░░░░░░  0    stirring is much slower

    Readings
      batch        1500 cP  1 thick
      surface      2.5 mm   1 barely foaming
      temperature  45 °C    1/2 warm

    """
  with_tool(() => {
    expect run_command("advise paint.rules batch=1500 surface=2.50 temperature=45")
      == CommandResult { stdout: expected }
  })
}

test "an output that no rule applies to gets no setting, and the others still do" with scenarios {
  rules = """
    input heat from -10 to 10
      cold: falls from -10 to 0
    output fan from 0 to 0.003
      on: rises from 0 to 0.003
    output pump from 0 to 1
      on: rises from 0 to 1
    rule a: if heat is cold then pump is on
    rule b: if heat is not cold then fan is on
    """
  expected = """
    Settings
      fan   0.00200 (exactly 1/500)
      pump  no setting, because no rule applies

    Rule strengths
      b  ██████████  1  fan is on
      a  ░░░░░░░░░░  0  pump is on

    Readings
      heat  0  none of its words

    """
  with_tool(() => {
    write_file("two.rules", rules)
    expect run_command("advise two.rules heat=0")
      == CommandResult { exit_code: 1, stdout: expected }
  })
}

test "a small dose isn't printed as zero" with scenarios {
  rules = """
    input surface in mm from 0 to 60
      frothy: rises from 5 to 20
    output defoamer in L from 0.000 to 1.000
      a drop: rises from 0.001 to 0.002, falls from 0.002 to 0.003
    rule dose: if surface is frothy then defoamer is a drop
    """
  expected = """
    Settings
      defoamer  0.00200 L (exactly 1/500)

    Rule strengths
      dose  ██████████  1  defoamer is a drop

    Readings
      surface  20 mm  1 frothy

    """
  with_tool(() => {
    write_file("tank.rules", rules)
    expect run_command("advise tank.rules surface=20") == CommandResult { stdout: expected }
  })
}

test "each output has its own places, and a word that doesn't apply counts" with scenarios {
  rules = """
    input surface in mm from 0 to 60
      frothy: rises from 5 to 20
    output defoamer in L from 0 to 10
      a drop: falls from 0 to 0.500
      plenty: rises from 6 to 10
    output stirring in rpm from -60 to 60
      slower: rises from -40 to -20, falls from -20 to 0
      faster: rises from 0 to 20, falls from 20 to 40
    rule dose: if surface is frothy then defoamer is plenty and stirring is slower
    """
  expected = """
    Settings
      defoamer  8.667 L (exactly 26/3)
      stirring  -20.00 rpm (exactly -20)

    Rule strengths
      dose  ██████████  1  defoamer is plenty and stirring is slower

    Readings
      surface  20 mm  1 frothy

    """
  with_tool(() => {
    write_file("tank.rules", rules)
    expect run_command("advise tank.rules surface=20") == CommandResult { stdout: expected }
  })
}

test "gaps lists a sample of each uncovered region" with scenarios {
  expected = """
    No rule applies to stirring in these conditions:
      sample                                    stands for
      batch=1700 surface=22.5 temperature=22.5  batch >= 1400, 20 <= surface <= 25, temperature <= 35

    """
  with_tool(() => {
    expect run_command("gaps paint.rules") == CommandResult { exit_code: 1, stdout: expected }
    expect run_command("advise paint.rules batch=1700 surface=22.5 temperature=22.5").exit_code == 1

    mend = "rule wait: if batch is thick and surface is frothy then stirring is unchanged"
    write_file("mended.rules", paint_rules() + mend)
    expect run_command("gaps mended.rules")
      == CommandResult { stdout: "Some rule applies to stirring in every condition.\n" }
  })
}

test "gaps finds even a single point, and treats each output apart" with scenarios {
  rules = """
    input x from 0 to 10
      low: falls from 1 to 3.001
      high: rises from 3.001 to 9
    output point from 0 to 1
      on: rises from 0 to 1
    output ends from 0 to 1
      on: rises from 0 to 1
    output unused from 0 to 1
      on: rises from 0 to 1
    rule a: if x is low or x is high then point is on
    rule b: if x is high and x is not high then ends is on
    """
  expected = """
    No rule applies to point in these conditions:
      sample   stands for
      x=3.001  x = 3.001

    No rule applies to ends in these conditions:
      sample    stands for
      x=1.5005  x <= 3.001
      x=9.5     x >= 9

    No rule applies to unused in these conditions:
      sample  stands for
      x=5     all readings

    """
  with_tool(() => {
    write_file("three.rules", rules)
    expect run_command("gaps three.rules") == CommandResult { exit_code: 1, stdout: expected }
  })
}

test "a sample that begins with a dash is passed after --" with scenarios {
  rules = """
    input -x from 0 to 9
      high: rises from 2 to 8
    output y from 0 to 1
      more: rises from 0 to 1
    rule r: if -x is high then y is more
    """
  with_tool(() => {
    write_file("dash.rules", rules)
    expect squeezed(run_command("gaps dash.rules").stdout).last() == "-x=1 -x <= 2"
    expect run_command("advise dash.rules -x=1").exit_code == 2
    expect run_command("advise dash.rules -- -x=1").exit_code == 1
  })
}

test "a mistake is refused, and nothing else is printed" with scenarios {
  with_tool(() => {
    expect run_command("advise none.rules") == refused("none.rules: no such file or folder")
    write_file("empty.rules", "")
    expect run_command("advise empty.rules") == refused("empty.rules: no output is declared")
    write_file("bad.rules", "\ninput x from 0 to ten\n a")
    expect run_command("advise bad.rules")
      == refused("bad.rules:2: expected a number, but found `ten`")
    expect run_command("advise paint.rules batch=-1")
      == refused("`batch` is -1, outside its range of 0 to 2000")
    expect run_command("").exit_code == 2
  })
}

const paint_commands: List<Text> = [
  "advise paint.rules batch=1500 surface=5 temperature=60",
  "gaps paint.rules",
  "replay paint.rules log.csv",
  "replay paint.rules log.csv --summary",
]

test "every command refuses a file that has lost the rule that concludes a state" with scenarios {
  with_tool(() => {
    write_file("paint.rules", paint_rules_without("skin"))
    write_file("log.csv", paint_log())
    expect run_command(each(paint_commands))
      == refused("paint.rules:33: no rule concludes `skinning is likely`")
  })
}

test "every command refuses a file that has lost the rule that acts on a state" with scenarios {
  with_tool(() => {
    write_file("paint.rules", paint_rules_without("cool"))
    write_file("log.csv", paint_log())
    expect run_command(each(paint_commands)) == refused("paint.rules:33: no rule tests `skinning`")
  })
}

// This takes up lines 1 to 8. No test has a rule about `risk is low`, which needs none.
const tank = """
  input batch in cP from 0 to 2000
    thick: rises from 1000 to 1400
  state risk
    high
    low
  output stirring in rpm from -60 to 60
    slower: rises from -40 to -20, falls from -20 to 0
    faster: rises from 0 to 20, falls from 20 to 40
  """

test "a state's word can be tested only once a rule concludes it" with scenarios {
  rules = "{tank}\nrule go: if risk is not high then stirring is faster\n"
  expected = """
    Settings
      stirring  20.00 rpm (exactly 20)

    Rule strengths
      go    ████████░░  3/4  stirring is faster
      spot  ███░░░░░░░  1/4  risk is high

    Readings
      batch  1100 cP  1/4 thick

    """
  with_tool(() => {
    write_file("tank.rules", rules)
    expect run_command("advise tank.rules batch=1200")
      == refused("tank.rules:9: no rule concludes `risk is high`")
    write_file("tank.rules", "{rules}rule spot: if batch is thick then risk is high\n")
    expect run_command("advise tank.rules batch=1100") == CommandResult { stdout: expected }
  })
}

test "an output's word needs a rule too, if it's tested" with scenarios {
  rule = "rule go: if batch is thick or stirring is slower then stirring is faster"
  with_tool(() => {
    write_file("tank.rules", "{tank}\n{rule}")
    expect run_command("gaps tank.rules")
      == refused("tank.rules:9: no rule concludes `stirring is slower`")
  })
}

// Ends with the word `frothy`, on line 5.
const foam = """
  output stirring in rpm from -60 to 60
    slower: rises from -40 to -20, falls from -20 to 0
    faster: rises from 0 to 20, falls from 20 to 40
  input surface in mm from 0 to 60
    frothy: rises from 5 to 20
  """

test "an invisible character is refused, with its line and its code" with scenarios {
  twin = """
      frothy\u{200b}: falls from 5 to 20
    rule calm: if surface is frothy\u{200b} then stirring is slower
    """
  with_tool(() => {
    write_file("tank.rules", "{foam}\n{twin}")
    expect run_command("advise tank.rules surface=2")
      == refused("tank.rules:6: the line has an invisible character, U+200B")
    write_file(
      "tank.rules",
      "{foam}\nrule ca\u{ad}lm: if surface is frothy then stirring is slower",
    )
    expect run_command("gaps tank.rules")
      == refused("tank.rules:6: the line has an invisible character, U+00AD")
  })
}

test "a file may have one byte-order mark, and invisible characters in comments" with scenarios {
  rules = """
    \u{feff}# Pasted from the hand\u{ad}book.\u{200b}
    {foam}
    rule calm: if surface is frothy then stirring is slower
    """
  expected = """
    Settings
      stirring  -20.00 rpm (exactly -20)

    Rule strengths
      calm  ██░░░░░░░░  1/5  stirring is slower

    Readings
      surface  8 mm  1/5 frothy

    """
  with_tool(() => {
    write_file("tank.rules", rules)
    expect run_command("advise tank.rules surface=8") == CommandResult { stdout: expected }
    write_file("tank.rules", "\u{feff}{rules}")
    expect run_command("advise tank.rules surface=8")
      == refused("tank.rules:1: the line has an invisible character, U+FEFF")
  })
}

test "every command refuses a # in a word, which would drop half of a condition" with scenarios {
  rules = paint_rules()
    .replace("likely then", "likely and surface is frothy\n  then")
    .replace("likely", "likely in tank #1")
  with_tool(() => {
    write_file("paint.rules", rules)
    write_file("log.csv", paint_log())
    expect run_command(each(paint_commands))
      == refused("paint.rules:17: a `#` starts a comment, and needs a space on each side")
  })
}

test "clear comments are accepted, and so are a partly tested state and an unused one"
    with scenarios {
  rules = """
    #Tank #1
    input batch in cP from 0 to 2000 # Gauge #2.
      thick: rises from 1000 to 1400 #
      #thin: falls from 400 to 800
    state risk\t#\tOnly one word is tested.
      high
      low
    state spare
      on
    output stirring in rpm from -60 to 60
      slower: rises from -40 to -20, falls from -20 to 0
    rule spot: if batch is thick then risk is high
    rule clear: if batch is not thick then risk is low
    rule ease: if risk is high then stirring is slower
    """
  expected = """
    Settings
      stirring  -20.00 rpm (exactly -20)

    Rule strengths
      clear  ████████░░  3/4  risk is low
      ease   ███░░░░░░░  1/4  stirring is slower
      spot   ███░░░░░░░  1/4  risk is high

    Readings
      batch  1100 cP  1/4 thick

    """
  with_tool(() => {
    write_file("tank.rules", rules)
    expect run_command("advise tank.rules batch=1100") == CommandResult { stdout: expected }
  })
}

const chained_log = """
  t,foam,heat,spare
  a,10,40,0
  b,20,50,NaN
  c,30,,1
  d,1e1,40,1
  e,-0.1,100.1,
  f,30,60,1
  g,20,40,0

  """

test "replay prints each row's setting, and why" with scenarios {
  expected = """
    time,stirring,stirring why
    08:00,2.44,loosen at 3/5
    08:05,20.00,loosen at 1/150
    08:10,,no rule applies
    08:15,,bad reading: batch surface
    08:20,-40.00,rescue at 1/1500
    08:25,-11.93,calm hold at 1/2

    """
  with_tool(() => {
    expect replayed(paint_rules(), paint_log()) == CommandResult { exit_code: 1, stdout: expected }
  })
}

test "a bad reading in a log costs only the outputs that depend on it" with scenarios {
  expected = """
    t,stirring,stirring why,defoamer,defoamer why
    a,20.00,speed at 1,,no rule applies
    b,0.00,ease speed at 1/2,0.00200,dose at 1/2
    c,,bad reading: heat,0.00200,dose at 1
    d,,bad reading: foam,,bad reading: foam
    e,,bad reading: heat foam,,bad reading: foam
    f,-20.00,ease at 1,0.00200,dose at 1
    g,0.00,ease speed at 1/2,0.00200,dose at 1/2

    """
  with_tool(() => {
    expect replayed(chained_rules, chained_log) == CommandResult { exit_code: 1, stdout: expected }
  })
}

test "the summary counts each output's and each rule's rows" with scenarios {
  expected = """
    Outputs
      output    set  no rule  bad reading  biggest jump
      stirring  4    1        1            20.00 at 08:05 to -40.00 at 08:20

    Rules
      rule    applied  unknown  peak
      calm    2        1        1/2 at 08:25
      cool    1        1        3/10 at 08:00
      hold    2        1        1/2 at 08:25
      loosen  2        1        3/5 at 08:00
      rescue  1        1        1/1500 at 08:20
      skin    1        1        3/10 at 08:00

    """
  with_tool(() => {
    expect replayed(paint_rules(), paint_log(), "--summary")
      == CommandResult { exit_code: 1, stdout: expected }
  })
}

test "the summary shows a rule that never applied, and an output that never jumped" with scenarios {
  expected = """
    Outputs
      output    set  no rule  bad reading  biggest jump
      stirring  4    0        3            20.00 at a to 0.00 at b
      defoamer  4    1        2            none

    Rules
      rule   applied  unknown  peak
      boil   0        2        never applied
      dose   4        2        1 at c
      ease   4        2        1 at c
      speed  3        3        1 at a
      spot   2        2        1 at f

    """
  with_tool(() => {
    expect replayed(chained_rules, chained_log, "--summary")
      == CommandResult { exit_code: 1, stdout: expected }
  })
}

test "a bad reading that no output depends on leaves the exit code at 0" with scenarios {
  rules = chained_rules.replace("state risk", "state risk\n  idle")
    + "\nrule idle: if spare is on then risk is idle"
  with_tool(() => {
    expect replayed(rules, "t,foam,heat,spare\na,20,50,", each("", "--summary")).exit_code == 0
  })
}

test "a file with no inputs or rules can be replayed" with scenarios {
  rules = "output y from 0 to 1\n on: rises from 0 to 1"
  expected = """
    Outputs
      output  set  no rule  bad reading  biggest jump
      y       0    1        0            none

    Rules
      rule  applied  unknown  peak

    """
  with_tool(() => {
    expect replayed(rules, "t\na")
      == CommandResult { exit_code: 1, stdout: "t,y,y why\na,,no rule applies\n" }
    expect replayed(rules, "t\na", "--summary") == CommandResult { exit_code: 1, stdout: expected }
  })
}

test "replay reads a spreadsheet's export" with scenarios {
  log = "\u{feff}batch,temperature,note, surface ,batch\r\n"
    + "\"B7, \"\"blue\"\"\",20,\"added resin,\r\nthen waited\", 5 ,\"1400\"\r\n\r\nB8,70.0,,60,0"
  expected = """
    batch,stirring,stirring why
    "B7, ""blue""\",20.00,loosen at 1
    B8,-46.00,rescue at 1

    """
  with_tool(() => {
    expect replayed(paint_rules(), log) == CommandResult { stdout: expected }
  })
}

test "a cell is quoted only if it holds a comma or a quote" with scenarios {
  rules = """
    input 6" from 0 to 1
      on: rises from 0 to 1
    output y" from 0 to 3
      on: rises from 0 to 3
    rule "r: if 6" is on then y" is on
    """
  log = `"a,b","6"""` + "\n\" x \",1\n\u{feff}y,\n,0\n"
  expected = [
    `"a,b","y""","y"" why"`,
    ` x ,2.00,"""r at 1"`,
    "\u{feff}" + `y,,"bad reading: 6"""`,
    ",,no rule applies\n",
  ]
  with_tool(() => {
    expect replayed(rules, log) == CommandResult { exit_code: 1, stdout: expected.join("\n") }
  })
}

test "a mistake in a log is refused with its place, and no row is printed" with scenarios {
  with_tool(() => {
    expect replayed(paint_rules(), "time,batch,Surface,temperature\n08:00,1240,11,41\n")
      == refused("log.csv:1: there's no column for `surface`")
    expect replayed(
      paint_rules(),
      "time,batch,surface,temperature\n08:00,1240,11,41\n\n08:05,1240,11\n08:10,1240,11,41\n",
    ) == refused("log.csv:4: the row has 3 cells, but the heading has 4")
    expect run_command("replay paint.rules none.csv") == refused("none.csv: no such file or folder")
    write_file("latin.csv", concat([paint_log(), [0xb0]]))
    expect run_command("replay paint.rules latin.csv") == refused("latin.csv: it isn't UTF-8 text")
  })
}

test "ditto marks are refused, and don't swallow a row" with scenarios {
  log = """
    time,note,batch,temperature,surface
    a,",1500,20,45
    b,",1500,20,5

    """
  with_tool(() => {
    expect replayed(paint_rules(), log, each("", "--summary"))
      == refused("log.csv:2: a quote isn't closed on its line, and may be a ditto mark")
  })
}

test "joined logs are refused at a heading that moves the inputs" with scenarios {
  log = """
    time,batch,surface,temperature
    a,1240,11,41
    time,batch,temperature,surface
    b,1240,41,11

    """
  with_tool(() => {
    expect replayed(paint_rules(), log, each("", "--summary"))
      == refused("log.csv:3: a second heading has `surface` in a different column")
  })
}

test "sound notes are accepted, and so is a second heading that moves no input" with scenarios {
  log = """
    time,note,batch,temperature,surface
    a,",",1500,20,45
    b,"Lid off,
    then on",1500,20,5
    time,remark,batch, temperature ,surface
    c,surface,1240,41,11

    """
  expected = """
    time,stirring,stirring why
    a,-46.00,rescue at 1
    b,20.00,loosen at 1
    time,,bad reading: batch surface temperature
    c,2.44,loosen at 3/5

    """
  with_tool(() => {
    expect replayed(paint_rules(), log) == CommandResult { exit_code: 1, stdout: expected }
  })
}

test "a mistake in the rules is reported before one in the log" with scenarios {
  rules = paint_rules_without("skin")
  with_tool(() => {
    expected = refused("a.rules:33: no rule concludes `skinning is likely`")
    expect replayed(rules, "time,batch\n", each("", "--summary")) == expected
    expect run_command("replay a.rules none.csv") == expected
  })
}

// This takes up lines 1 to 3.
const gauge = """
  input level from 0 to 10
    low: falls from 0 to 10
    high: rises from 0 to 10
  """

fn speed_rules(step: Str) -> Text {
  """
    {gauge}
    output speed in rpm from 0 to 20 in steps of {step}
      slow: rises from 0 to 1, falls from 9 to 10
      fast: rises from 10 to 11, falls from 19 to 20
    rule ease: if level is low then speed is slow
    """
}

test "every command refuses a wrong step, with its line" with scenarios {
  command = each("advise a.rules level=3", "gaps a.rules", "replay a.rules log.csv")
  with_tool(() => {
    write_file("log.csv", "time,level\nt1,3\n")
    write_file("a.rules", speed_rules("0"))
    expect run_command(command) == refused("a.rules:4: a step has to be above zero")
    write_file("a.rules", speed_rules("25").replace("from 0 to 20", "from 1 to 20"))
    expect run_command(command)
      == refused("a.rules:4: no multiple of 25 is in the range, which is 1 to 20")
    stepped_input =
      speed_rules("5").replace("level from 0 to 10", "level from 0 to 10 in steps of 1")
    write_file("a.rules", "# The gauge.\n{stepped_input}")
    expect run_command(command)
      == refused("a.rules:2: expected the end of the line, but found `in`")
  })
}

test "a step changes no gap" with scenarios {
  expected = """
    No rule applies to speed in these conditions:
      sample    stands for
      level=10  level = 10

    """
  with_tool(() => {
    write_file("a.rules", speed_rules("5"))
    expect run_command("gaps a.rules") == CommandResult { exit_code: 1, stdout: expected }
  })
}

fn stepped_paint_rules(step: Str) -> Text {
  paint_rules().replace("from -60 to 60", "from -60 to 60 in steps of {step}")
}

test "advise gives the nearest step, and shows the exact balance point" with scenarios {
  expected = """
    Settings
      stirring  2.5 rpm (nearest step to 100/41)

    Rule strengths
      loosen  ██████░░░░  3/5   stirring is a little faster
      calm    ████░░░░░░  2/5   stirring is a little slower
      hold    ████░░░░░░  2/5   stirring is unchanged
      cool    ███░░░░░░░  3/10  stirring is a little slower
      skin    ███░░░░░░░  3/10  skinning is likely
      rescue  ░░░░░░░░░░  0     stirring is much slower

    Readings
      batch        1240 cP  2/5 normal, 3/5 thick
      surface      11 mm    3/5 barely foaming, 2/5 frothy
      temperature  41 °C    3/10 warm

    """
  with_tool(() => {
    write_file("a.rules", stepped_paint_rules("2.5"))
    expect run_command("advise a.rules batch=1240 surface=11 temperature=41")
      == CommandResult { stdout: expected }
  })
}

test "a tie between two steps goes toward zero, and a near tie doesn't" with scenarios {
  rules = """
    {gauge}
    output up from -20 to 20 in steps of 5
      some: rises from 5 to 7, falls from 8 to 10
    output down from -20 to 20 in steps of 5
      some: rises from -10 to -8, falls from -7 to -5
    output still from -20 to 20 in steps of 5
      some: rises from -5 to -3, falls from -2 to 0
    output past from -20 to 20 in steps of 5
      some: rises from 5 to 7, falls from 8 to 10
      more: rises from 10 to 11, falls from 11 to 12
    rule main: if level is low then up is some and down is some and still is some and past is some
    rule faint: if level is high then past is more
    """
  expected = """
    Settings
      up     5 (nearest step to 15/2)
      down   -5 (nearest step to -15/2)
      still  0 (nearest step to -5/2)
      past   10 (nearest step to 45921326/6122653)

    Rule strengths
      main   ██████████  9999/10000  up is some and down is some and still is some and past is some
      faint  █░░░░░░░░░  1/10000     past is more

    Readings
      level  0.001  9999/10000 low, 1/10000 high

    """
  with_tool(() => {
    write_file("a.rules", rules)
    expect run_command("advise a.rules level=0.001") == CommandResult { stdout: expected }
  })
}

test "each output has its own step, or none" with scenarios {
  rules = """
    {gauge}
    output dose in kg from 0 to 2 in steps of 0.250
      small: rises from 0.125 to 0.5, falls from 0.5 to 1.125
    output speed in rpm from 12 to 98 in steps of 5
      middling: rises from 40 to 56, falls from 56 to 72
    output cooling in % from 0 to 100
      some: rises from 10 to 20, falls from 20 to 40
    output vent from 0 to 90 in steps of 15
      open: rises from 30 to 60
    rule feed: if level is high then dose is small and speed is middling and cooling is some
    rule air: if level is low then vent is open
    """
  expected = """
    Settings
      dose     0.50 kg (nearest step to 7/12)
      speed    55 rpm (nearest step to 56)
      cooling  23.33 % (exactly 70/3)
      vent     no setting, because no rule applies

    Rule strengths
      feed  ██████████  1  dose is small and speed is middling and cooling is some
      air   ░░░░░░░░░░  0  vent is open

    Readings
      level  10  1 high

    """
  with_tool(() => {
    write_file("a.rules", rules)
    expect run_command("advise a.rules level=10")
      == CommandResult { exit_code: 1, stdout: expected }
  })
}

test "a setting stays in its range, though a step outside is nearer" with scenarios {
  rules = """
    {gauge}
    output speed from 12 to 98 in steps of 5
      least: falls from 12 to 12.6
      most: rises from 97.4 to 98
    rule ease: if level is low then speed is least
    rule push: if level is high then speed is most
    """
  with_tool(() => {
    expect replayed(rules, "t,level\na,0\nb,10")
      == CommandResult { stdout: "t,speed,speed why\na,15,ease at 1\nb,95,push at 1\n" }
    expect run_command("advise a.rules level=0").stdout.lines()[1]
      == "  speed  15 (nearest step to 61/5)"
  })
}

test "replay prints stepped settings in its rows" with scenarios {
  log = """
    time,batch,surface,temperature
    08:00,1240,11,41
    08:05,1500,19.9,20
    08:10,1500,22,20
    08:15,,11,41
    08:20,1500,25.01,20
    08:25,700,12.5,30

    """
  expected = """
    time,stirring,stirring why
    08:00,0,loosen at 3/5
    08:05,20,loosen at 1/150
    08:10,,no rule applies
    08:15,,bad reading: batch
    08:20,-40,rescue at 1/1500
    08:25,-10,calm hold at 1/2

    """
  with_tool(() => {
    expect replayed(stepped_paint_rules("5"), log)
      == CommandResult { exit_code: 1, stdout: expected }
  })
}

test "the biggest jump is between stepped settings, and none if the dial never moves"
    with scenarios {
  rules = """
    {gauge}
    output speed in rpm from 0 to 20 in steps of 5
      slow: rises from 0 to 1, falls from 9 to 10
      fast: rises from 10 to 11, falls from 19 to 20
    output coarse in rpm from 0 to 30 in steps of 10
      slow: rises from 0 to 1, falls from 9 to 10
      fast: rises from 10 to 11, falls from 19 to 20
    rule ease: if level is low then speed is slow and coarse is slow
    rule push: if level is high then speed is fast and coarse is fast
    """
  expected = """
    Outputs
      output  set  no rule  bad reading  biggest jump
      speed   4    0        1            10 at t2 to 15 at t4
      coarse  4    0        1            none

    Rules
      rule  applied  unknown  peak
      ease  4        1        7/10 at t1
      push  4        1        4/5 at t4

    """
  with_tool(() => {
    expect replayed(rules, "time,level\nt1,3\nt2,7\nt3,\nt4,8\nt5,7\n", "--summary")
      == CommandResult { exit_code: 1, stdout: expected }
  })
}

test "lost output has its own exit code" with scenarios {
  with_tool(() => {
    write_file("log.csv", paint_log())
    process = start_command(
      each("advise paint.rules batch=1500 surface=2 temperature=45", "replay paint.rules log.csv")
    )
    process.close_output()
    expect process.wait_for_exit(1m) == 3
  })
}
