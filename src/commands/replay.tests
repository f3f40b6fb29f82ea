// What `replay` prints, as rows and as a summary.
import server/scenarios { CommandResult }
import ../helpers { chained_rules, paint_log, paint_rules }
import ./tool { replayed, with_tool }

const chained_log = """
  t,foam,heat,spare
  a,10,40,0
  b,20,50,NaN
  c,30,,1
  d,1e1,40,1
  e,-0.1,100.1,
  f,30,60,1
  g,20,40,0

  """

test "replay prints each row's setting, and why" with scenarios {
  expected = """
    time,stirring,stirring why
    08:00,2.44,loosen at 3/5
    08:05,20.00,loosen at 1/150
    08:10,,no rule applies
    08:15,,bad reading: batch surface
    08:20,-40.00,rescue at 1/1500
    08:25,-11.93,calm hold at 1/2

    """
  with_tool(() => {
    expect replayed(paint_rules(), paint_log()) == CommandResult { exit_code: 1, stdout: expected }
  })
}

test "a bad reading in a log costs only the outputs that depend on it" with scenarios {
  expected = """
    t,stirring,stirring why,defoamer,defoamer why
    a,20.00,speed at 1,,no rule applies
    b,0.00,ease speed at 1/2,0.00200,dose at 1/2
    c,,bad reading: heat,0.00200,dose at 1
    d,,bad reading: foam,,bad reading: foam
    e,,bad reading: heat foam,,bad reading: foam
    f,-20.00,ease at 1,0.00200,dose at 1
    g,0.00,ease speed at 1/2,0.00200,dose at 1/2

    """
  with_tool(() => {
    expect replayed(chained_rules, chained_log) == CommandResult { exit_code: 1, stdout: expected }
  })
}

test "the summary counts each output's and each rule's rows" with scenarios {
  expected = """
    Outputs
      output    set  no rule  bad reading  biggest jump
      stirring  4    1        1            20.00 at 08:05 to -40.00 at 08:20

    Rules
      rule    applied  unknown  peak
      calm    2        1        1/2 at 08:25
      cool    1        1        3/10 at 08:00
      hold    2        1        1/2 at 08:25
      loosen  2        1        3/5 at 08:00
      rescue  1        1        1/1500 at 08:20
      skin    1        1        3/10 at 08:00

    """
  with_tool(() => {
    expect replayed(paint_rules(), paint_log(), "--summary")
      == CommandResult { exit_code: 1, stdout: expected }
  })
}

test "the summary shows a rule that never applied, and an output that never jumped" with scenarios {
  expected = """
    Outputs
      output    set  no rule  bad reading  biggest jump
      stirring  4    0        3            20.00 at a to 0.00 at b
      defoamer  4    1        2            none

    Rules
      rule   applied  unknown  peak
      boil   0        2        never applied
      dose   4        2        1 at c
      ease   4        2        1 at c
      speed  3        3        1 at a
      spot   2        2        1 at f

    """
  with_tool(() => {
    expect replayed(chained_rules, chained_log, "--summary")
      == CommandResult { exit_code: 1, stdout: expected }
  })
}

test "a bad reading that no output depends on leaves the exit code at 0" with scenarios {
  rules = chained_rules.replace("state risk", "state risk\n  idle")
    + "\nrule idle: if spare is on then risk is idle"
  with_tool(() => {
    expect replayed(rules, "t,foam,heat,spare\na,20,50,", each("", "--summary")).exit_code == 0
  })
}

test "a file with no inputs or rules can be replayed" with scenarios {
  rules = "output y from 0 to 1\n on: rises from 0 to 1"
  expected = """
    Outputs
      output  set  no rule  bad reading  biggest jump
      y       0    1        0            none

    Rules
      rule  applied  unknown  peak

    """
  with_tool(() => {
    expect replayed(rules, "t\na")
      == CommandResult { exit_code: 1, stdout: "t,y,y why\na,,no rule applies\n" }
    expect replayed(rules, "t\na", "--summary") == CommandResult { exit_code: 1, stdout: expected }
  })
}

test "a cell is quoted only if it holds a comma or a quote" with scenarios {
  rules = """
    input 6" from 0 to 1
      on: rises from 0 to 1
    output y" from 0 to 3
      on: rises from 0 to 3
    rule "r: if 6" is on then y" is on
    """
  log = `"a,b","6"""` + "\n\" x \",1\n\u{feff}y,\n,0\n"
  expected = [
    `"a,b","y""","y"" why"`,
    ` x ,2.00,"""r at 1"`,
    "\u{feff}" + `y,,"bad reading: 6"""`,
    ",,no rule applies\n",
  ]
  with_tool(() => {
    expect replayed(rules, log) == CommandResult { exit_code: 1, stdout: expected.join("\n") }
  })
}
