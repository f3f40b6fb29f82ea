// What each command does with an output that has a step.
import server/scenarios { CommandResult, run_command, write_file }
import ../helpers { paint_rules }
import ./tool { refused, replayed, with_tool }

// This takes up lines 1 to 3.
const gauge = """
  input level from 0 to 10
    low: falls from 0 to 10
    high: rises from 0 to 10
  """

fn speed_rules(step: Str) -> Text {
  """
    {gauge}
    output speed in rpm from 0 to 20 in steps of {step}
      slow: rises from 0 to 1, falls from 9 to 10
      fast: rises from 10 to 11, falls from 19 to 20
    rule ease: if level is low then speed is slow
    """
}

fn stepped_paint_rules(step: Str) -> Text {
  paint_rules().replace("from -60 to 60", "from -60 to 60 in steps of {step}")
}

test "every command refuses a wrong step, with its line" with scenarios {
  command = each("advise a.rules level=3", "gaps a.rules", "replay a.rules log.csv")
  with_tool(() => {
    write_file("log.csv", "time,level\nt1,3\n")
    write_file("a.rules", speed_rules("0"))
    expect run_command(command) == refused("a.rules:4: a step has to be above zero")
    write_file("a.rules", speed_rules("25").replace("from 0 to 20", "from 1 to 20"))
    expect run_command(command)
      == refused("a.rules:4: no multiple of 25 is in the range, which is 1 to 20")
    stepped_input =
      speed_rules("5").replace("level from 0 to 10", "level from 0 to 10 in steps of 1")
    write_file("a.rules", "# The gauge.\n{stepped_input}")
    expect run_command(command)
      == refused("a.rules:2: expected the end of the line, but found `in`")
  })
}

test "a step changes no gap" with scenarios {
  expected = """
    No rule applies to speed in these conditions:
      sample    stands for
      level=10  level = 10

    """
  with_tool(() => {
    write_file("a.rules", speed_rules("5"))
    expect run_command("gaps a.rules") == CommandResult { exit_code: 1, stdout: expected }
  })
}

test "advise gives the nearest step, and shows the exact balance point" with scenarios {
  expected = """
    Settings
      stirring  2.5 rpm (nearest step to 100/41)

    Rule strengths
      loosen  ██████░░░░  3/5   stirring is a little faster
      calm    ████░░░░░░  2/5   stirring is a little slower
      hold    ████░░░░░░  2/5   stirring is unchanged
      cool    ███░░░░░░░  3/10  stirring is a little slower
      skin    ███░░░░░░░  3/10  skinning is likely
      rescue  ░░░░░░░░░░  0     stirring is much slower

    Readings
      batch        1240 cP  2/5 normal, 3/5 thick
      surface      11 mm    3/5 barely foaming, 2/5 frothy
      temperature  41 °C    3/10 warm

    """
  with_tool(() => {
    write_file("a.rules", stepped_paint_rules("2.5"))
    expect run_command("advise a.rules batch=1240 surface=11 temperature=41")
      == CommandResult { stdout: expected }
  })
}

test "a tie between two steps goes toward zero, and a near tie doesn't" with scenarios {
  rules = """
    {gauge}
    output up from -20 to 20 in steps of 5
      some: rises from 5 to 7, falls from 8 to 10
    output down from -20 to 20 in steps of 5
      some: rises from -10 to -8, falls from -7 to -5
    output still from -20 to 20 in steps of 5
      some: rises from -5 to -3, falls from -2 to 0
    output past from -20 to 20 in steps of 5
      some: rises from 5 to 7, falls from 8 to 10
      more: rises from 10 to 11, falls from 11 to 12
    rule main: if level is low then up is some and down is some and still is some and past is some
    rule faint: if level is high then past is more
    """
  expected = """
    Settings
      up     5 (nearest step to 15/2)
      down   -5 (nearest step to -15/2)
      still  0 (nearest step to -5/2)
      past   10 (nearest step to 45921326/6122653)

    Rule strengths
      main   ██████████  9999/10000  up is some and down is some and still is some and past is some
      faint  █░░░░░░░░░  1/10000     past is more

    Readings
      level  0.001  9999/10000 low, 1/10000 high

    """
  with_tool(() => {
    write_file("a.rules", rules)
    expect run_command("advise a.rules level=0.001") == CommandResult { stdout: expected }
  })
}

test "each output has its own step, or none" with scenarios {
  rules = """
    {gauge}
    output dose in kg from 0 to 2 in steps of 0.250
      small: rises from 0.125 to 0.5, falls from 0.5 to 1.125
    output speed in rpm from 12 to 98 in steps of 5
      middling: rises from 40 to 56, falls from 56 to 72
    output cooling in % from 0 to 100
      some: rises from 10 to 20, falls from 20 to 40
    output vent from 0 to 90 in steps of 15
      open: rises from 30 to 60
    rule feed: if level is high then dose is small and speed is middling and cooling is some
    rule air: if level is low then vent is open
    """
  expected = """
    Settings
      dose     0.50 kg (nearest step to 7/12)
      speed    55 rpm (nearest step to 56)
      cooling  23.33 % (exactly 70/3)
      vent     no setting, because no rule applies

    Rule strengths
      feed  ██████████  1  dose is small and speed is middling and cooling is some
      air   ░░░░░░░░░░  0  vent is open

    Readings
      level  10  1 high

    """
  with_tool(() => {
    write_file("a.rules", rules)
    expect run_command("advise a.rules level=10")
      == CommandResult { exit_code: 1, stdout: expected }
  })
}

test "a setting stays in its range, though a step outside is nearer" with scenarios {
  rules = """
    {gauge}
    output speed from 12 to 98 in steps of 5
      least: falls from 12 to 12.6
      most: rises from 97.4 to 98
    rule ease: if level is low then speed is least
    rule push: if level is high then speed is most
    """
  with_tool(() => {
    expect replayed(rules, "t,level\na,0\nb,10")
      == CommandResult { stdout: "t,speed,speed why\na,15,ease at 1\nb,95,push at 1\n" }
    expect run_command("advise a.rules level=0").stdout.lines()[1]
      == "  speed  15 (nearest step to 61/5)"
  })
}

test "replay prints stepped settings in its rows" with scenarios {
  log = """
    time,batch,surface,temperature
    08:00,1240,11,41
    08:05,1500,19.9,20
    08:10,1500,22,20
    08:15,,11,41
    08:20,1500,25.01,20
    08:25,700,12.5,30

    """
  expected = """
    time,stirring,stirring why
    08:00,0,loosen at 3/5
    08:05,20,loosen at 1/150
    08:10,,no rule applies
    08:15,,bad reading: batch
    08:20,-40,rescue at 1/1500
    08:25,-10,calm hold at 1/2

    """
  with_tool(() => {
    expect replayed(stepped_paint_rules("5"), log)
      == CommandResult { exit_code: 1, stdout: expected }
  })
}

test "the biggest jump is between stepped settings, and none if the dial never moves"
    with scenarios {
  rules = """
    {gauge}
    output speed in rpm from 0 to 20 in steps of 5
      slow: rises from 0 to 1, falls from 9 to 10
      fast: rises from 10 to 11, falls from 19 to 20
    output coarse in rpm from 0 to 30 in steps of 10
      slow: rises from 0 to 1, falls from 9 to 10
      fast: rises from 10 to 11, falls from 19 to 20
    rule ease: if level is low then speed is slow and coarse is slow
    rule push: if level is high then speed is fast and coarse is fast
    """
  expected = """
    Outputs
      output  set  no rule  bad reading  biggest jump
      speed   4    0        1            10 at t2 to 15 at t4
      coarse  4    0        1            none

    Rules
      rule  applied  unknown  peak
      ease  4        1        7/10 at t1
      push  4        1        4/5 at t4

    """
  with_tool(() => {
    expect replayed(rules, "time,level\nt1,3\nt2,7\nt3,\nt4,8\nt5,7\n", "--summary")
      == CommandResult { exit_code: 1, stdout: expected }
  })
}
