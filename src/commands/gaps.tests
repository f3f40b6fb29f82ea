// What `gaps` prints.
import server/scenarios { CommandResult, run_command, write_file }
import ../helpers { paint_rules }
import ../printout { squeezed }
import ./tool { with_tool }

test "gaps lists a sample of each uncovered region" with scenarios {
  expected = """
    No rule applies to stirring in these conditions:
      sample                                    stands for
      batch=1700 surface=22.5 temperature=22.5  batch >= 1400, 20 <= surface <= 25, temperature <= 35

    """
  with_tool(() => {
    expect run_command("gaps paint.rules") == CommandResult { exit_code: 1, stdout: expected }
    expect run_command("advise paint.rules batch=1700 surface=22.5 temperature=22.5").exit_code == 1

    mend = "rule wait: if batch is thick and surface is frothy then stirring is unchanged"
    write_file("mended.rules", paint_rules() + mend)
    expect run_command("gaps mended.rules")
      == CommandResult { stdout: "Some rule applies to stirring in every condition.\n" }
  })
}

test "gaps finds even a single point, and treats each output apart" with scenarios {
  rules = """
    input x from 0 to 10
      low: falls from 1 to 3.001
      high: rises from 3.001 to 9
    output point from 0 to 1
      on: rises from 0 to 1
    output ends from 0 to 1
      on: rises from 0 to 1
    output unused from 0 to 1
      on: rises from 0 to 1
    rule a: if x is low or x is high then point is on
    rule b: if x is high and x is not high then ends is on
    """
  expected = """
    No rule applies to point in these conditions:
      sample   stands for
      x=3.001  x = 3.001

    No rule applies to ends in these conditions:
      sample    stands for
      x=1.5005  x <= 3.001
      x=9.5     x >= 9

    No rule applies to unused in these conditions:
      sample  stands for
      x=5     all readings

    """
  with_tool(() => {
    write_file("three.rules", rules)
    expect run_command("gaps three.rules") == CommandResult { exit_code: 1, stdout: expected }
  })
}

test "a sample that begins with a dash is passed after --" with scenarios {
  rules = """
    input -x from 0 to 9
      high: rises from 2 to 8
    output y from 0 to 1
      more: rises from 0 to 1
    rule r: if -x is high then y is more
    """
  with_tool(() => {
    write_file("dash.rules", rules)
    expect squeezed(run_command("gaps dash.rules").stdout).last() == "-x=1 -x <= 2"
    expect run_command("advise dash.rules -x=1").exit_code == 2
    expect run_command("advise dash.rules -- -x=1").exit_code == 1
  })
}

test "stretches of an input stay apart unless all their later gaps are the same" with scenarios {
  rules = """
    input x from 0 to 10
      high: rises from 5 to 6
    input y from 0 to 10
      mid: rises from 3 to 4, falls from 6 to 7
      high: rises from 6 to 7
    output stirring from 0 to 1
      up: rises from 0 to 1
    output cooling from 0 to 1
      on: rises from 0 to 1
    output vent from 0 to 1
      open: rises from 0 to 1
    rule a: if y is mid then stirring is up
    rule b: if x is high and y is high then stirring is up
    rule c: if x is high or x is not high then cooling is on
    """
  expected = """
    No rule applies to stirring in these conditions:
      sample       stands for
      x=2.5 y=1.5  x <= 5, y <= 3
      x=2.5 y=8.5  x <= 5, y >= 7
      x=7.5 y=1.5  x > 5, y <= 3

    Some rule applies to cooling in every condition.

    No rule applies to vent in these conditions:
      sample   stands for
      x=5 y=5  all readings

    """
  with_tool(() => {
    write_file("a.rules", rules)
    expect run_command("gaps a.rules") == CommandResult { exit_code: 1, stdout: expected }
  })
}
