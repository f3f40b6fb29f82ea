// What `advise` prints, for outputs with no step.
import server/scenarios { CommandResult, run_command, write_file }
import ./tool { refused, with_tool }

test "advise prints the settings, the rules' strengths and the readings" with scenarios {
  expected = """
    Settings
      stirring  2.86 rpm (exactly 20/7)

    Rule strengths
      loosen  ██████████  1    stirring is a little faster
      cool    █████░░░░░  1/2  stirring is a little slower
      skin    █████░░░░░  1/2  skinning is likely
      calm    ░░░░░░░░░░  0    stirring is a little slower
      hold    ░░░░░░░░░░  0    stirring is unchanged
      rescue  ░░░░░░░░░░  0    stirring is much slower

    Readings
      batch        1500 cP  1 thick
      surface      2.5 mm   1 barely foaming
      temperature  45 °C    1/2 warm

    """
  with_tool(() => {
    expect run_command("advise paint.rules batch=1500 surface=2.50 temperature=45")
      == CommandResult { stdout: expected }
  })
}

test "an output that no rule applies to gets no setting, and the others still do" with scenarios {
  rules = """
    input heat from -10 to 10
      cold: falls from -10 to 0
    output fan from 0 to 0.003
      on: rises from 0 to 0.003
    output pump from 0 to 1
      on: rises from 0 to 1
    rule a: if heat is cold then pump is on
    rule b: if heat is not cold then fan is on
    """
  expected = """
    Settings
      fan   0.00200 (exactly 1/500)
      pump  no setting, because no rule applies

    Rule strengths
      b  ██████████  1  fan is on
      a  ░░░░░░░░░░  0  pump is on

    Readings
      heat  0  none of its words

    """
  with_tool(() => {
    write_file("two.rules", rules)
    expect run_command("advise two.rules heat=0")
      == CommandResult { exit_code: 1, stdout: expected }
  })
}

test "a small dose isn't printed as zero" with scenarios {
  rules = """
    input surface in mm from 0 to 60
      frothy: rises from 5 to 20
    output defoamer in L from 0.000 to 1.000
      a drop: rises from 0.001 to 0.002, falls from 0.002 to 0.003
    rule dose: if surface is frothy then defoamer is a drop
    """
  expected = """
    Settings
      defoamer  0.00200 L (exactly 1/500)

    Rule strengths
      dose  ██████████  1  defoamer is a drop

    Readings
      surface  20 mm  1 frothy

    """
  with_tool(() => {
    write_file("tank.rules", rules)
    expect run_command("advise tank.rules surface=20") == CommandResult { stdout: expected }
  })
}

test "each output has its own places, and a word that doesn't apply counts" with scenarios {
  rules = """
    input surface in mm from 0 to 60
      frothy: rises from 5 to 20
    output defoamer in L from 0 to 10
      a drop: falls from 0 to 0.500
      plenty: rises from 6 to 10
    output stirring in rpm from -60 to 60
      slower: rises from -40 to -20, falls from -20 to 0
      faster: rises from 0 to 20, falls from 20 to 40
    rule dose: if surface is frothy then defoamer is plenty and stirring is slower
    """
  expected = """
    Settings
      defoamer  8.667 L (exactly 26/3)
      stirring  -20.00 rpm (exactly -20)

    Rule strengths
      dose  ██████████  1  defoamer is plenty and stirring is slower

    Readings
      surface  20 mm  1 frothy

    """
  with_tool(() => {
    write_file("tank.rules", rules)
    expect run_command("advise tank.rules surface=20") == CommandResult { stdout: expected }
  })
}

test "a tie rounds to the even digit, and zero has no minus sign" with scenarios {
  rules = """
    input -dp from 0 to 10
      high: rises from 0 to 10
    input foam from 0 to 10
      low: falls from 1 to 3
      high: rises from 6 to 8
    input heat from 0 to 10
      warm: rises from 2 to 4
    output down from 0 to 20
      some: rises from 0 to 2, falls from 3 to 7
    output up from 0 to 20
      some: rises from 0 to 5, falls from 10 to 11
    output trim from -20 to 20
      level: rises from -10 to 0, falls from 0 to 10
      less: rises from -12 to -11, falls from -11 to -10
    rule main: if heat is warm then down is some and up is some and trim is level
    rule faint: if -dp is high then trim is less
    """
  expected = """
    Settings
      down  3.12 (exactly 25/8)
      up    6.38 (exactly 51/8)
      trim  0.00 (exactly -21989/10001999)

    Rule strengths
      main   ██████████  1       down is some and up is some and trim is level
      faint  █░░░░░░░░░  1/1000  trim is less

    Readings
      -dp   0.01  1/1000 high
      foam  4.5   none of its words
      heat  5     1 warm

    """
  with_tool(() => {
    write_file("a.rules", rules)
    expect run_command("advise a.rules -- -dp=0.010 heat=+5 foam=4.5")
      == CommandResult { stdout: expected }
  })
}

test "a reading just outside its range is refused" with scenarios {
  with_tool(() => {
    expect run_command("advise paint.rules batch=2000.001 surface=11 temperature=41")
      == refused("`batch` is 2000.001, outside its range of 0 to 2000")
  })
}
