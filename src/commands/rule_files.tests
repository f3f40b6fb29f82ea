// Which rule files the commands accept, and how they refuse the others.
import server/scenarios { CommandResult, run_command, write_file }
import ../helpers { paint_log, paint_rules, paint_rules_without }
import ./tool { paint_commands, refused, with_tool }

// This takes up lines 1 to 8. No test has a rule about `risk is low`, which needs none.
const tank = """
  input batch in cP from 0 to 2000
    thick: rises from 1000 to 1400
  state risk
    high
    low
  output stirring in rpm from -60 to 60
    slower: rises from -40 to -20, falls from -20 to 0
    faster: rises from 0 to 20, falls from 20 to 40
  """

// This takes up lines 1 to 8.
const two_states = """
  input batch from 0 to 2000
    thick: rises from 1000 to 1400
  state risk
    high
  state flow
    sluggish
  output stirring from -60 to 60
    slower: falls from -20 to 0
  """

// Ends with the word `frothy`, on line 5.
const foam = """
  output stirring in rpm from -60 to 60
    slower: rises from -40 to -20, falls from -20 to 0
    faster: rises from 0 to 20, falls from 20 to 40
  input surface in mm from 0 to 60
    frothy: rises from 5 to 20
  """

test "every command refuses a file that has lost the rule that concludes a state" with scenarios {
  with_tool(() => {
    write_file("paint.rules", paint_rules_without("skin"))
    write_file("log.csv", paint_log())
    expect run_command(each(paint_commands))
      == refused("paint.rules:33: no rule concludes `skinning is likely`")
  })
}

test "every command refuses a file that has lost the rule that acts on a state" with scenarios {
  with_tool(() => {
    write_file("paint.rules", paint_rules_without("cool"))
    write_file("log.csv", paint_log())
    expect run_command(each(paint_commands)) == refused("paint.rules:33: no rule tests `skinning`")
  })
}

test "a state's word can be tested only once a rule concludes it" with scenarios {
  rules = "{tank}\nrule go: if risk is not high then stirring is faster\n"
  expected = """
    Settings
      stirring  20.00 rpm (exactly 20)

    Rule strengths
      go    ████████░░  3/4  stirring is faster
      spot  ███░░░░░░░  1/4  risk is high

    Readings
      batch  1100 cP  1/4 thick

    """
  with_tool(() => {
    write_file("tank.rules", rules)
    expect run_command("advise tank.rules batch=1200")
      == refused("tank.rules:9: no rule concludes `risk is high`")
    write_file("tank.rules", "{rules}rule spot: if batch is thick then risk is high\n")
    expect run_command("advise tank.rules batch=1100") == CommandResult { stdout: expected }
  })
}

test "an output's word needs a rule too, if it's tested" with scenarios {
  rule = "rule go: if batch is thick or stirring is slower then stirring is faster"
  with_tool(() => {
    write_file("tank.rules", "{tank}\n{rule}")
    expect run_command("gaps tank.rules")
      == refused("tank.rules:9: no rule concludes `stirring is slower`")
  })
}

test "a word with no rule is reported ahead of an earlier state with no test" with scenarios {
  rules = """
    {two_states}
    rule spot: if batch is thick then risk is high
    rule ease: if flow is sluggish then stirring is slower
    """
  with_tool(() => {
    write_file("tank.rules", rules)
    expect run_command("gaps tank.rules")
      == refused("tank.rules:10: no rule concludes `flow is sluggish`")
  })
}

test "a circle is reported ahead of either missing half of a chain" with scenarios {
  rules = """
    {two_states}
    rule spot: if flow is sluggish then risk is high
    rule ease: if stirring is slower then stirring is slower
    """
  circle = "`stirring is slower` depends on `stirring is slower`"
  with_tool(() => {
    write_file("tank.rules", rules)
    expect run_command("advise tank.rules batch=1200")
      == refused("tank.rules:10: the rules go in a circle: {circle}")
  })
}

test "an invisible character is refused, with its line and its code" with scenarios {
  twin = """
      frothy\u{200b}: falls from 5 to 20
    rule calm: if surface is frothy\u{200b} then stirring is slower
    """
  with_tool(() => {
    write_file("tank.rules", "{foam}\n{twin}")
    expect run_command("advise tank.rules surface=2")
      == refused("tank.rules:6: the line has an invisible character, U+200B")
    write_file(
      "tank.rules",
      "{foam}\nrule ca\u{ad}lm: if surface is frothy then stirring is slower",
    )
    expect run_command("gaps tank.rules")
      == refused("tank.rules:6: the line has an invisible character, U+00AD")
  })
}

test "a file may have one byte-order mark, and invisible characters in comments" with scenarios {
  rules = """
    \u{feff}# Pasted from the hand\u{ad}book.\u{200b}
    {foam}
    rule calm: if surface is frothy then stirring is slower
    """
  expected = """
    Settings
      stirring  -20.00 rpm (exactly -20)

    Rule strengths
      calm  ██░░░░░░░░  1/5  stirring is slower

    Readings
      surface  8 mm  1/5 frothy

    """
  with_tool(() => {
    write_file("tank.rules", rules)
    expect run_command("advise tank.rules surface=8") == CommandResult { stdout: expected }
    write_file("tank.rules", "\u{feff}{rules}")
    expect run_command("advise tank.rules surface=8")
      == refused("tank.rules:1: the line has an invisible character, U+FEFF")
  })
}

test "every command refuses a # in a word, which would drop half of a condition" with scenarios {
  rules = paint_rules()
    .replace("likely then", "likely and surface is frothy\n  then")
    .replace("likely", "likely in tank #1")
  with_tool(() => {
    write_file("paint.rules", rules)
    write_file("log.csv", paint_log())
    expect run_command(each(paint_commands))
      == refused("paint.rules:17: a `#` starts a comment, and needs a space on each side")
  })
}

test "clear comments are accepted, and so are a partly tested state and an unused one"
    with scenarios {
  rules = """
    #Tank #1
    input batch in cP from 0 to 2000 # Gauge #2.
      thick: rises from 1000 to 1400 #
      #thin: falls from 400 to 800
    state risk\t#\tOnly one word is tested.
      high
      low
    state spare
      on
    output stirring in rpm from -60 to 60
      slower: rises from -40 to -20, falls from -20 to 0
    rule spot: if batch is thick then risk is high
    rule clear: if batch is not thick then risk is low
    rule ease: if risk is high then stirring is slower
    """
  expected = """
    Settings
      stirring  -20.00 rpm (exactly -20)

    Rule strengths
      clear  ████████░░  3/4  risk is low
      ease   ███░░░░░░░  1/4  stirring is slower
      spot   ███░░░░░░░  1/4  risk is high

    Readings
      batch  1100 cP  1/4 thick

    """
  with_tool(() => {
    write_file("tank.rules", rules)
    expect run_command("advise tank.rules batch=1100") == CommandResult { stdout: expected }
  })
}
