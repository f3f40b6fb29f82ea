// Which logs `replay` accepts, and how it refuses the others.
import server/scenarios { CommandResult, run_command, write_file }
import ../helpers { paint_log, paint_rules, paint_rules_without }
import ./tool { refused, replayed, with_tool }

test "replay reads a spreadsheet's export" with scenarios {
  log = "\u{feff}batch,temperature,note, surface ,batch\r\n"
    + "\"B7, \"\"blue\"\"\",20,\"added resin,\r\nthen waited\", 5 ,\"1400\"\r\n\r\nB8,70.0,,60,0"
  expected = """
    batch,stirring,stirring why
    "B7, ""blue""\",20.00,loosen at 1
    B8,-46.00,rescue at 1

    """
  with_tool(() => {
    expect replayed(paint_rules(), log) == CommandResult { stdout: expected }
  })
}

test "a mistake in a log is refused with its place, and no row is printed" with scenarios {
  with_tool(() => {
    expect replayed(paint_rules(), "time,batch,Surface,temperature\n08:00,1240,11,41\n")
      == refused("log.csv:1: there's no column for `surface`")
    expect replayed(
      paint_rules(),
      "time,batch,surface,temperature\n08:00,1240,11,41\n\n08:05,1240,11\n08:10,1240,11,41\n",
    ) == refused("log.csv:4: the row has 3 cells, but the heading has 4")
    expect run_command("replay paint.rules none.csv") == refused("none.csv: no such file or folder")
    write_file("latin.csv", concat([paint_log(), [0xb0]]))
    expect run_command("replay paint.rules latin.csv") == refused("latin.csv: it isn't UTF-8 text")
  })
}

test "ditto marks are refused, and don't swallow a row" with scenarios {
  log = """
    time,note,batch,temperature,surface
    a,",1500,20,45
    b,",1500,20,5

    """
  with_tool(() => {
    expect replayed(paint_rules(), log, each("", "--summary"))
      == refused("log.csv:2: a quote isn't closed on its line, and may be a ditto mark")
  })
}

test "a short row is refused at its own line, ahead of later ditto marks" with scenarios {
  log = """
    time,note,batch,surface,temperature
    a,"Lid off,
    then on",1240,11,41

    b,,1240,11
    c,",1240,11,41
    d,",1240,11,41

    """
  with_tool(() => {
    expect replayed(paint_rules(), log)
      == refused("log.csv:5: the row has 4 cells, but the heading has 5")
  })
}

test "an open quote with text after it isn't called a ditto mark" with scenarios {
  log = """
    time,batch,surface,temperature,note
    a,1240,11,41,
    b,1240,11,41,"Lid off
    c,1240,11,41,

    """
  with_tool(() => {
    expect replayed(paint_rules(), log, "--summary") == refused("log.csv:3: a quote isn't closed")
  })
}

test "joined logs are refused at a heading that moves the inputs" with scenarios {
  log = """
    time,batch,surface,temperature
    a,1240,11,41
    time,batch,temperature,surface
    b,1240,41,11

    """
  with_tool(() => {
    expect replayed(paint_rules(), log, each("", "--summary"))
      == refused("log.csv:3: a second heading has `surface` in a different column")
  })
}

test "sound notes are accepted, and so is a second heading that moves no input" with scenarios {
  log = """
    time,note,batch,temperature,surface
    a,",",1500,20,45
    b,"Lid off,
    then on",1500,20,5
    time,remark,batch, temperature ,surface
    c,surface,1240,41,11

    """
  expected = """
    time,stirring,stirring why
    a,-46.00,rescue at 1
    b,20.00,loosen at 1
    time,,bad reading: batch surface temperature
    c,2.44,loosen at 3/5

    """
  with_tool(() => {
    expect replayed(paint_rules(), log) == CommandResult { exit_code: 1, stdout: expected }
  })
}

test "a row with a good reading or a misspelled name isn't a second heading" with scenarios {
  log = """
    time,batch,surface,temperature,a,b,c
    t1,,,41,batch,surface,temperature
    time,Batch,temperature,surface,,,
    t2,1240,11,41,,,

    """
  expected = """
    time,stirring,stirring why
    t1,,bad reading: batch surface
    time,,bad reading: batch surface temperature
    t2,2.44,loosen at 3/5

    """
  with_tool(() => {
    expect replayed(paint_rules(), log) == CommandResult { exit_code: 1, stdout: expected }
  })
}

test "a mistake in the rules is reported before one in the log" with scenarios {
  rules = paint_rules_without("skin")
  with_tool(() => {
    expected = refused("a.rules:33: no rule concludes `skinning is likely`")
    expect replayed(rules, "time,batch\n", each("", "--summary")) == expected
    expect run_command("replay a.rules none.csv") == expected
  })
}
