// What the commands share: refusals and lost output. The tests in commands/ cover the rest.
import server/scenarios { run_command, start_command, write_file }
import ./commands/tool { refused, with_tool }
import ./helpers { paint_log }

test "a mistake is refused, and nothing else is printed" with scenarios {
  with_tool(() => {
    expect run_command("advise none.rules") == refused("none.rules: no such file or folder")
    write_file("empty.rules", "")
    expect run_command("advise empty.rules") == refused("empty.rules: no output is declared")
    write_file("bad.rules", "\ninput x from 0 to ten\n a")
    expect run_command("advise bad.rules")
      == refused("bad.rules:2: expected a number, but found `ten`")
    expect run_command("advise paint.rules batch=-1")
      == refused("`batch` is -1, outside its range of 0 to 2000")
    expect run_command("").exit_code == 2
  })
}

test "lost output has its own exit code" with scenarios {
  with_tool(() => {
    write_file("log.csv", paint_log())
    process = start_command(
      each("advise paint.rules batch=1500 surface=2 temperature=45", "replay paint.rules log.csv")
    )
    process.close_output()
    expect process.wait_for_exit(1m) == 3
  })
}
