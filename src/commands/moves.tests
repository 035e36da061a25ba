// What `fix` moves, and where to.
import server/scenarios { CommandResult, run_command }
import ../main { crowded, protocol, with_tool }

test "fix prints a layout that passes check, and says what it changed" with scenarios {
  stdout =
    crowded.replace("at 2", "at 4") + "counter speed_seq at 2 size 1 writer governor guards speed\n"
  stderr = """
    Move tripped from byte 2 to byte 4.
    Guard speed with speed_seq at byte 2, which repeats after 128 updates.
    {protocol}The new layout takes 8 bytes.

    """

  with_tool(() => {
    expect run_command("fix -", input: crowded) == CommandResult { stdout, stderr }
    expect run_command("fix -", input: stdout)
      == CommandResult { stdout, stderr: "Nothing needs to change.\n" }
    checked = run_command("check -", input: stdout)
    expect checked.exit_code == 0 and checked.stdout.starts_with("No hazards, if the counters")
  })
}

test "fix prints no layout if the block is too small" with scenarios {
  stderr = "torn: the smallest safe layout found takes 8 bytes, but the block has 4\n"
  with_tool(() => {
    expect run_command("fix -", input: "block 4\n" + crowded)
      == CommandResult { exit_code: 1, stderr }
  })
}

test "a field stays if its only neighbor leaves with a group" with scenarios {
  input = """
    participant a width 4
    participant b width 4
    participant c width 4
    field a0 at 4 size 1 writer a readers a
    field c0 at 5 size 1 writer c
    field b0 at 8 size 1 writer b
    field a1 at 9 size 1 writer a readers a
    group g fields a0 a1

    """

  stdout = input.replace("a0 at 4", "a0 at 0").replace("a1 at 9", "a1 at 1")
  stderr = """
    Move a0 from byte 4 to byte 0.
    Move a1 from byte 9 to byte 1.
    The new layout takes 12 bytes.

    """

  with_tool(() => {
    expect run_command("fix -", input: input) == CommandResult { stdout, stderr }
  })
}

test "a three-byte counter that moves stays in one piece" with scenarios {
  input = """
    participant a width 4
    participant b width 4
    field mode at 0 size 2 writer a
    field total at 8 size 8 writer a
    field trip at 16 size 1 writer b
    counter seq at 17 size 3 writer a guards total

    """

  stdout = input.replace("seq at 17", "seq at 4 ")
  stderr = "Move seq from bytes 17-19 to bytes 4-6.\nThe new layout takes 20 bytes.\n"
  with_tool(() => {
    expect run_command("fix -", input: input) == CommandResult { stdout, stderr }
  })
}

test "a group that's inside another gets it no counter, whichever is listed first" with scenarios {
  fields = """
    participant gov width 8
    participant scada width 8
    field level at 0 size 2 writer gov
    field flow at 2 size 2 writer gov
    field speed at 4 size 4 writer gov
    field quality at 8 size 1 writer gov
    field gate at 10 size 2 writer gov
    field mode at 12 size 1 writer gov
    field power at 14 size 2 writer gov

    """

  moved = """
    participant gov width 8
    participant scada width 8
    field level at 8 size 2 writer gov
    field flow at 10 size 2 writer gov
    field speed at 0 size 4 writer gov
    field quality at 6 size 1 writer gov
    field gate at 4  size 2 writer gov
    field mode at 7  size 1 writer gov
    field power at 12 size 2 writer gov

    """

  inner = "group reading fields speed quality\n"
  outer = "group status fields speed quality gate mode\n"
  groups = each(inner + outer, outer + inner)
  with_tool(() => {
    fixed = run_command("fix -", input: "block 16\n" + fields + groups)
    expect (fixed.exit_code, fixed.stdout) == (0, "block 16\n" + moved + groups)
    expect fixed.stderr.ends_with("The new layout takes 16 bytes.\n")
    expect not run_command("fix -", input: fields + groups).stdout.contains("counter")
  })
}
