// What `fix` moves, and where to.
import server/scenarios { CommandResult, run_command }
import ../main { crowded, protocol, with_tool }

test "fix prints a layout that passes check, and says what it changed" with scenarios {
  stdout =
    crowded.replace("at 2", "at 4") + "counter speed_seq at 2 size 1 writer governor guards speed\n"
  stderr = """
    Move tripped from byte 2 to byte 4.
    Guard speed with speed_seq at byte 2, which repeats after 128 updates.
    {protocol}The new layout takes 8 bytes.

    """

  with_tool(() => {
    expect run_command("fix -", input: crowded) == CommandResult { stdout, stderr }
    expect run_command("fix -", input: stdout)
      == CommandResult { stdout, stderr: "Nothing needs to change.\n" }
    checked = run_command("check -", input: stdout)
    expect checked.exit_code == 0 and checked.stdout.starts_with("No hazards, if the counters")
  })
}

test "fix prints no layout if the block is too small" with scenarios {
  stderr = "torn: the smallest safe layout found takes 8 bytes, but the block has 4\n"
  with_tool(() => {
    expect run_command("fix -", input: "block 4\n" + crowded)
      == CommandResult { exit_code: 1, stderr }
  })
}

test "a field stays if its only neighbor leaves with a group" with scenarios {
  input = """
    participant a width 4
    participant b width 4
    participant c width 4
    field a0 at 4 size 1 writer a readers a
    field c0 at 5 size 1 writer c
    field b0 at 8 size 1 writer b
    field a1 at 9 size 1 writer a readers a
    group g fields a0 a1

    """

  stdout = input.replace("a0 at 4", "a0 at 0").replace("a1 at 9", "a1 at 1")
  stderr = """
    Move a0 from byte 4 to byte 0.
    Move a1 from byte 9 to byte 1.
    The new layout takes 12 bytes.

    """

  with_tool(() => {
    expect run_command("fix -", input: input) == CommandResult { stdout, stderr }
  })
}

test "a three-byte counter that moves stays in one piece" with scenarios {
  input = """
    participant a width 4
    participant b width 4
    field mode at 0 size 2 writer a
    field total at 8 size 8 writer a
    field trip at 16 size 1 writer b
    counter seq at 17 size 3 writer a guards total

    """

  stdout = input.replace("seq at 17", "seq at 4 ")
  stderr = "Move seq from bytes 17-19 to bytes 4-6.\nThe new layout takes 20 bytes.\n"
  with_tool(() => {
    expect run_command("fix -", input: input) == CommandResult { stdout, stderr }
  })
}

test "a group that's inside another gets it no counter, whichever is listed first" with scenarios {
  fields = """
    participant gov width 8
    participant scada width 8
    field level at 0 size 2 writer gov
    field flow at 2 size 2 writer gov
    field speed at 4 size 4 writer gov
    field quality at 8 size 1 writer gov
    field gate at 10 size 2 writer gov
    field mode at 12 size 1 writer gov
    field power at 14 size 2 writer gov

    """

  moved = """
    participant gov width 8
    participant scada width 8
    field level at 8 size 2 writer gov
    field flow at 10 size 2 writer gov
    field speed at 0 size 4 writer gov
    field quality at 6 size 1 writer gov
    field gate at 4  size 2 writer gov
    field mode at 7  size 1 writer gov
    field power at 12 size 2 writer gov

    """

  inner = "group reading fields speed quality\n"
  outer = "group status fields speed quality gate mode\n"
  groups = each(inner + outer, outer + inner)
  with_tool(() => {
    fixed = run_command("fix -", input: "block 16\n" + fields + groups)
    expect (fixed.exit_code, fixed.stdout) == (0, "block 16\n" + moved + groups)
    expect fixed.stderr.ends_with("The new layout takes 16 bytes.\n")
    expect not run_command("fix -", input: fields + groups).stdout.contains("counter")
  })
}

test "fix keeps a file's comments, columns and hex offsets, and ends its last line" with scenarios {
  input = """
    # Unit 2
    participant governor width 4
    participant relay    width 1

    field energy at 0x00 size 8 writer governor readers governor
    field mode   at 0x08 size 1 writer governor
    field trip   at 0x09 size 1 writer relay  # 1 after a trip
    """

  stdout = input.replace("at 0x09", "at 0x0c")
    + "\ncounter energy_seq at 16 size 4 writer governor guards energy\n"
  stderr = """
    Move trip from byte 9 to byte 12.
    Guard energy with energy_seq at bytes 16-19, which repeats after 2,147,483,648 updates.
    {protocol}The new layout takes 20 bytes.

    """

  with_tool(() => {
    expect run_command("fix -", input: input) == CommandResult { stdout, stderr }
  })
}

test "a three-byte counter doesn't take the place of a two-byte field that moves too"
    with scenarios {
  input = """
    participant governor width 4
    participant scada width 4
    field request at 4 size 1 writer scada
    field gate at 5 size 2 writer governor
    counter gate_seq at 7 size 3 writer governor guards gate

    """

  stdout = input.replace("gate at 5", "gate at 0").replace("gate_seq at 7", "gate_seq at 8")
  stderr = """
    Move gate from bytes 5-6 to bytes 0-1.
    Move gate_seq from bytes 7-9 to bytes 8-10.
    The new layout takes 12 bytes.

    """

  with_tool(() => {
    expect run_command("fix -", input: input) == CommandResult { stdout, stderr }
  })
}

test "of two writers whose neighbor leaves with a group, the lower one stays" with scenarios {
  input = """
    participant governor width 4
    participant exciter width 4
    participant gauge width 4
    participant scada width 4
    field mode at 4 size 1 writer governor readers governor
    field level at 5 size 1 writer gauge
    field request at 6 size 1 writer scada
    field volts at 8 size 1 writer exciter
    field step at 9 size 1 writer governor readers governor
    group state fields mode step

    """

  stdout = input
    .replace("mode at 4", "mode at 0")
    .replace("request at 6", "request at 12")
    .replace("step at 9", "step at 1")
  stderr = """
    Move mode from byte 4 to byte 0.
    Move request from byte 6 to byte 12.
    Move step from byte 9 to byte 1.
    The new layout takes 16 bytes.

    """

  with_tool(() => {
    expect run_command("fix -", input: input) == CommandResult { stdout, stderr }
  })
}

// Without `reading`, the first layout doesn't fit, and packing anew happens to mend `status`.
test "a pinned group can get a counter that it wouldn't without the group inside it"
    with scenarios {
  input = """
    block 24
    participant plc width 8
    participant scada width 8
    field speed at 0 size 4 writer plc
    field gate at 4 size 2 writer plc
    field power at 7 size 4 writer plc
    field mode at 11 size 1 writer plc
    field level at 13 size 2 writer plc
    field flow at 15 size 2 writer plc
    group reading fields gate flow
    group status fields level mode flow gate
    pin mode

    """

  stdout = input.replace("power at 7", "power at 16").replace("flow at 15", "flow at 6 ")
    + "counter status_seq at 20 size 4 writer plc guards status\n"
  with_tool(() => {
    fixed = run_command("fix -", input: input)
    expect (fixed.exit_code, fixed.stdout) == (0, stdout)
    expect fixed.stderr.contains("Guard status with status_seq at bytes 20-23,")
    alone = run_command("fix -", input: input.replace("group reading fields gate flow\n", ""))
    expect alone.exit_code == 0 and not alone.stdout.contains("counter")
  })
}
