// Frozen controllers, and the counters that they're exempt from.
import server/scenarios { CommandResult, run_command }
import ../main { protocol, safe_with_counters, with_tool }

test "fix guards a value that a frozen controller reads whole" with scenarios {
  input = """
    participant governor width 4
    participant scada width 2
    participant meter width 4
    field speed at 0 size 4 writer governor
    field mode at 4 size 1 writer governor readers scada
    field request at 6 size 2 writer scada readers meter
    freeze meter

    """

  stdout = input.replace("mode at 4", "mode at 8")
    + "counter speed_seq at 10 size 2 writer governor guards speed\nexempt meter from speed_seq\n"
  with_tool(() => {
    fixed = run_command("fix -", input: input)
    expect (fixed.exit_code, fixed.stdout) == (0, stdout)
    expect fixed.stderr.contains("Guard speed with speed_seq at bytes 10-11,")
  })
}

test "an exemption leaves a counter's limit and its pin as they were" with scenarios {
  input = """
    participant gov width 4
    participant meter width 1
    participant relay width 1
    field state at 0 size 1 writer gov readers meter
    field trip at 4 size 1 writer relay readers relay
    counter state_seq at 6 size 2 writer gov guards state
    freeze meter
    exempt meter from state_seq

    """

  warning = "state_seq takes several accesses, so it may seem to repeat after 128 updates.\n"
  stdout = input.replace("trip at 4", "trip at 8")
  with_tool(() => {
    fixed = run_command("fix -", input: input)
    expect fixed.stdout == stdout and fixed.stderr.ends_with(warning)
    expect run_command("check -", input: stdout)
      == CommandResult { stdout: safe_with_counters + warning }
  })
}

const frozen_meter = """
  participant gov width 4
  participant scada width 2
  participant meter width 4
  field speed at 0 size 4 writer gov
  freeze meter

  """

test "a frozen reader's torn read is reported after a field that fix guarded is widened"
    with scenarios {
  stdout = """
    Torn read: meter can get old and new bytes of speed together.
      It ends up with the old byte 15 (speed) and the new byte 8 (speed).
                                                   byte 8 (speed)  byte 15 (speed)
        1.  gov    writes bytes 8-11               now new
        2.  meter  reads bytes 8-15 in 2 accesses  gets new        gets old
        3.  gov    writes bytes 12-15                              now new

    1 hazard. Run `torn fix` for a proposal.

    """

  stderr = "torn: speed needs a counter that frozen meter can't check\n"
  with_tool(() => {
    fixed = run_command("fix -", input: frozen_meter)
    expect fixed.stdout
      == frozen_meter
        + "counter speed_seq at 4 size 2 writer gov guards speed\nexempt meter from speed_seq\n"
    expect fixed.stderr.starts_with("Guard speed with speed_seq at bytes 4-5,")
    widened = fixed.stdout.replace("at 0 size 4", "at 8 size 8")
    expect run_command("check -", input: widened) == CommandResult { exit_code: 1, stdout }
    expect run_command("fix -", input: widened) == CommandResult { exit_code: 1, stderr }
  })
}

test "fix refuses a frozen controller's field that a pinned group's writer can undo"
    with scenarios {
  input = """
    participant governor width 4
    participant scada width 4
    participant relay width 1
    field alarm at 0 size 1 writer governor readers scada
    field mode at 1 size 1 writer governor readers scada
    field step at 2 size 1 writer governor readers scada
    field trip at 3 size 1 writer relay readers scada
    group state fields step mode
    pin state
    freeze relay

    """

  stderr = "torn: governor can undo pinned trip when it changes pinned mode\n"
  with_tool(() => {
    expect run_command("fix -", input: input) == CommandResult { exit_code: 1, stderr }
  })
}

test "fix refuses a frozen writer's wide value, even if it has no hazard" with scenarios {
  input = """
    participant relay width 1
    participant scada width 2
    field trip_time at 0 size 6 writer relay readers relay
    freeze relay

    """

  stderr = "torn: trip_time needs a counter that frozen relay can't keep\n"
  with_tool(() => {
    expect run_command("fix -", input: input) == CommandResult { exit_code: 1, stderr }
  })
}

// The log would escape the brace, if the name were the start of what it's given.
test "a reason gives a name as it's written, even if it looks like JSON" with scenarios {
  input = "participant relay width 1\nfreeze relay\n" + `field {"t"} at 0 size 2 writer relay`
  stderr = `torn: {"t"} needs a counter that frozen relay can't keep` + "\n"
  with_tool(() => {
    expect run_command("fix -", input: input) == CommandResult { exit_code: 1, stderr }
  })
}

test "fix refuses a read that's torn for a frozen reader" with scenarios {
  input = """
    participant governor width 4
    participant meter width 4
    field gate at 3 size 2 writer governor
    freeze meter

    """

  stderr = "torn: gate needs a counter that frozen meter can't check\n"
  with_tool(() => {
    expect run_command("fix -", input: input) == CommandResult { exit_code: 1, stderr }
  })
}

test "fix lists every reason by its kind, and says nothing of room" with scenarios {
  input = """
    block 8
    participant governor width 4
    participant relay width 1
    field speed at 0 size 4 writer governor
    field trip_time at 4 size 3 writer relay
    field mode at 7 size 1 writer governor
    freeze relay

    """

  stderr = """
    torn: governor can undo pinned trip_time when it changes pinned mode
    torn: trip_time needs a counter that frozen relay can't keep
    torn: speed needs a counter that frozen relay can't check

    """

  with_tool(() => {
    expect run_command("fix -", input: input) == CommandResult { exit_code: 1, stderr }
  })
}

const two_writers = """
  participant governor width 2
  participant exciter width 2
  participant scada width 2
  participant meter width 2
  field speed at 0 size 2 writer governor readers scada meter
  field mvar at 2 size 4 writer exciter readers scada meter
  group point fields speed mvar
  counter governor_seq at 6 size 2 writer governor guards point
  counter exciter_seq at 8 size 2 writer exciter guards point
  freeze meter

  """

test "a reader that's exempt from one of a group's counters still checks the other" with scenarios {
  input = two_writers + "exempt meter from exciter_seq\n"
  stdout = """
    Torn read: meter can get old and new bytes of point together.
      It ends up with the old byte 5 (mvar) and the new byte 2 (mvar).
                                                    byte 2 (mvar)  byte 5 (mvar)
        1.  exciter  writes bytes 2-3               now new
        2.  meter    checks counters in bytes 6-7
        3.  meter    reads bytes 0-5 in 3 accesses  gets new       gets old
        4.  meter    checks counters in bytes 6-7
        5.  exciter  writes bytes 4-5                              now new

    1 hazard. Run `torn fix` for a proposal.

    """

  with_tool(() => {
    expect run_command("check -", input: input) == CommandResult { exit_code: 1, stdout }
  })
}

test "a controller that isn't frozen can't be exempted" with scenarios {
  input = two_writers + "exempt scada from exciter_seq\n"
  stderr = "torn: -:11: scada isn't frozen\n"
  with_tool(() => {
    expect run_command("check -", input: input) == CommandResult { exit_code: 2, stderr }
  })
}

test "fix exempts frozen readers in the participants' order, and not the freeze line's"
    with scenarios {
  input = """
    participant governor width 4
    participant scada width 2
    participant meter width 4
    participant logger width 4
    field speed at 0 size 4 writer governor readers scada logger
    field power at 4 size 4 writer governor readers scada meter logger
    freeze logger meter

    """

  stdout = input + """
    counter speed_seq at 8 size 2 writer governor guards speed
    counter power_seq at 10 size 2 writer governor guards power
    exempt meter from power_seq
    exempt logger from speed_seq power_seq

    """

  stderr = """
    Guard speed with speed_seq at bytes 8-9, which repeats after 32,768 updates.
    Guard power with power_seq at bytes 10-11, which repeats after 32,768 updates.
    {protocol}The new layout takes 12 bytes.

    """

  with_tool(() => {
    expect run_command("fix -", input: input) == CommandResult { stdout, stderr }
  })
}
