// The counters that `fix` adds, and the limits that both commands give.
import server/scenarios { CommandResult, run_command }
import ../main { safe_with_counters, with_tool }

test "fix leaves a gap before a new counter, so that it's in one unit" with scenarios {
  input = """
    participant governor width 4
    participant scada width 4
    field energy at 0 size 8 writer governor
    field mode at 8 size 1 writer governor

    """

  with_tool(() => {
    fixed = run_command("fix -", input: input)
    expect fixed.exit_code == 0 and fixed.stderr.contains("energy_seq at bytes 12-15,")
    expect fixed.stdout == input + "counter energy_seq at 12 size 4 writer governor guards energy\n"
  })
}

test "fix says how many updates a new counter of each size lasts" with scenarios {
  (width, size, bytes, limit) = each(
    (1, 1, "byte 16", "128"),
    (2, 2, "bytes 16-17", "32,768"),
    (4, 4, "bytes 16-19", "2,147,483,648"),
    (8, 4, "bytes 16-19", "2,147,483,648"),
  )

  input = """
    participant plc width 8
    participant historian width {width}
    field totals at 0 size 16 writer plc

    """

  with_tool(() => {
    fixed = run_command("fix -", input: input)
    expect fixed.exit_code == 0
    expect fixed.stdout == input + "counter totals_seq at 16 size {size} writer plc guards totals\n"
    expect fixed.stderr.lines()[0]
      == "Guard totals with totals_seq at {bytes}, which repeats after {limit} updates."
  })
}

test "the use of a counter is spelled out for a field that's in two groups" with scenarios {
  input = """
    participant governor width 1
    participant gauge width 1
    field x at 0 size 1 writer governor
    field y at 1 size 2 writer governor
    field z at 3 size 1 writer governor
    group left fields x y
    group right fields y z

    """

  warning = "A counter also has to count updates of any other group that shares a field\n"
  with_tool(() => {
    fixed = run_command("fix -", input: input)
    expect fixed.stderr.contains(warning)
    checked = run_command("check -", input: fixed.stdout)
    expect checked.exit_code == 0 and checked.stdout.contains(warning)
    apart = run_command("fix -", input: input.replace("fields y z", "fields z"))
    expect apart.stderr.contains("Guard left") and not apart.stderr.contains(warning)
  })
}

const split_counter = """
  participant governor width 4
  participant relay width 1
  field energy at 0 size 8 writer governor
  counter energy_seq at 8 size 4 writer governor guards energy

  """

test "check warns of a counter that's read a byte at a time" with scenarios {
  stdout = safe_with_counters
    + "energy_seq takes several accesses, so it may seem to repeat after 128 updates.\n"
  with_tool(() => {
    expect run_command("check -", input: split_counter) == CommandResult { stdout }
  })
}

test "check ends with each counter's limit, in the file's order" with scenarios {
  input = """
    participant plc width 8
    participant historian width 8
    participant governor width 4
    participant scada width 2
    participant relay width 1
    field energy at 0 size 16 writer plc readers historian
    field head at 16 size 8 writer plc readers scada
    field flow at 24 size 8 writer plc readers governor
    field power at 32 size 8 writer plc readers governor
    counter power_seq at 57 size 4 writer plc guards power
    counter energy_seq at 40 size 8 writer plc guards energy
    counter head_seq at 48 size 4 writer plc guards head
    counter flow_seq at 52 size 3 writer plc guards flow

    """

  limits = """
    power_seq takes several accesses, so it may seem to repeat after 128 updates.
    energy_seq repeats after more than 2,147,483,648 updates.
    head_seq takes several accesses, so it may seem to repeat after 32,768 updates.
    flow_seq repeats after 8,388,608 updates.

    """

  with_tool(() => {
    expect run_command("check -", input: input)
      == CommandResult { stdout: safe_with_counters + limits }
  })
}

test "a counter is cut by its writer's writes, and by the other readers of all that it guards"
    with scenarios {
  input = """
    participant gauge read 4 write 2
    participant plc read 1 write 4
    participant governor width 4
    participant relay width 1
    field level at 0 size 4 writer gauge readers governor
    field flow at 4 size 8 writer plc readers governor
    field head at 12 size 8 writer plc readers governor
    field trip_limit at 20 size 4 writer plc readers relay
    field energy at 24 size 8 writer plc readers plc governor
    counter level_seq at 32 size 4 writer gauge guards level
    counter both_seq at 36 size 2 writer plc guards head trip_limit
    counter flow_seq at 38 size 2 writer plc guards flow energy

    """

  limits = """
    level_seq takes several accesses, so it may seem to repeat after 32,768 updates.
    both_seq takes several accesses, so it may seem to repeat after 128 updates.
    flow_seq repeats after 32,768 updates.

    """

  with_tool(() => {
    expect run_command("check -", input: input)
      == CommandResult { stdout: safe_with_counters + limits }
  })
}

test "check gives no limits if it finds a hazard" with scenarios {
  input = """
    participant governor width 4
    participant relay width 1
    field energy at 0 size 8 writer governor
    counter energy_seq at 8 size 2 writer governor guards energy
    field trip at 10 size 1 writer relay

    """

  stdout = """
    Lost update: governor can undo relay's update to trip.
      It rewrites 4 bytes at a time to change energy_seq.
                                              byte 10 (trip)
        1.  governor  reads bytes 8-11        gets old
        2.  relay     writes byte 10          now new
        3.  governor  writes back bytes 8-11  old again

    1 hazard. Run `torn fix` for a proposal.

    """

  with_tool(() => {
    expect run_command("check -", input: input) == CommandResult { exit_code: 1, stdout }
  })
}

test "fix warns of a counter in several pieces, even if nothing needs to change" with scenarios {
  stderr = """
    Nothing needs to change.
    energy_seq takes several accesses, so it may seem to repeat after 128 updates.

    """

  with_tool(() => {
    expect run_command("fix -", input: split_counter)
      == CommandResult { stdout: split_counter, stderr }
  })
}

test "fix warns of the counters that are in pieces once they've moved" with scenarios {
  input = """
    participant governor width 4
    participant relay width 1
    field tripped at 0 size 1 writer relay
    counter joined at 3 size 2 writer governor guards energy
    field mode at 9 size 1 writer governor
    field alarm at 12 size 1 writer relay
    counter parted at 13 size 3 writer governor guards energy mode
    field energy at 16 size 8 writer governor readers governor scada
    participant scada width 4
    counter stays at 26 size 4 writer governor guards energy

    """

  stderr = """
    Move joined from bytes 3-4 to bytes 4-5.
    Move parted from bytes 13-15 to bytes 6-8.
    The new layout takes 32 bytes.
    parted takes several accesses, so it may seem to repeat after 128 updates.
    stays takes several accesses, so it may seem to repeat after 32,768 updates.

    """

  stdout = input.replace("joined at 3", "joined at 4").replace("parted at 13", "parted at 6 ")
  with_tool(() => {
    expect run_command("fix -", input: input) == CommandResult { stdout, stderr }
  })
}
