// These tests run the real main on a simulated machine.
import server/scenarios { CommandResult, run_command, write_file }
import ./layout { SlotId }
import ./model
import ./samples { Sample }

fn with_tool(scene: fn()) { scenarios.run(main, autostart: false, scene) }

test "input that can't be read, or has a mistake, exits with 2" with scenarios {
  with_tool(() => {
    expect run_command("check x")
      == CommandResult { exit_code: 2, stderr: "torn: \"x\": no such file or folder\n" }
    write_file("binary", [u8(0xff)])
    expect run_command("check binary")
      == CommandResult { exit_code: 2, stderr: "torn: binary: the file isn't UTF-8\n" }
    expect run_command("check -", input: "\ngroup g fields x")
      == CommandResult { exit_code: 2, stderr: "torn: -:2: there's no field x\n" }
    expect run_command("").exit_code == 2
    expect run_command("--help").stdout.contains("usage")
  })
}

test "check shows a lost update, and only by the participant that rewrites" with scenarios {
  input = """
    participant governor width 4
    participant relay width 1
    field mode at 0 size 1 writer governor
    field tripped at 1 size 1 writer relay
    """

  stdout = """
    Lost update: governor can undo relay's update to tripped.
      It rewrites 4 bytes at a time to change mode.
                                             byte 1 (tripped)
        1.  governor  reads bytes 0-3        gets old
        2.  relay     writes byte 1          now new
        3.  governor  writes back bytes 0-3  old again

    1 hazard. Run `torn fix` for a proposal.

    """

  with_tool(() => {
    expect run_command("check -", input: input) == CommandResult { exit_code: 1, stdout }
    expect run_command("check -", input: input.replace("at 1", "at 4"))
      == CommandResult { stdout: "No hazards.\n" }
  })
}

test "check shows a read that a narrow reader tears, and one that a narrow writer does"
    with scenarios {
  input = """
    participant governor width 4
    participant gauge width 1
    field speed at 0 size 4 writer governor
    field head at 4 size 2 writer gauge
    """

  stdout = """
    Torn read: gauge can get old and new bytes of speed together.
      It ends up with the old byte 0 (speed) and the new byte 3 (speed).
                                                     byte 0 (speed)  byte 3 (speed)
        1.  gauge     reads byte 0                   gets old
        2.  governor  writes bytes 0-3               now new         now new
        3.  gauge     reads bytes 1-3 in 3 accesses                  gets new

    Torn read: governor can get old and new bytes of head together.
      It ends up with the old byte 5 (head) and the new byte 4 (head).
                                       byte 4 (head)  byte 5 (head)
        1.  gauge     writes byte 4    now new
        2.  governor  reads bytes 4-7  gets new       gets old
        3.  gauge     writes byte 5                   now new

    2 hazards. Run `torn fix` for a proposal.

    """

  with_tool(() => {
    expect run_command("check -", input: input) == CommandResult { exit_code: 1, stdout }
  })
}

test "check shows a torn read whose first byte shares a unit with another writer's counter"
    with scenarios {
  input = """
    participant relay width 1
    participant governor width 1
    participant pump width 1
    participant gauge width 2
    counter trips at 0 size 1 writer relay guards state
    field speed at 1 size 1 writer governor readers gauge
    field flow at 2 size 1 writer pump readers gauge
    field tripped at 3 size 1 writer relay readers gauge
    group state fields speed flow tripped
    """

  stdout = """
    Torn read: gauge can get old and new bytes of state together.
      It ends up with the old byte 1 (speed) and the new byte 2 (flow).
                                                    byte 1 (speed)  byte 2 (flow)
        1.  gauge     checks counters in bytes 0-1
        2.  gauge     reads bytes 0-1               gets old
        3.  governor  writes byte 1                 now new
        4.  pump      writes byte 2                                 now new
        5.  gauge     reads bytes 2-3                               gets new
        6.  gauge     checks counters in bytes 0-1

    1 hazard. Run `torn fix` for a proposal.

    """

  with_tool(() => {
    expect run_command("check -", input: input) == CommandResult { exit_code: 1, stdout }
  })
}

const crowded = """
  participant governor width 4
  participant relay width 1
  field speed at 0 size 2 writer governor
  field tripped at 2 size 1 writer relay  # 1 after a trip

  """

test "fix prints a layout that passes check, and says what it changed" with scenarios {
  stdout =
    crowded.replace("at 2", "at 4") + "counter speed_seq at 2 size 1 writer governor guards speed\n"
  stderr = """
    Move tripped from byte 2 to byte 4.
    Guard speed with speed_seq at byte 2, which repeats after 128 updates.
    A writer adds 1 to its counter before an update, and 1 after it. A reader reads
    the counters, the fields and the counters again, and starts over unless each
    counter was even and unchanged. It has to finish before a counter can repeat.
    The new layout takes 8 bytes.

    """

  with_tool(() => {
    expect run_command("fix -", input: crowded) == CommandResult { stdout, stderr }
    expect run_command("fix -", input: stdout)
      == CommandResult { stdout, stderr: "Nothing needs to change.\n" }
    checked = run_command("check -", input: stdout)
    expect checked.exit_code == 0 and checked.stdout.starts_with("No hazards, if the counters")
  })
}

test "fix leaves a gap before a new counter, so that it's in one unit" with scenarios {
  input = """
    participant governor width 4
    participant scada width 4
    field energy at 0 size 8 writer governor
    field mode at 8 size 1 writer governor

    """

  with_tool(() => {
    fixed = run_command("fix -", input: input)
    expect fixed.exit_code == 0 and fixed.stderr.contains("energy_seq at bytes 12-15,")
    expect fixed.stdout == input + "counter energy_seq at 12 size 4 writer governor guards energy\n"
  })
}

test "fix says how many updates a new counter of each size lasts" with scenarios {
  (width, size, bytes, limit) = each(
    (1, 1, "byte 16", "128"),
    (2, 2, "bytes 16-17", "32,768"),
    (4, 4, "bytes 16-19", "2,147,483,648"),
    (8, 4, "bytes 16-19", "2,147,483,648"),
  )

  input = """
    participant plc width 8
    participant historian width {width}
    field totals at 0 size 16 writer plc

    """

  with_tool(() => {
    fixed = run_command("fix -", input: input)
    expect fixed.exit_code == 0
    expect fixed.stdout == input + "counter totals_seq at 16 size {size} writer plc guards totals\n"
    expect fixed.stderr.lines()[0]
      == "Guard totals with totals_seq at {bytes}, which repeats after {limit} updates."
  })
}

test "the use of a counter is spelled out for a field that's in two groups" with scenarios {
  input = """
    participant governor width 1
    participant gauge width 1
    field x at 0 size 1 writer governor
    field y at 1 size 2 writer governor
    field z at 3 size 1 writer governor
    group left fields x y
    group right fields y z

    """

  warning = "A counter also has to count updates of any other group that shares a field\n"
  with_tool(() => {
    fixed = run_command("fix -", input: input)
    expect fixed.stderr.contains(warning)
    checked = run_command("check -", input: fixed.stdout)
    expect checked.exit_code == 0 and checked.stdout.contains(warning)
    apart = run_command("fix -", input: input.replace("fields y z", "fields z"))
    expect apart.stderr.contains("Guard left") and not apart.stderr.contains(warning)
  })
}

const safe_with_counters = """
  No hazards, if the counters are used as follows.
  A writer adds 1 to its counter before an update, and 1 after it. A reader reads
  the counters, the fields and the counters again, and starts over unless each
  counter was even and unchanged. It has to finish before a counter can repeat.

  """

const split_counter = """
  participant governor width 4
  participant relay width 1
  field energy at 0 size 8 writer governor
  counter energy_seq at 8 size 4 writer governor guards energy

  """

test "check warns of a counter that's read a byte at a time" with scenarios {
  stdout = safe_with_counters
    + "energy_seq takes several accesses, so it may seem to repeat after 128 updates.\n"
  with_tool(() => {
    expect run_command("check -", input: split_counter) == CommandResult { stdout }
  })
}

test "check ends with each counter's limit, in the file's order" with scenarios {
  input = """
    participant plc width 8
    participant historian width 8
    participant governor width 4
    participant scada width 2
    participant relay width 1
    field energy at 0 size 16 writer plc readers historian
    field head at 16 size 8 writer plc readers scada
    field flow at 24 size 8 writer plc readers governor
    field power at 32 size 8 writer plc readers governor
    counter power_seq at 57 size 4 writer plc guards power
    counter energy_seq at 40 size 8 writer plc guards energy
    counter head_seq at 48 size 4 writer plc guards head
    counter flow_seq at 52 size 3 writer plc guards flow

    """

  limits = """
    power_seq takes several accesses, so it may seem to repeat after 128 updates.
    energy_seq repeats after more than 2,147,483,648 updates.
    head_seq takes several accesses, so it may seem to repeat after 32,768 updates.
    flow_seq repeats after 8,388,608 updates.

    """

  with_tool(() => {
    expect run_command("check -", input: input)
      == CommandResult { stdout: safe_with_counters + limits }
  })
}

test "a counter is cut by its writer's writes, and by the other readers of all that it guards"
    with scenarios {
  input = """
    participant gauge read 4 write 2
    participant plc read 1 write 4
    participant governor width 4
    participant relay width 1
    field level at 0 size 4 writer gauge readers governor
    field flow at 4 size 8 writer plc readers governor
    field head at 12 size 8 writer plc readers governor
    field trip_limit at 20 size 4 writer plc readers relay
    field energy at 24 size 8 writer plc readers plc governor
    counter level_seq at 32 size 4 writer gauge guards level
    counter both_seq at 36 size 2 writer plc guards head trip_limit
    counter flow_seq at 38 size 2 writer plc guards flow energy

    """

  limits = """
    level_seq takes several accesses, so it may seem to repeat after 32,768 updates.
    both_seq takes several accesses, so it may seem to repeat after 128 updates.
    flow_seq repeats after 32,768 updates.

    """

  with_tool(() => {
    expect run_command("check -", input: input)
      == CommandResult { stdout: safe_with_counters + limits }
  })
}

test "check gives no limits if it finds a hazard" with scenarios {
  input = """
    participant governor width 4
    participant relay width 1
    field energy at 0 size 8 writer governor
    counter energy_seq at 8 size 2 writer governor guards energy
    field trip at 10 size 1 writer relay

    """

  stdout = """
    Lost update: governor can undo relay's update to trip.
      It rewrites 4 bytes at a time to change energy_seq.
                                              byte 10 (trip)
        1.  governor  reads bytes 8-11        gets old
        2.  relay     writes byte 10          now new
        3.  governor  writes back bytes 8-11  old again

    1 hazard. Run `torn fix` for a proposal.

    """

  with_tool(() => {
    expect run_command("check -", input: input) == CommandResult { exit_code: 1, stdout }
  })
}

test "fix warns of a counter in several pieces, even if nothing needs to change" with scenarios {
  stderr = """
    Nothing needs to change.
    energy_seq takes several accesses, so it may seem to repeat after 128 updates.

    """

  with_tool(() => {
    expect run_command("fix -", input: split_counter)
      == CommandResult { stdout: split_counter, stderr }
  })
}

test "fix warns of the counters that are in pieces once they've moved" with scenarios {
  input = """
    participant governor width 4
    participant relay width 1
    field tripped at 0 size 1 writer relay
    counter joined at 3 size 2 writer governor guards energy
    field mode at 9 size 1 writer governor
    field alarm at 12 size 1 writer relay
    counter parted at 13 size 3 writer governor guards energy mode
    field energy at 16 size 8 writer governor readers governor scada
    participant scada width 4
    counter stays at 26 size 4 writer governor guards energy

    """

  stderr = """
    Move joined from bytes 3-4 to bytes 4-5.
    Move parted from bytes 13-15 to bytes 6-8.
    The new layout takes 32 bytes.
    parted takes several accesses, so it may seem to repeat after 128 updates.
    stays takes several accesses, so it may seem to repeat after 32,768 updates.

    """

  stdout = input.replace("joined at 3", "joined at 4").replace("parted at 13", "parted at 6 ")
  with_tool(() => {
    expect run_command("fix -", input: input) == CommandResult { stdout, stderr }
  })
}

test "a three-byte counter that moves stays in one piece" with scenarios {
  input = """
    participant a width 4
    participant b width 4
    field mode at 0 size 2 writer a
    field total at 8 size 8 writer a
    field trip at 16 size 1 writer b
    counter seq at 17 size 3 writer a guards total

    """

  stdout = input.replace("seq at 17", "seq at 4 ")
  stderr = "Move seq from bytes 17-19 to bytes 4-6.\nThe new layout takes 20 bytes.\n"
  with_tool(() => {
    expect run_command("fix -", input: input) == CommandResult { stdout, stderr }
  })
}

test "a group that's inside another gets it no counter, whichever is listed first" with scenarios {
  fields = """
    participant gov width 8
    participant scada width 8
    field level at 0 size 2 writer gov
    field flow at 2 size 2 writer gov
    field speed at 4 size 4 writer gov
    field quality at 8 size 1 writer gov
    field gate at 10 size 2 writer gov
    field mode at 12 size 1 writer gov
    field power at 14 size 2 writer gov

    """

  moved = """
    participant gov width 8
    participant scada width 8
    field level at 8 size 2 writer gov
    field flow at 10 size 2 writer gov
    field speed at 0 size 4 writer gov
    field quality at 6 size 1 writer gov
    field gate at 4  size 2 writer gov
    field mode at 7  size 1 writer gov
    field power at 12 size 2 writer gov

    """

  inner = "group reading fields speed quality\n"
  outer = "group status fields speed quality gate mode\n"
  groups = each(inner + outer, outer + inner)
  with_tool(() => {
    fixed = run_command("fix -", input: "block 16\n" + fields + groups)
    expect (fixed.exit_code, fixed.stdout) == (0, "block 16\n" + moved + groups)
    expect fixed.stderr.ends_with("The new layout takes 16 bytes.\n")
    expect not run_command("fix -", input: fields + groups).stdout.contains("counter")
  })
}

test "a field stays if its only neighbor leaves with a group" with scenarios {
  input = """
    participant a width 4
    participant b width 4
    participant c width 4
    field a0 at 4 size 1 writer a readers a
    field c0 at 5 size 1 writer c
    field b0 at 8 size 1 writer b
    field a1 at 9 size 1 writer a readers a
    group g fields a0 a1

    """

  stdout = input.replace("a0 at 4", "a0 at 0").replace("a1 at 9", "a1 at 1")
  stderr = """
    Move a0 from byte 4 to byte 0.
    Move a1 from byte 9 to byte 1.
    The new layout takes 12 bytes.

    """

  with_tool(() => {
    expect run_command("fix -", input: input) == CommandResult { stdout, stderr }
  })
}

test "fix prints no layout if the block is too small" with scenarios {
  stderr = "torn: the smallest safe layout found takes 8 bytes, but the block has 4\n"
  with_tool(() => {
    expect run_command("fix -", input: "block 4\n" + crowded)
      == CommandResult { exit_code: 1, stderr }
  })
}

test "check doesn't pass the output of a fix that failed" with scenarios {
  with_tool(() => {
    failed = run_command("fix -", input: "block 4\n" + crowded)
    expect run_command("check -", input: failed.stdout)
      == CommandResult { exit_code: 2, stderr: "torn: -: the file lists no fields\n" }
  })
}

test "either command refuses a file that ends before its first field" with scenarios {
  input = each("", "# status\n", "block 4\nparticipant governor width 4\n")
  with_tool(() => {
    for command in ["check -", "fix -"] {
      expect run_command(command, input: input)
        == CommandResult { exit_code: 2, stderr: "torn: -: the file lists no fields\n" }
    }
  })
}

test "check refuses a block that a participant's read would run past" with scenarios {
  input = """
    block 12
    participant scada read 8 write 4
    participant governor width 4
    field speed at 8 size 4 writer governor

    """

  stderr = "torn: -:2: the block isn't a whole number of scada's 8-byte units\n"
  with_tool(() => {
    expect run_command("check -", input: input) == CommandResult { exit_code: 2, stderr }
  })
}

test "a comment that ends with a lone CR doesn't hide the field after it" with scenarios {
  input = """
    participant governor width 4
    participant relay width 1
    field mode at 0 size 1 writer governor  # 0 when stopped\rfield tripped at 1 size 1 writer relay
    """

  with_tool(() => {
    expect run_command("check -", input: input)
      == CommandResult { exit_code: 2, stderr: "torn: -:3: a line has to end with LF or CR LF\n" }
  })
}

test "check names a field that's on reserved bytes" with scenarios {
  input = """
    block 16
    participant governor width 4
    field speed at 0 size 4 writer governor
    field gate at 12 size 2 writer governor
    reserve at 13 size 3

    """

  stderr = "torn: -:4: gate is on bytes that line 5 reserves\n"
  with_tool(() => {
    expect run_command("check -", input: input) == CommandResult { exit_code: 2, stderr }
  })
}

test "fix moves a pinned field's neighbor, though that's at the lower offset" with scenarios {
  input = """
    participant governor width 4
    participant relay width 1
    field mode at 0 size 1 writer governor
    field cause at 1 size 1 writer relay
    field trip at 2 size 1 writer relay
    pin trip  # set in firmware
    reserve at 4 size 1

    """

  stdout = input.replace("mode at 0", "mode at 5")
  stderr = "Move mode from byte 0 to byte 5.\nThe new layout takes 8 bytes.\n"
  with_tool(() => {
    expect run_command("fix -", input: input) == CommandResult { stdout, stderr }
  })
}

test "fix guards a narrow value that has a pinned field" with scenarios {
  input = """
    pin upper gate
    participant governor width 4
    participant scada width 4
    field upper at 0 size 2 writer governor
    field lower at 4 size 2 writer governor
    field gate at 7 size 2 writer governor
    group head fields upper lower
    reserve at 0x0f size 2

    """

  counters = """
    counter head_seq at 20 size 4 writer governor guards head
    counter gate_seq at 24 size 4 writer governor guards gate

    """

  with_tool(() => {
    fixed = run_command("fix -", input: input)
    expect (fixed.exit_code, fixed.stdout) == (0, input + counters)
    expect fixed.stderr.contains("Guard gate with gate_seq at bytes 24-27,")
  })
}

test "fix packs the rest anew around what's pinned and reserved" with scenarios {
  input = """
    block 16
    participant governor width 4
    participant scada width 4
    reserve at 0 size 2
    field gate at 4 size 2 writer governor
    field energy at 8 size 8 writer governor
    pin energy

    """

  stdout = input.replace("gate at 4", "gate at 2")
    + "counter energy_seq at 4 size 4 writer governor guards energy\n"
  with_tool(() => {
    fixed = run_command("fix -", input: input)
    expect (fixed.exit_code, fixed.stdout) == (0, stdout)
    expect fixed.stderr.starts_with("Move gate from bytes 4-5 to bytes 2-3.\n")
  })
}

test "fix names each pinned victim once, with the writer's lowest pinned slot" with scenarios {
  input = """
    block 8
    participant governor width 8
    participant relay width 1
    field alarm at 0 size 1 writer governor
    field step at 2 size 1 writer governor
    field mode at 1 size 1 writer governor
    field trip at 3 size 2 writer relay
    counter trips at 5 size 1 writer relay guards trip
    field cause at 6 size 1 writer relay
    pin step mode trip trips

    """

  stderr = """
    torn: governor can undo pinned trip when it changes pinned mode
    torn: governor can undo pinned trips when it changes pinned mode

    """

  with_tool(() => {
    expect run_command("fix -", input: input) == CommandResult { exit_code: 1, stderr }
  })
}

test "fix guards a value that a frozen controller reads whole" with scenarios {
  input = """
    participant governor width 4
    participant scada width 2
    participant meter width 4
    field speed at 0 size 4 writer governor
    field mode at 4 size 1 writer governor readers scada
    field request at 6 size 2 writer scada readers meter
    freeze meter

    """

  stdout = input.replace("mode at 4", "mode at 8")
    + "counter speed_seq at 10 size 2 writer governor guards speed\nexempt meter from speed_seq\n"
  with_tool(() => {
    fixed = run_command("fix -", input: input)
    expect (fixed.exit_code, fixed.stdout) == (0, stdout)
    expect fixed.stderr.contains("Guard speed with speed_seq at bytes 10-11,")
  })
}

const frozen_meter = """
  participant gov width 4
  participant scada width 2
  participant meter width 4
  field speed at 0 size 4 writer gov
  freeze meter

  """

test "an exemption leaves a counter's limit and its pin as they were" with scenarios {
  input = """
    participant gov width 4
    participant meter width 1
    participant relay width 1
    field state at 0 size 1 writer gov readers meter
    field trip at 4 size 1 writer relay readers relay
    counter state_seq at 6 size 2 writer gov guards state
    freeze meter
    exempt meter from state_seq

    """

  warning = "state_seq takes several accesses, so it may seem to repeat after 128 updates.\n"
  stdout = input.replace("trip at 4", "trip at 8")
  with_tool(() => {
    fixed = run_command("fix -", input: input)
    expect fixed.stdout == stdout and fixed.stderr.ends_with(warning)
    expect run_command("check -", input: stdout)
      == CommandResult { stdout: safe_with_counters + warning }
  })
}

test "a frozen reader's torn read is reported after a field that fix guarded is widened"
    with scenarios {
  stdout = """
    Torn read: meter can get old and new bytes of speed together.
      It ends up with the old byte 15 (speed) and the new byte 8 (speed).
                                                   byte 8 (speed)  byte 15 (speed)
        1.  gov    writes bytes 8-11               now new
        2.  meter  reads bytes 8-15 in 2 accesses  gets new        gets old
        3.  gov    writes bytes 12-15                              now new

    1 hazard. Run `torn fix` for a proposal.

    """

  stderr = "torn: speed needs a counter that frozen meter can't check\n"
  with_tool(() => {
    fixed = run_command("fix -", input: frozen_meter)
    expect fixed.stdout
      == frozen_meter
        + "counter speed_seq at 4 size 2 writer gov guards speed\nexempt meter from speed_seq\n"
    expect fixed.stderr.starts_with("Guard speed with speed_seq at bytes 4-5,")
    widened = fixed.stdout.replace("at 0 size 4", "at 8 size 8")
    expect run_command("check -", input: widened) == CommandResult { exit_code: 1, stdout }
    expect run_command("fix -", input: widened) == CommandResult { exit_code: 1, stderr }
  })
}

test "fix refuses a frozen controller's field that a pinned group's writer can undo"
    with scenarios {
  input = """
    participant governor width 4
    participant scada width 4
    participant relay width 1
    field alarm at 0 size 1 writer governor readers scada
    field mode at 1 size 1 writer governor readers scada
    field step at 2 size 1 writer governor readers scada
    field trip at 3 size 1 writer relay readers scada
    group state fields step mode
    pin state
    freeze relay

    """

  stderr = "torn: governor can undo pinned trip when it changes pinned mode\n"
  with_tool(() => {
    expect run_command("fix -", input: input) == CommandResult { exit_code: 1, stderr }
  })
}

test "fix refuses a frozen writer's wide value, even if it has no hazard" with scenarios {
  input = """
    participant relay width 1
    participant scada width 2
    field trip_time at 0 size 6 writer relay readers relay
    freeze relay

    """

  stderr = "torn: trip_time needs a counter that frozen relay can't keep\n"
  with_tool(() => {
    expect run_command("fix -", input: input) == CommandResult { exit_code: 1, stderr }
  })
}

test "fix refuses a read that's torn for a frozen reader" with scenarios {
  input = """
    participant governor width 4
    participant meter width 4
    field gate at 3 size 2 writer governor
    freeze meter

    """

  stderr = "torn: gate needs a counter that frozen meter can't check\n"
  with_tool(() => {
    expect run_command("fix -", input: input) == CommandResult { exit_code: 1, stderr }
  })
}

test "fix lists every reason by its kind, and says nothing of room" with scenarios {
  input = """
    block 8
    participant governor width 4
    participant relay width 1
    field speed at 0 size 4 writer governor
    field trip_time at 4 size 3 writer relay
    field mode at 7 size 1 writer governor
    freeze relay

    """

  stderr = """
    torn: governor can undo pinned trip_time when it changes pinned mode
    torn: trip_time needs a counter that frozen relay can't keep
    torn: speed needs a counter that frozen relay can't check

    """

  with_tool(() => {
    expect run_command("fix -", input: input) == CommandResult { exit_code: 1, stderr }
  })
}

const two_values = """
  participant governor width 4
  participant scada width 2
  field speed at 0 size 4 writer governor
  field power at 4 size 4 writer governor

  """

test "fix --share gives a writer's values one counter" with scenarios {
  stdout = two_values + "counter governor_seq at 8 size 2 writer governor guards speed power\n"
  stderr = """
    Guard speed and power with governor_seq at bytes 8-9, which repeats after 32,768 updates.
    A writer adds 1 to its counter before an update, and 1 after it. A reader reads
    the counters, the fields and the counters again, and starts over unless each
    counter was even and unchanged. It has to finish before a counter can repeat.
    The new layout takes 12 bytes.

    """

  with_tool(() => {
    expect run_command("fix --share -", input: two_values) == CommandResult { stdout, stderr }
  })
}

test "with --share, it's the merged layout that has to fit the block" with scenarios {
  lines = two_values + """
    field gate_pos at 8 size 2 writer governor
    field gate_limit at 10 size 2 writer governor
    group gate fields gate_pos gate_limit

    """

  input = "block 16\n" + lines
  stdout = input + "counter governor_seq at 12 size 2 writer governor guards gate speed power\n"
  stderr = "torn: the smallest safe layout found takes 16 bytes, but the block has 12\n"
  with_tool(() => {
    fixed = run_command("fix --share -", input: input)
    expect (fixed.exit_code, fixed.stdout) == (0, stdout)
    expect fixed.stderr.lines()[0]
      == "Guard gate, speed and power with governor_seq at bytes 12-13, which repeats after 32,768 updates."
    expect run_command("fix -", input: input).exit_code == 1
    expect run_command("fix --share -", input: "block 12\n" + lines)
      == CommandResult { exit_code: 1, stderr }
  })
}

test "with --share, each writer of a group still has its own counter" with scenarios {
  input = """
    participant governor width 2
    participant exciter width 2
    participant scada width 2
    field energy at 0 size 4 writer governor
    field speed at 4 size 2 writer governor
    field mvar at 6 size 2 writer exciter
    field setpoint at 8 size 4 writer scada
    field limit at 12 size 4 writer scada
    group point fields speed mvar

    """

  counters = """
    counter governor_seq at 16 size 2 writer governor guards point energy
    counter point_exciter_seq at 18 size 2 writer exciter guards point
    counter scada_seq at 20 size 2 writer scada guards setpoint limit

    """

  with_tool(() => {
    fixed = run_command("fix --share -", input: input)
    expect (fixed.exit_code, fixed.stdout) == (0, input + counters)
    expect fixed.stderr.contains("Guard point with point_exciter_seq at bytes 18-19,")
  })
}

test "with --share, a counter in the file keeps its name and guards no more" with scenarios {
  input = two_values + """
    field energy at 8 size 8 writer governor
    counter governor_seq at 16 size 2 writer governor guards speed
    reserve at 18 size 3

    """

  stdout = input + "counter governor_seq2 at 22 size 2 writer governor guards power energy\n"
  with_tool(() => {
    fixed = run_command("fix --share -", input: input)
    expect (fixed.exit_code, fixed.stdout) == (0, stdout)
    expect fixed.stderr.contains("Guard power and energy with governor_seq2 at bytes 22-23,")
  })
}

test "a merged counter takes its bytes after the fields that move" with scenarios {
  input = two_values + """
    field mode at 8 size 1 writer governor
    field request at 9 size 1 writer scada
    pin request

    """

  stdout = input.replace("mode at 8", "mode at 12")
    + "counter governor_seq at 14 size 2 writer governor guards speed power\n"
  with_tool(() => {
    fixed = run_command("fix --share -", input: input)
    expect (fixed.exit_code, fixed.stdout) == (0, stdout)
    expect fixed.stderr.starts_with("Move mode from byte 8 to byte 12.\n")
  })
}

test "with --share, a frozen writer is still refused once for each value" with scenarios {
  stderr = """
    torn: speed needs a counter that frozen governor can't keep
    torn: power needs a counter that frozen governor can't keep

    """

  with_tool(() => {
    expect run_command("fix --share -", input: two_values + "freeze governor\n")
      == CommandResult { exit_code: 1, stderr }
  })
}

// Returns what plain fix prints, once it's known that --share does the same and says so.
fn unmerged_answer(input: Str) -> Text {
  plain = run_command("fix -", input: input)
  stderr = "No layout with merged counters was found, so none are merged.\n" + plain.stderr
  expect run_command("fix --share -", input: input)
    == CommandResult { stdout: plain.stdout, stderr }
  plain.stdout
}

test "--share gives plain fix's answer if the merged counters don't fit" with scenarios {
  input = """
    block 20
    participant a width 4
    participant b width 4
    participant r1 width 1
    participant r2 width 2
    field p at 0 size 3 writer a readers r1
    field q at 8 size 4 writer a readers r1
    field s at 16 size 3 writer b readers r1
    field t at 12 size 4 writer a readers r2
    pin p q s t

    """

  counters = """
    counter p_seq at 3 size 1 writer a guards p
    counter q_seq at 4 size 1 writer a guards q
    counter s_seq at 19 size 1 writer b guards s
    counter t_seq at 6 size 2 writer a guards t

    """

  with_tool(() => { expect unmerged_answer(input) == input + counters })
}

test "--share gives plain fix's answer if only that spares a frozen writer a counter"
    with scenarios {
  input = """
    block 12
    participant relay width 1
    participant pump width 1
    participant scada width 4
    field trip at 0 size 1 writer relay readers scada
    field flow at 11 size 1 writer pump readers scada
    field x at 1 size 2 writer pump readers scada
    field y at 3 size 2 writer pump readers scada
    field z at 5 size 2 writer pump readers scada
    group state fields trip flow
    freeze relay

    """

  moved = input
    .replace("flow at 11", "flow at 1 ")
    .replace("x at 1", "x at 2")
    .replace("y at 3", "y at 4")
    .replace("z at 5", "z at 6")
  counters = """
    counter x_seq at 8 size 1 writer pump guards x
    counter y_seq at 9 size 1 writer pump guards y
    counter z_seq at 10 size 1 writer pump guards z

    """

  with_tool(() => { expect unmerged_answer(input) == moved + counters })
}

test "check refuses --share, and the help describes it" with scenarios {
  with_tool(() => {
    expect run_command("check --share -", input: two_values)
      == CommandResult { exit_code: 2, stderr: "torn: unknown option --share (see --help)\n" }
    expect run_command("--help").stdout.contains("--share")
    expect run_command("fix --help").stdout.contains("--share  merge each writer's new counters")
  })
}

// Returns the first line of each hazard that the model finds.
fn headlines(block: Layout) -> List<Text> {
  torn = model.torn_reads(block)
    .map(((value, reader)) => "Torn read: {reader} can get old and new bytes of {value} together.")
  lost = model.lost_updates(block).map(((name, rewriter)) => {
    slot = block.slots.first_where(slot => slot.name == name) else panic("the model names a slot")
    "Lost update: {rewriter} can undo {block.participants[slot.writer].name}'s update to {name}."
  })

  (torn + lost).sorted()
}

// Returns the line for each of the model's counters.
fn limit_lines(block: Layout) -> List<Text> {
  model.counter_pieces(block).map((name, pieces) => {
    limit = model.limit(pieces)
    if pieces.size == 1 { return "{name} repeats after {limit} updates.\n" }
    "{name} takes several accesses, so it may seem to repeat after {limit} updates.\n"
  })
}

// Returns how each line that lists a change should begin.
fn changes(block: Layout, fixed: Layout) -> List<Text> {
  var lines = List<Text>()
  for id: SlotId, slot in fixed.slots {
    if block.slots.get(Int(id)) is some(before) {
      if before != slot {
        lines.push("Move {slot.name} from {before.bytes} to {slot.bytes}.")
      }
    } else {
      for value in fixed.values.filter(value => value.counters.has(id)) {
        lines.push("Guard {value.name} with {slot.name} at {slot.bytes}")
      }
    }
  }

  lines
}

test "check prints the model's hazards, and fix prints a file without any and lists each change"
    with scenarios {
  set_time_limit(120s)
  with_tool(() => {
    for seed in 0..200 {
      Sample { block, text } = samples.draw(seed)
      checked = run_command("check -", input: text)
      shown = checked.stdout.lines()
        .filter(line => line.starts_with("Torn ") or line.starts_with("Lost "))
      expect (seed, shown.map(line => "{line}").sorted()) == (seed, headlines(block))
      expect checked.exit_code == if shown.is_empty() { 0 } else { 1 }

      mended = run_command("fix -", input: text)
      fixed = syntax.parse(mended.stdout)
      expect mended.exit_code == 0 and headlines(fixed).is_empty()
      listed = mended.stderr.lines()
        .filter(line => line.starts_with("Move ") or line.starts_with("Guard "))
      expect (seed, listed.map(line => "{line.cut(',').0}")) == (seed, changes(block, fixed))
      warnings = limit_lines(fixed).filter(line => line.contains("several"))
      expect mended.stderr.ends_with(warnings.join(""))
      expect mended.stderr.count("several") == warnings.size

      rechecked = run_command("check -", input: mended.stdout).stdout
      expect rechecked.ends_with(limit_lines(fixed).join(""))
      expect rechecked.count(" updates.") == limit_lines(fixed).size
    }
  })
}

test "fix --share prints the model's layout, and lists each new counter once with all of its values"
    with scenarios {
  set_time_limit(120s)
  with_tool(() => {
    for seed in 0..200 {
      Sample { block, text } = samples.draw(seed)
      shared = model.with_shared_counters(block, plan.propose(block))
      mended = run_command("fix --share -", input: text)
      expect (seed, mended.exit_code, syntax.parse(mended.stdout)) == (seed, 0, shared)

      guards = mended.stderr.lines().filter(line => line.starts_with("Guard "))
      expect guards.size == shared.slots.size - block.slots.size
      for at, line in guards {
        id = SlotId(block.slots.size + at)
        counter = shared.slots[id]
        guarded = shared.values.filter(value => value.counters.has(id)).map(value => value.name)
        expect line.replace(" and ", ", ")
          .starts_with("Guard {guarded.join(", ")} with {counter.name} at {counter.bytes},")
      }
    }
  })
}

fn constraints(text: Str) -> List<Text> {
  text.lines().filter(line => line.cut(' ').0 is "pin" | "reserve" | "freeze").map(line => "{line}")
}

test "pins, reservations and freezes change nothing for check, and stay in the file that fix prints"
    with scenarios {
  set_time_limit(120s)
  with_tool(() => {
    for seed in 0..200 {
      Sample { block, text } = samples.draw_constrained(seed)
      expect run_command("check -", input: text)
        == run_command("check -", input: samples.draw(seed).text)
      mended = run_command("fix -", input: text)
      proposal = plan.propose(block) catch plan.Blocked(e) {
        expect (mended.exit_code, mended.stdout, mended.stderr.lines().size)
          == (1, "", e.reasons.size)
        continue
      }

      expect mended.exit_code == 0 and syntax.parse(mended.stdout) == proposal
      expect constraints(mended.stdout) == constraints(text)
    }
  })
}

// Replaces one word of a valid file with another of its words, or with an extreme number.
test "a damaged file is refused or mended, and never causes a panic" {
  valid = crowded
    + "block 16\ngroup g fields speed tripped\ncounter n at 8 size 1 writer relay guards g"
    + each("", "\npin tripped\nreserve at 4 size 2", "\nfreeze relay")
  words = valid.replace("\n", " \n ").split(' ').list()
  extremes: List<Str> = ["", "0", "0x", "4294967295", "4294967296", "é"]
  for at in 0..words.size {
    for replacement in Set.of((words + extremes).map(word => "{word}")) {
      text = (words[..at].join(" ") + " {replacement} " + words[at + 1..].join(" "))
      block = syntax.parse(text) catch _ { continue }
      for hazard in hazards.find(block) { _ = report.describe_hazard(block, hazard) }
      proposal = plan.propose(block) catch _ { continue }
      expect syntax.parse(rewrite.apply(text, block, proposal)) == proposal
    }
  }
}
