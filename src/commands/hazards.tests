// The examples that `check` prints.
import server/scenarios { CommandResult, run_command }
import ../main { with_tool }

test "check shows a lost update, and only by the participant that rewrites" with scenarios {
  input = """
    participant governor width 4
    participant relay width 1
    field mode at 0 size 1 writer governor
    field tripped at 1 size 1 writer relay
    """

  stdout = """
    Lost update: governor can undo relay's update to tripped.
      It rewrites 4 bytes at a time to change mode.
                                             byte 1 (tripped)
        1.  governor  reads bytes 0-3        gets old
        2.  relay     writes byte 1          now new
        3.  governor  writes back bytes 0-3  old again

    1 hazard. Run `torn fix` for a proposal.

    """

  with_tool(() => {
    expect run_command("check -", input: input) == CommandResult { exit_code: 1, stdout }
    expect run_command("check -", input: input.replace("at 1", "at 4"))
      == CommandResult { stdout: "No hazards.\n" }
  })
}

test "check shows a read that a narrow reader tears, and one that a narrow writer does"
    with scenarios {
  input = """
    participant governor width 4
    participant gauge width 1
    field speed at 0 size 4 writer governor
    field head at 4 size 2 writer gauge
    """

  stdout = """
    Torn read: gauge can get old and new bytes of speed together.
      It ends up with the old byte 0 (speed) and the new byte 3 (speed).
                                                     byte 0 (speed)  byte 3 (speed)
        1.  gauge     reads byte 0                   gets old
        2.  governor  writes bytes 0-3               now new         now new
        3.  gauge     reads bytes 1-3 in 3 accesses                  gets new

    Torn read: governor can get old and new bytes of head together.
      It ends up with the old byte 5 (head) and the new byte 4 (head).
                                       byte 4 (head)  byte 5 (head)
        1.  gauge     writes byte 4    now new
        2.  governor  reads bytes 4-7  gets new       gets old
        3.  gauge     writes byte 5                   now new

    2 hazards. Run `torn fix` for a proposal.

    """

  with_tool(() => {
    expect run_command("check -", input: input) == CommandResult { exit_code: 1, stdout }
  })
}

test "check shows a torn read whose first byte shares a unit with another writer's counter"
    with scenarios {
  input = """
    participant relay width 1
    participant governor width 1
    participant pump width 1
    participant gauge width 2
    counter trips at 0 size 1 writer relay guards state
    field speed at 1 size 1 writer governor readers gauge
    field flow at 2 size 1 writer pump readers gauge
    field tripped at 3 size 1 writer relay readers gauge
    group state fields speed flow tripped
    """

  stdout = """
    Torn read: gauge can get old and new bytes of state together.
      It ends up with the old byte 1 (speed) and the new byte 2 (flow).
                                                    byte 1 (speed)  byte 2 (flow)
        1.  gauge     checks counters in bytes 0-1
        2.  gauge     reads bytes 0-1               gets old
        3.  governor  writes byte 1                 now new
        4.  pump      writes byte 2                                 now new
        5.  gauge     reads bytes 2-3                               gets new
        6.  gauge     checks counters in bytes 0-1

    1 hazard. Run `torn fix` for a proposal.

    """

  with_tool(() => {
    expect run_command("check -", input: input) == CommandResult { exit_code: 1, stdout }
  })
}

test "check shows the torn reads before the lost updates" with scenarios {
  input = """
    participant governor width 4
    participant relay width 1
    field gate at 0 size 2 writer governor
    field trip at 2 size 1 writer relay

    """

  stdout = """
    Torn read: relay can get old and new bytes of gate together.
      It ends up with the old byte 0 (gate) and the new byte 1 (gate).
                                        byte 0 (gate)  byte 1 (gate)
        1.  relay     reads byte 0      gets old
        2.  governor  writes bytes 0-3  now new        now new
        3.  relay     reads byte 1                     gets new

    Lost update: governor can undo relay's update to trip.
      It rewrites 4 bytes at a time to change gate.
                                             byte 2 (trip)
        1.  governor  reads bytes 0-3        gets old
        2.  relay     writes byte 2          now new
        3.  governor  writes back bytes 0-3  old again

    2 hazards. Run `torn fix` for a proposal.

    """

  with_tool(() => {
    expect run_command("check -", input: input) == CommandResult { exit_code: 1, stdout }
  })
}
