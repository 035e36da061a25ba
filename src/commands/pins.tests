// How `fix` works around pins and reservations.
import server/scenarios { CommandResult, run_command }
import ../main { with_tool }

test "fix moves a pinned field's neighbor, though that's at the lower offset" with scenarios {
  input = """
    participant governor width 4
    participant relay width 1
    field mode at 0 size 1 writer governor
    field cause at 1 size 1 writer relay
    field trip at 2 size 1 writer relay
    pin trip  # set in firmware
    reserve at 4 size 1

    """

  stdout = input.replace("mode at 0", "mode at 5")
  stderr = "Move mode from byte 0 to byte 5.\nThe new layout takes 8 bytes.\n"
  with_tool(() => {
    expect run_command("fix -", input: input) == CommandResult { stdout, stderr }
  })
}

test "fix guards a narrow value that has a pinned field" with scenarios {
  input = """
    pin upper gate
    participant governor width 4
    participant scada width 4
    field upper at 0 size 2 writer governor
    field lower at 4 size 2 writer governor
    field gate at 7 size 2 writer governor
    group head fields upper lower
    reserve at 0x0f size 2

    """

  counters = """
    counter head_seq at 20 size 4 writer governor guards head
    counter gate_seq at 24 size 4 writer governor guards gate

    """

  with_tool(() => {
    fixed = run_command("fix -", input: input)
    expect (fixed.exit_code, fixed.stdout) == (0, input + counters)
    expect fixed.stderr.contains("Guard gate with gate_seq at bytes 24-27,")
  })
}

test "fix packs the rest anew around what's pinned and reserved" with scenarios {
  input = """
    block 16
    participant governor width 4
    participant scada width 4
    reserve at 0 size 2
    field gate at 4 size 2 writer governor
    field energy at 8 size 8 writer governor
    pin energy

    """

  stdout = input.replace("gate at 4", "gate at 2")
    + "counter energy_seq at 4 size 4 writer governor guards energy\n"
  with_tool(() => {
    fixed = run_command("fix -", input: input)
    expect (fixed.exit_code, fixed.stdout) == (0, stdout)
    expect fixed.stderr.starts_with("Move gate from bytes 4-5 to bytes 2-3.\n")
  })
}

test "fix names each pinned victim once, with the writer's lowest pinned slot" with scenarios {
  input = """
    block 8
    participant governor width 8
    participant relay width 1
    field alarm at 0 size 1 writer governor
    field step at 2 size 1 writer governor
    field mode at 1 size 1 writer governor
    field trip at 3 size 2 writer relay
    counter trips at 5 size 1 writer relay guards trip
    field cause at 6 size 1 writer relay
    pin step mode trip trips

    """

  stderr = """
    torn: governor can undo pinned trip when it changes pinned mode
    torn: governor can undo pinned trips when it changes pinned mode

    """

  with_tool(() => {
    expect run_command("fix -", input: input) == CommandResult { exit_code: 1, stderr }
  })
}
