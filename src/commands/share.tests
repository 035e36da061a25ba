// The counters that `fix --share` merges.
import server/scenarios { CommandResult, run_command }
import ../main { protocol, with_tool }

const two_values = """
  participant governor width 4
  participant scada width 2
  field speed at 0 size 4 writer governor
  field power at 4 size 4 writer governor

  """

test "fix --share gives a writer's values one counter" with scenarios {
  stdout = two_values + "counter governor_seq at 8 size 2 writer governor guards speed power\n"
  stderr = """
    Guard speed and power with governor_seq at bytes 8-9, which repeats after 32,768 updates.
    {protocol}The new layout takes 12 bytes.

    """

  with_tool(() => {
    expect run_command("fix --share -", input: two_values) == CommandResult { stdout, stderr }
  })
}

test "with --share, it's the merged layout that has to fit the block" with scenarios {
  lines = two_values + """
    field gate_pos at 8 size 2 writer governor
    field gate_limit at 10 size 2 writer governor
    group gate fields gate_pos gate_limit

    """

  input = "block 16\n" + lines
  stdout = input + "counter governor_seq at 12 size 2 writer governor guards gate speed power\n"
  stderr = "torn: the smallest safe layout found takes 16 bytes, but the block has 12\n"
  with_tool(() => {
    fixed = run_command("fix --share -", input: input)
    expect (fixed.exit_code, fixed.stdout) == (0, stdout)
    expect fixed.stderr.lines()[0]
      == "Guard gate, speed and power with governor_seq at bytes 12-13, which repeats after 32,768 updates."
    expect run_command("fix -", input: input).exit_code == 1
    expect run_command("fix --share -", input: "block 12\n" + lines)
      == CommandResult { exit_code: 1, stderr }
  })
}

test "with --share, each writer of a group still has its own counter" with scenarios {
  input = """
    participant governor width 2
    participant exciter width 2
    participant scada width 2
    field energy at 0 size 4 writer governor
    field speed at 4 size 2 writer governor
    field mvar at 6 size 2 writer exciter
    field setpoint at 8 size 4 writer scada
    field limit at 12 size 4 writer scada
    group point fields speed mvar

    """

  counters = """
    counter governor_seq at 16 size 2 writer governor guards point energy
    counter point_exciter_seq at 18 size 2 writer exciter guards point
    counter scada_seq at 20 size 2 writer scada guards setpoint limit

    """

  with_tool(() => {
    fixed = run_command("fix --share -", input: input)
    expect (fixed.exit_code, fixed.stdout) == (0, input + counters)
    expect fixed.stderr.contains("Guard point with point_exciter_seq at bytes 18-19,")
  })
}

test "with --share, a counter in the file keeps its name and guards no more" with scenarios {
  input = two_values + """
    field energy at 8 size 8 writer governor
    counter governor_seq at 16 size 2 writer governor guards speed
    reserve at 18 size 3

    """

  stdout = input + "counter governor_seq2 at 22 size 2 writer governor guards power energy\n"
  with_tool(() => {
    fixed = run_command("fix --share -", input: input)
    expect (fixed.exit_code, fixed.stdout) == (0, stdout)
    expect fixed.stderr.contains("Guard power and energy with governor_seq2 at bytes 22-23,")
  })
}

test "a merged counter takes its bytes after the fields that move" with scenarios {
  input = two_values + """
    field mode at 8 size 1 writer governor
    field request at 9 size 1 writer scada
    pin request

    """

  stdout = input.replace("mode at 8", "mode at 12")
    + "counter governor_seq at 14 size 2 writer governor guards speed power\n"
  with_tool(() => {
    fixed = run_command("fix --share -", input: input)
    expect (fixed.exit_code, fixed.stdout) == (0, stdout)
    expect fixed.stderr.starts_with("Move mode from byte 8 to byte 12.\n")
  })
}

test "with --share, a frozen writer is still refused once for each value" with scenarios {
  stderr = """
    torn: speed needs a counter that frozen governor can't keep
    torn: power needs a counter that frozen governor can't keep

    """

  with_tool(() => {
    expect run_command("fix --share -", input: two_values + "freeze governor\n")
      == CommandResult { exit_code: 1, stderr }
  })
}

// Returns what plain fix prints, once it's known that --share does the same and says so.
fn unmerged_answer(input: Str) -> Text {
  plain = run_command("fix -", input: input)
  stderr = "No layout with merged counters was found, so none are merged.\n" + plain.stderr
  expect run_command("fix --share -", input: input)
    == CommandResult { stdout: plain.stdout, stderr }
  plain.stdout
}

test "--share gives plain fix's answer if the merged counters don't fit" with scenarios {
  input = """
    block 20
    participant a width 4
    participant b width 4
    participant r1 width 1
    participant r2 width 2
    field p at 0 size 3 writer a readers r1
    field q at 8 size 4 writer a readers r1
    field s at 16 size 3 writer b readers r1
    field t at 12 size 4 writer a readers r2
    pin p q s t

    """

  counters = """
    counter p_seq at 3 size 1 writer a guards p
    counter q_seq at 4 size 1 writer a guards q
    counter s_seq at 19 size 1 writer b guards s
    counter t_seq at 6 size 2 writer a guards t

    """

  with_tool(() => { expect unmerged_answer(input) == input + counters })
}

test "--share gives plain fix's answer if only that spares a frozen writer a counter"
    with scenarios {
  input = """
    block 12
    participant relay width 1
    participant pump width 1
    participant scada width 4
    field trip at 0 size 1 writer relay readers scada
    field flow at 11 size 1 writer pump readers scada
    field x at 1 size 2 writer pump readers scada
    field y at 3 size 2 writer pump readers scada
    field z at 5 size 2 writer pump readers scada
    group state fields trip flow
    freeze relay

    """

  moved = input
    .replace("flow at 11", "flow at 1 ")
    .replace("x at 1", "x at 2")
    .replace("y at 3", "y at 4")
    .replace("z at 5", "z at 6")
  counters = """
    counter x_seq at 8 size 1 writer pump guards x
    counter y_seq at 9 size 1 writer pump guards y
    counter z_seq at 10 size 1 writer pump guards z

    """

  with_tool(() => { expect unmerged_answer(input) == moved + counters })
}

test "check refuses --share, and the help describes it" with scenarios {
  with_tool(() => {
    expect run_command("check --share -", input: two_values)
      == CommandResult { exit_code: 2, stderr: "torn: unknown option --share (see --help)\n" }
    expect run_command("--help").stdout.contains("--share")
    expect run_command("fix --help").stdout.contains("--share  merge each writer's new counters")
  })
}
