// These tests run the real main on a simulated machine.
import server/scenarios { CommandResult, run_command, write_file }

fn with_tool(scene: fn()) { scenarios.run(main, autostart: false, scene) }

test "input that can't be read, or has a mistake, exits with 2" with scenarios {
  with_tool(() => {
    expect run_command("check x")
      == CommandResult { exit_code: 2, stderr: "torn: \"x\": no such file or folder\n" }
    write_file("binary", [u8(0xff)])
    expect run_command("check binary")
      == CommandResult { exit_code: 2, stderr: "torn: binary: the file isn't UTF-8\n" }
    expect run_command("check -", input: "\ngroup g fields x")
      == CommandResult { exit_code: 2, stderr: "torn: -:2: there's no field x\n" }
    expect run_command("").exit_code == 2
    expect run_command("--help").stdout.contains("usage")
  })
}

test "check shows a lost update, and only by the participant that rewrites" with scenarios {
  input = """
    participant governor width 4
    participant relay width 1
    field mode at 0 size 1 writer governor
    field tripped at 1 size 1 writer relay
    """

  stdout = """
    Lost update: governor can undo relay's update to tripped.
      It rewrites 4 bytes at a time to change mode.
                                             byte 1 (tripped)
        1.  governor  reads bytes 0-3        gets old
        2.  relay     writes byte 1          now new
        3.  governor  writes back bytes 0-3  old again

    1 hazard.

    """

  with_tool(() => {
    expect run_command("check -", input: input) == CommandResult { exit_code: 1, stdout }
    expect run_command("check -", input: input.replace("at 1", "at 4"))
      == CommandResult { stdout: "No hazards.\n" }
  })
}
