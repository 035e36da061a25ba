// These tests run the real main on a simulated machine.
import server/scenarios { CommandResult, run_command, write_file }

fn with_tool(scene: fn()) { scenarios.run(main, autostart: false, scene) }

test "input that can't be read, or has a mistake, exits with 2" with scenarios {
  with_tool(() => {
    expect run_command("check x")
      == CommandResult { exit_code: 2, stderr: "torn: \"x\": no such file or folder\n" }
    write_file("binary", [u8(0xff)])
    expect run_command("check binary")
      == CommandResult { exit_code: 2, stderr: "torn: binary: the file isn't UTF-8\n" }
    expect run_command("check -", input: "\ngroup g fields x")
      == CommandResult { exit_code: 2, stderr: "torn: -:2: there's no field x\n" }
    expect run_command("").exit_code == 2
    expect run_command("--help").stdout.contains("usage")
  })
}
