// These tests run the real main on a simulated machine, with wrong command lines and wrong files.
// The tests in commands/ do so with valid ones, a subject to a file, and share the helpers here.
import server/scenarios { CommandResult, run_command, write_file }

pub fn with_tool(scene: fn()) { scenarios.run(main, autostart: false, scene) }

// This is written out again, so that a slip in report.stet's wording fails a test.
pub const protocol = """
  A writer adds 1 to its counter before an update, and 1 after it. A reader reads
  the counters, the fields and the counters again, and starts over unless each
  counter was even and unchanged. It has to finish before a counter can repeat.

  """

pub const safe_with_counters = "No hazards, if the counters are used as follows.\n" + protocol

pub const crowded = """
  participant governor width 4
  participant relay width 1
  field speed at 0 size 2 writer governor
  field tripped at 2 size 1 writer relay  # 1 after a trip

  """

test "input that can't be read, or has a mistake, exits with 2" with scenarios {
  with_tool(() => {
    expect run_command("check x")
      == CommandResult { exit_code: 2, stderr: "torn: \"x\": no such file or folder\n" }
    write_file("binary", [u8(0xff)])
    expect run_command("check binary")
      == CommandResult { exit_code: 2, stderr: "torn: binary: the file isn't UTF-8\n" }
    expect run_command("check -", input: "\ngroup g fields x")
      == CommandResult { exit_code: 2, stderr: "torn: -:2: there's no field x\n" }
    expect run_command("").exit_code == 2
    expect run_command("--help").stdout.contains("usage")
  })
}

test "check doesn't pass the output of a fix that failed" with scenarios {
  with_tool(() => {
    failed = run_command("fix -", input: "block 4\n" + crowded)
    expect run_command("check -", input: failed.stdout)
      == CommandResult { exit_code: 2, stderr: "torn: -: the file lists no fields\n" }
  })
}

test "either command refuses a file that ends before its first field" with scenarios {
  input = each("", "# status\n", "block 4\nparticipant governor width 4\n")
  with_tool(() => {
    for command in ["check -", "fix -"] {
      expect run_command(command, input: input)
        == CommandResult { exit_code: 2, stderr: "torn: -: the file lists no fields\n" }
    }
  })
}

test "check refuses a block that a participant's read would run past" with scenarios {
  input = """
    block 12
    participant scada read 8 write 4
    participant governor width 4
    field speed at 8 size 4 writer governor

    """

  stderr = "torn: -:2: the block isn't a whole number of scada's 8-byte units\n"
  with_tool(() => {
    expect run_command("check -", input: input) == CommandResult { exit_code: 2, stderr }
  })
}

test "a comment that ends with a lone CR doesn't hide the field after it" with scenarios {
  input = """
    participant governor width 4
    participant relay width 1
    field mode at 0 size 1 writer governor  # 0 when stopped\rfield tripped at 1 size 1 writer relay
    """

  with_tool(() => {
    expect run_command("check -", input: input)
      == CommandResult { exit_code: 2, stderr: "torn: -:3: a line has to end with LF or CR LF\n" }
  })
}

test "check names a field that's on reserved bytes" with scenarios {
  input = """
    block 16
    participant governor width 4
    field speed at 0 size 4 writer governor
    field gate at 12 size 2 writer governor
    reserve at 13 size 3

    """

  stderr = "torn: -:4: gate is on bytes that line 5 reserves\n"
  with_tool(() => {
    expect run_command("check -", input: input) == CommandResult { exit_code: 2, stderr }
  })
}

// Replaces one word of a valid file with another of its words, or with an extreme number.
test "a damaged file is refused or mended, and never causes a panic" {
  valid = crowded
    + "block 16\ngroup g fields speed tripped\ncounter n at 8 size 1 writer relay guards g"
    + each("", "\npin tripped\nreserve at 4 size 2", "\nfreeze relay")
  words = valid.replace("\n", " \n ").split(' ').list()
  extremes: List<Str> = ["", "0", "0x", "4294967295", "4294967296", "é"]
  for at in 0..words.size {
    for replacement in Set.of((words + extremes).map(word => "{word}")) {
      text = (words[..at].join(" ") + " {replacement} " + words[at + 1..].join(" "))
      block = syntax.parse(text) catch _ { continue }
      for hazard in hazards.find(block) { _ = report.describe_hazard(block, hazard) }
      proposal = plan.propose(block) catch _ { continue }
      expect syntax.parse(rewrite.apply(text, block, proposal)) == proposal
    }
  }
}
