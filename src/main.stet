// The command line of torn. Only this module reads or prints.
import cli
import io
import system
import ./syntax

// Finds values in a shared memory block that could be read half-updated, or lose an update.
type Command =
  | check(file: cli.FileOrDash)  // read a layout, and report any mistake in it

Command is cli.Cli

const bad_input: u8 = 2

fn complain(exit_code: u8, message: Str) -> u8 {
  io.report(exit_code, "torn: {system.unquoted_line(message)}")
}

fn main() -> u8 {
  command = cli.read<Command>("torn") catch e { return cli.report(e) }
  :check(file) = command
  bytes = io.reader_or_stdin(file.path()).read_all() catch e { return complain(bad_input, "{e}") }
  text = bytes.utf8() else return complain(bad_input, "{file.text()}: the file isn't UTF-8")
  _ = syntax.parse(text) catch e {
    return complain(bad_input, "{file.text()}:{e.line}: {e.message}")
  }

  0
}
