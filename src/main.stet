// The command line of torn. Only this module reads or prints.
import cli
import io
import system
import ./hazards
import ./layout { Layout }
import ./plan
import ./report
import ./rewrite
import ./rules
import ./syntax

// Finds values in a shared memory block that could be read half-updated, or lose an update.
type Command =
  // show each hazard, with accesses that reproduce it
  | check(file: cli.FileOrDash)
  // print the layout with new offsets and counters (--share merges each writer's new ones)
  | fix(file: cli.FileOrDash, FixOptions)

data FixOptions {
  share: Bool,  // merge each writer's new counters of the same size into one
}

Command is cli.Cli
FixOptions is cli.Cli

const unsafe_layout: u8 = 1
const bad_input: u8 = 2
const output_lost: u8 = 3

fn complain(exit_code: u8, message: Str) -> u8 {
  io.report(exit_code, system.unquoted_line("torn: {message}"))
}

// Every rule holds of an empty layout, so a verdict on one would only hide that the file was lost.
spec fn has_fields(block: Layout) -> Bool { block.slots.size > 0 }

fn check(block: Layout) -> u8 {
  proved require rules.slots_are_apart(block) and has_fields(block)
  claim if succeeds {
    result == if rules.has_no_hazard(block) { 0 } else { unsafe_layout }
  }

  found = hazards.find(block)
  io.with_stdout(add => {
    for hazard in found { add(report.describe_hazard(block, hazard) + "\n") }
    add(report.verdict(block, found))
  })

  if found.is_empty() { 0 } else { unsafe_layout }
}

// The new layout goes to standard output, and its changes and warnings to standard error.
fn fix(text: Str, block: Layout, options: FixOptions) -> u8 {
  proved require rules.slots_are_apart(block) and has_fields(block)

  // No option makes it refuse a file that it would mend without.
  claim if succeeds and result != 0 { plan.propose(block, false) failed }

  answer = plan.answer(block, options.share) catch refusal {
    for line in report.describe_refusal(block, refusal) { _ = complain(unsafe_layout, line) }
    return unsafe_layout
  }

  io.with_stdout(add => add(rewrite.apply(text, block, answer.proposal)))
  io.print_error(report.describe_answer(block, answer).trim_end())
  0
}

fn main() -> u8 {
  command = cli.read<Command>("torn") catch e { return cli.report(e) }
  file = match command {
    :check(named) | :fix(named, _) => named
  }

  name = system.unquoted_line(file.text())
  bytes = io.reader_or_stdin(file.path()).read_all() catch e { return complain(bad_input, "{e}") }
  text = bytes.utf8() else return complain(bad_input, "{name}: the file isn't UTF-8")
  block = syntax.parse(text) catch e { return complain(bad_input, "{name}:{e.line}: {e.message}") }

  if block.slots.is_empty() {
    return complain(bad_input, "{name}: the file lists no fields")
  }

  match command {
    :check(_) => check(block)
    :fix(_, options) => fix(text, block, options)
  } catch e {
    complain(output_lost, "the output is incomplete: {e}")
  }
}
