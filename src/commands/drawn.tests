// Both commands are compared with the model, on drawn files.
import server/scenarios { run_command }
import ../layout { Layout, SlotId }
import ../main { with_tool }
import ../model
import ../plan
import ../samples { Sample }
import ../syntax

// Returns the first line of each hazard that the model finds.
fn headlines(block: Layout) -> List<Text> {
  torn = model.torn_reads(block)
    .map(((value, reader)) => "Torn read: {reader} can get old and new bytes of {value} together.")
  lost = model.lost_updates(block).map(((name, rewriter)) => {
    slot = block.slots.first_where(slot => slot.name == name) else panic("the model names a slot")
    "Lost update: {rewriter} can undo {block.participants[slot.writer].name}'s update to {name}."
  })

  (torn + lost).sorted()
}

// Returns the line for each of the model's counters.
fn limit_lines(block: Layout) -> List<Text> {
  model.counter_pieces(block).map((name, pieces) => {
    limit = model.limit(pieces)
    if pieces.size == 1 { return "{name} repeats after {limit} updates.\n" }
    "{name} takes several accesses, so it may seem to repeat after {limit} updates.\n"
  })
}

// Returns how each line that lists a change should begin.
fn changes(block: Layout, fixed: Layout) -> List<Text> {
  var lines = List<Text>()
  for id: SlotId, slot in fixed.slots {
    if block.slots.get(Int(id)) is some(before) {
      if before != slot {
        lines.push("Move {slot.name} from {before.bytes} to {slot.bytes}.")
      }
    } else {
      for value in fixed.values.filter(value => value.counters.has(id)) {
        lines.push("Guard {value.name} with {slot.name} at {slot.bytes}")
      }
    }
  }

  lines
}

test "check prints the model's hazards, and fix prints a file without any and lists each change"
    with scenarios {
  set_time_limit(120s)
  with_tool(() => {
    for seed in 0..200 {
      Sample { block, text } = samples.draw(seed)
      checked = run_command("check -", input: text)
      shown = checked.stdout.lines()
        .filter(line => line.starts_with("Torn ") or line.starts_with("Lost "))
      expect (seed, shown.map(line => "{line}").sorted()) == (seed, headlines(block))
      expect checked.exit_code == if shown.is_empty() { 0 } else { 1 }

      mended = run_command("fix -", input: text)
      fixed = syntax.parse(mended.stdout)
      expect mended.exit_code == 0 and headlines(fixed).is_empty()
      listed = mended.stderr.lines()
        .filter(line => line.starts_with("Move ") or line.starts_with("Guard "))
      expect (seed, listed.map(line => "{line.cut(',').0}")) == (seed, changes(block, fixed))
      warnings = limit_lines(fixed).filter(line => line.contains("several"))
      expect mended.stderr.ends_with(warnings.join(""))
      expect mended.stderr.count("several") == warnings.size

      rechecked = run_command("check -", input: mended.stdout).stdout
      expect rechecked.ends_with(limit_lines(fixed).join(""))
      expect rechecked.count(" updates.") == limit_lines(fixed).size
    }
  })
}

test "fix --share prints the model's layout, and lists each new counter once with all of its values"
    with scenarios {
  set_time_limit(120s)
  with_tool(() => {
    for seed in 0..200 {
      Sample { block, text } = samples.draw(seed)
      shared = model.with_shared_counters(block, plan.propose(block))
      mended = run_command("fix --share -", input: text)
      expect (seed, mended.exit_code, syntax.parse(mended.stdout)) == (seed, 0, shared)

      guards = mended.stderr.lines().filter(line => line.starts_with("Guard "))
      expect guards.size == shared.slots.size - block.slots.size
      for at, line in guards {
        id = SlotId(block.slots.size + at)
        counter = shared.slots[id]
        guarded = shared.values.filter(value => value.counters.has(id)).map(value => value.name)
        expect line.replace(" and ", ", ")
          .starts_with("Guard {guarded.join(", ")} with {counter.name} at {counter.bytes},")
      }
    }
  })
}

fn constraints(text: Str) -> List<Text> {
  text.lines().filter(line => line.cut(' ').0 is "pin" | "reserve" | "freeze").map(line => "{line}")
}

test "pins, reservations and freezes change nothing for check, and stay in the file that fix prints"
    with scenarios {
  set_time_limit(120s)
  with_tool(() => {
    for seed in 0..200 {
      Sample { block, text } = samples.draw_constrained(seed)
      expect run_command("check -", input: text)
        == run_command("check -", input: samples.draw(seed).text)
      mended = run_command("fix -", input: text)
      proposal = plan.propose(block) catch :blocked(reasons) {
        expect (mended.exit_code, mended.stdout, mended.stderr.lines().size)
          == (1, "", reasons.size)
        continue
      }

      expect mended.exit_code == 0 and syntax.parse(mended.stdout) == proposal
      expect constraints(mended.stdout) == constraints(text)
    }
  })
}
