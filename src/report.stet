// Words the results for an engineer.
import unicode
import ./counters { Counter }
import ./examples
import ./layout { Layout, SlotId }
import ./plan { Answer }
import ./refusals { Reason, Refusal }
import ./replay { Byte, Hazard, LostUpdate, Step, TornRead }
import ./rules

pub fn describe_hazard(block: Layout, hazard: Hazard) -> Text {
  proved require block.has_valid_ids() and examples.is_example(block, hazard)

  match hazard.harm {
    :torn_read(torn) => describe_torn_read(block, torn, hazard.steps)
    :lost_update(lost) => describe_lost_update(block, lost, hazard.steps)
  }
}

const counter_use = """
  A writer adds 1 to its counter before an update, and 1 after it. A reader reads
  the counters, the fields and the counters again, and starts over unless each
  counter was even and unchanged. It has to finish before a counter can repeat.

  """

const shared_field_use = """
  A counter also has to count updates of any other group that shares a field
  with what it guards.

  """

// Says what the controllers have to do for the counters to work.
fn protocol(block: Layout) -> Text {
  var group_count = SideTable<SlotId, Int>.filled(block.slots, 0)
  for value in block.values {
    for id in value.fields { group_count[id] += 1 }
  }

  guards_shared_field = block.values.any(
    value => not value.counters.is_empty() and value.fields.any(id => group_count[id] > 1)
  )

  if guards_shared_field { counter_use + shared_field_use } else { counter_use }
}

pub fn verdict(block: Layout, hazards: [Hazard]) -> Text {
  proved require block.has_valid_ids() and hazards.is_empty() == rules.has_no_hazard(block)
  claim result.starts_with("No hazards") == rules.has_no_hazard(block)

  if not hazards.is_empty() {
    return "{hazards.size.with_noun("hazard")}. Run `torn fix` for a proposal.\n"
  }

  if block.values.all(value => value.counters.is_empty()) { return "No hazards.\n" }
  "No hazards, if the counters are used as follows.\n{protocol(block)}"
    + counters.measure(block).map(counter => describe_limit(block, counter)).join("")
}

// Returns all that `fix` says of a layout that it prints.
pub fn describe_answer(block: Layout, answer: Answer) -> Text {
  summary = describe_changes(block, answer.proposal) + describe_split_counters(answer.proposal)
  if not answer.is_fallback { return summary }
  "No layout with merged counters was found, so none are merged.\n" + summary
}

// Warns of each counter that may not last as long as its size suggests.
fn describe_split_counters(block: Layout) -> Text {
  split = counters.measure(block).filter(counter => not counter.is_in_one_piece(block))
  split.map(counter => describe_limit(block, counter)).join("")
}

fn describe_limit(block: Layout, counter: Counter) -> Text {
  name = block.slots[counter.slot].name
  updates = limit(counter.shortest_piece)
  if counter.is_in_one_piece(block) { return "{name} repeats after {updates} updates.\n" }
  "{name} takes several accesses, so it may seem to repeat after {updates} updates.\n"
}

// Says how many updates it takes for this many bytes of a counter to repeat. Each update adds 2.
fn limit(size: Int) -> Text {
  if size > 4 { return "more than 2,147,483,648" }
  (1 << (8 * size - 1)).with_commas()
}

fn describe_changes(block: Layout, proposal: Layout) -> Text {
  var text = ""
  for at, slot in block.slots {
    bytes = proposal.slots[at].bytes
    if bytes != slot.bytes { text.add("Move {slot.name} from {slot.bytes} to {bytes}.\n") }
  }

  guarded = proposal.guarded_names()
  var has_new_counters = false
  for id: SlotId, counter in proposal.slots {
    if not block.is_new_counter(id) { continue }
    has_new_counters = true
    updates = limit(counter.bytes.size())
    text.add(
      "Guard {in_words(guarded[id])} with {counter.name} at {counter.bytes}, which repeats after {updates} updates.\n"
    )
  }

  if text.is_empty() { return "Nothing needs to change.\n" }
  if has_new_counters { text.add(protocol(proposal)) }
  text + "The new layout takes {proposal.used_size().with_noun("byte")}.\n"
}

// Lists some names as a sentence does: "gate, speed and power".
fn in_words(names: [Text]) -> Text {
  require not names.is_empty()

  last = names.size - 1
  if last == 0 { names[0] } else { "{names[..last].join(", ")} and {names[last]}" }
}

// Returns a line for each thing that's in the way.
pub fn describe_refusal(block: Layout, refusal: Refusal) -> List<Text> {
  proved require block.has_valid_ids()
  proved require if refusal is :blocked(reasons) { refusals.are_true(block, reasons) }

  match refusal {
    :blocked(reasons) => reasons.map(reason => describe_reason(block, reason))
    :no_room(size) => [
      "the smallest safe layout found takes {size} bytes, but the block has {block.capacity()}",
    ]
  }
}

fn describe_reason(block: Layout, reason: Reason) -> Text {
  proved require block.has_valid_ids() and refusals.is_true(block, reason)

  match reason {
    :undoes_pinned(beside, victim) => {
      own = block.slots[beside]
      "{block.participants[own.writer].name} can undo pinned {block.slots[victim].name} "
        + "when it changes pinned {own.name}"
    }
    :cannot_keep(value, writer) => "{block.values[value].name} needs a counter that frozen "
      + "{block.participants[writer].name} can't keep"
    :cannot_check(value, reader) => "{block.values[value].name} needs a counter that frozen "
      + "{block.participants[reader].name} can't check"
  }
}

fn describe_torn_read(block: Layout, torn: TornRead, steps: [Step]) -> Text {
  reader = block.participants[torn.reader].name
  "Torn read: {reader} can get old and new bytes of {block.values[torn.value].name} together.\n"
    + "  It ends up with the old {byte_name(block, torn.stale)} and the new "
    + "{byte_name(block, torn.fresh)}.\n"
    + timeline(block, steps, [torn.stale, torn.fresh].sorted_by(byte => byte.address))
}

fn describe_lost_update(block: Layout, lost: LostUpdate, steps: [Step]) -> Text {
  rewriter = block.participants[lost.rewriter]
  victim = block.slots[lost.undone.slot]
  "Lost update: {rewriter.name} can undo {block.participants[victim.writer].name}'s update to "
    + "{victim.name}.\n"
    + "  It rewrites {rewriter.write_width} bytes at a time to change "
    + "{block.slots[lost.beside].name}.\n"
    + timeline(block, steps, [lost.undone])
}

// Lists the steps, with a column for what each does to the bytes that go wrong.
fn timeline(block: Layout, steps: [Step], watched: [Byte]) -> Text {
  heading: List<Text> = ["", "", ""]
  var rows: List<List<Text>> = [heading + watched.map(byte => byte_name(block, byte))]
  columns = watched.map(byte => replay.effects(block, steps, byte))
  for at, step in steps {
    count = step.bytes.size() / step.width(block)
    run: Text = if count > 1 { " in {count} accesses" } else { "" }
    var row: List<Text> = [
      "{at + 1}.",
      block.participants[step.who].name,
      "{step.action.verb} {step.bytes}{run}",
    ]

    for column in columns { row.push(column[at].label) }
    rows.push(row)
  }

  unicode.format_table(rows, [:right]).lines().map(line => "    {line.trim_end()}\n").join("")
}

fn byte_name(block: Layout, byte: Byte) -> Text {
  "byte {byte.address} ({block.slots[byte.slot].name})"
}
