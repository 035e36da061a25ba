// Writes a proposal as an edit of the engineer's own file, so that its comments and order survive.
import ./layout { Layout, ParticipantId, Slot, SlotId }
import ./rules
import ./syntax

const blank = ascii_set(" \t\r\u{c}")

// `block` is what `text` describes.
pub fn apply(text: Str, block: Layout, proposal: Layout) -> Text {
  // Only a layout that keeps every rule is ever written out.
  proved require proposal.has_valid_ids() and rules.keeps_layout(block, proposal)
  proved require rules.has_no_hazard(proposal) and rules.wide_values_are_guarded(proposal)
  proved require rules.slots_are_apart(proposal) and rules.reserved_bytes_are_empty(proposal)
  proved require block.has_valid_ids() and rules.keeps_pins(block, proposal)
  proved require rules.torn_values_are_guarded(block, proposal)
  proved require rules.suits_frozen_writers(block, proposal)
    and rules.suits_frozen_readers(block, proposal)
  proved require rules.new_counters_exempt_frozen_readers(proposal, block.slots.size)
  proved require every slot in proposal.slots { slot.bytes.end <= block.capacity() }

  // The engineer gets the file and not the proposal, so those rules have to reach the file.
  claim syntax.describes(result, proposal)

  var moved = Map<Text, Int>()
  for at, slot in block.slots {
    start = proposal.slots[at].bytes.start
    if start != slot.bytes.start { moved[slot.name] = start }
  }

  (marks, body) = syntax.cut_byte_order_marks(text)
  var output: Text = marks
  for line in body.split_inclusive('\n') { output.add(with_new_offset(line, moved)) }

  newline = if text.contains("\r\n") { "\r\n" } else { "\n" }
  for line in new_lines(block, proposal) {
    if not output.ends_with("\n") { output.add(newline) }
    output.add(line + newline)
  }

  if not syntax.describes(output, proposal) { panic("the new file isn't read as the proposal") }
  output
}

fn with_new_offset(line: Str, moved: Map<Text, Int>) -> Text {
  words = line.words().list()
  ["field" | "counter", name, "at", offset, ..] = words else return line
  start = moved.get(name) else return line
  digits: Text = if offset.starts_with("0x") { "0x{start.hex(offset.size - 2)}" } else { "{start}" }

  var at = 0
  for word in words[..3] { at = line.skip(at, blank) + word.size }
  at = line.skip(at, blank)

  // The next word stays in its column if there's room.
  next = line.skip(at + offset.size, " ")
  padded = if next == at + offset.size { digits } else { "{digits} ".pad_end(next - at) }
  "{line[..at]}{padded}{line[next..]}"
}

// Declares the new counters, and then which of them each frozen controller doesn't check.
fn new_lines(block: Layout, proposal: Layout) -> List<Text> {
  guarded = proposal.guarded_names()
  var lines = List<Text>()
  var unchecked = SideTable<ParticipantId, List<Text>>.filled(proposal.participants, [])
  for id: SlotId, counter in proposal.slots {
    if not block.is_new_counter(id) { continue }
    lines.push(counter_line(proposal, counter, guarded[id]))
    for reader in counter.exempt { unchecked[reader].push(counter.name) }
  }

  for id: ParticipantId, who in proposal.participants {
    if not unchecked[id].is_empty() {
      lines.push("exempt {who.name} from {unchecked[id].join(" ")}")
    }
  }

  lines
}

fn counter_line(block: Layout, counter: Slot, guarded: [Text]) -> Text {
  "counter {counter.name} at {counter.bytes.start} size {counter.bytes.size()} "
    + "writer {block.participants[counter.writer].name} guards {guarded.join(" ")}"
}
