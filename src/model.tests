// A slow model of the hardware, which tries every order of the participants' accesses, byte by
// byte. It reads a Layout's data, and calls none of the program's code.
import ./layout { Layout, Slot }

fn addresses(slot: Slot) -> List<Int> {
  List.filled_by(slot.bytes.end - slot.bytes.start, at => slot.bytes.start + at)
}

// Names each slot that can lose an update, with the participant that undoes it.
pub fn lost_updates(block: Layout) -> Set<(Text, Text)> {
  var found = Set<(Text, Text)>()
  for own in block.slots {
    rewriter = block.participants[own.writer]
    for other in block.slots {
      if other.writer == own.writer { continue }
      if can_undo(addresses(own), rewriter.write_width, addresses(other)) {
        found.add((other.name, rewriter.name))
      }
    }
  }

  found
}

// One writer loads and stores each unit of its field, and another writes at any point among those.
fn can_undo(own: [Int], width: Int, other: [Int]) -> Bool {
  units = Set.of(own.map(byte => byte / width)).keys()
  for moment in 0..2 * units.size {
    var new_bytes = Set<Int>(), loaded = Set<Int>()
    for time in 0..2 * units.size {
      if time == moment { new_bytes.extend(other) }
      unit = units[time / 2]
      if time % 2 == 0 {
        loaded = copy new_bytes
      } else {
        new_bytes.retain(byte => byte / width != unit or loaded.has(byte))
      }
    }

    if new_bytes.size < other.size { return true }
  }

  false
}
