// Cuts each counter into the pieces that are accessed at once. The shortest may hold its lowest
// byte, so that one decides how soon it can seem to repeat.
import ./layout { Layout, SlotId }
import ./span { Span, Width }

// `shortest_piece` is a number of bytes.
pub data Counter { slot: SlotId, shortest_piece: Int }

// Returns the counters in the file's order.
pub fn measure(block: Layout) -> List<Counter> {
  // Widths are powers of two, so the narrowest units have all of the others' edges.
  var narrowest = SideTable<SlotId, Width?>.filled(block.slots, none)
  for value in block.values {
    for id in value.counters {
      width = block.narrowest_access(value, block.slots[id].writer)
      narrowest[id] = min(width, narrowest[id] else width)
    }
  }

  var found = List<Counter>()
  for id: SlotId, slot in block.slots {
    width = narrowest[id] else continue
    found.push(Counter { slot: id, shortest_piece: shortest_piece(slot.bytes, width) })
  }

  found
}

pub fn Counter.is_in_one_piece(self, block: Layout) -> Bool {
  @shortest_piece == block.slots[@slot].bytes.size()
}

// Any piece between the first and the last fills a unit, so it's no shorter than they are.
fn shortest_piece(bytes: Span, width: Width) -> Int {
  if bytes.is_one_access(width) { return bytes.size() }
  min(width - bytes.start % width, (bytes.end - 1) % width + 1)
}
