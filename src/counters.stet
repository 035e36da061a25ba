// Cuts each counter into the pieces that are accessed at once. The shortest may hold its lowest
// byte, so that one decides how soon it can seem to repeat.
part proofs/counters

import ./layout { Layout, SlotId, Value }
import ./rules
import ./span { Span, Width }

// `shortest_piece` is a number of bytes.
pub data Counter { slot: SlotId, shortest_piece: Int }

// A unit begins here, for the counter's writer or for another reader of something that it guards.
spec fn is_edge(block: Layout, counter: SlotId, address: Int) -> Bool {
  writer = block.slots[counter].writer
  address % block.participants[writer].write_width == 0 or any value in block.values {
    value.counters.has(counter) and any reader in value.readers {
      reader != writer and address % block.participants[reader].read_width == 0
    }
  }
}

spec fn is_piece(block: Layout, counter: SlotId, start: Int, end: Int) -> Bool {
  bytes = block.slots[counter].bytes
  bytes.start <= start < end <= bytes.end
    and (start == bytes.start or is_edge(block, counter, start))
    and (end == bytes.end or is_edge(block, counter, end))
    and every address in start + 1..end { not is_edge(block, counter, address) }
}

spec fn is_shortest_piece(block: Layout, counter: SlotId, size: Int) -> Bool {
  (any start: Int { is_piece(block, counter, start, start + size) }) and every start: Int {
    every end: Int {
      if is_piece(block, counter, start, end) { end - start >= size }
    }
  }
}

// Whichever end has the counter's lowest byte, this many bytes there are never written or read
// apart.
spec fn has_whole_ends(block: Layout, counter: SlotId, size: Int) -> Bool {
  slot = block.slots[counter]
  1 <= size <= slot.bytes.end - slot.bytes.start and every value in block.values {
    if value.counters.has(counter) {
      rules.is_accessed_at_once(block, value, slot.writer, Span {
        ..slot.bytes,
        end: slot.bytes.start + size,
      })
        and rules.is_accessed_at_once(block, value, slot.writer, Span {
          ..slot.bytes,
          start: slot.bytes.end - size,
        })
    }
  }
}

pub fn measure(block: Layout) -> List<Counter> {
  require block.has_valid_ids()

  // These are the layout's counters, each once and in the file's order.
  claim every counter in result {
    any value in block.values { value.counters.has(counter.slot) }
  }

  claim every value in block.values {
    every id in value.counters {
      any counter in result { counter.slot == id }
    }
  }

  claim every j in 0..result.size {
    every i in 0..j { Int(result[i].slot) < Int(result[j].slot) }
  }

  claim every counter in result {
    is_shortest_piece(block, counter.slot, counter.shortest_piece)
  }

  claim every counter in result { has_whole_ends(block, counter.slot, counter.shortest_piece) }

  narrowest = narrowest_accesses(block)
  var found = List<Counter>()
  for id: SlotId, slot in block.slots {
    invariant every at in 0..Int(id) {
      narrowest.items[at] is none or any counter in found { Int(counter.slot) == at }
    }

    invariant every counter in found {
      Int(counter.slot) < Int(id)
        and is_shortest_piece(block, counter.slot, counter.shortest_piece)
        and has_whole_ends(block, counter.slot, counter.shortest_piece)
    }

    width = narrowest[id] else continue
    size = shortest_piece(slot.bytes, width)
    proof narrowest_cuts_shortest(block, id, width, size)
    proof narrowest_keeps_ends_whole(block, id, width, size)
    found.push(Counter { slot: id, shortest_piece: size })
  }

  found
}

// Widths are powers of two, so a counter's narrowest units have all of the others' edges.
pub fn narrowest_accesses(block: Layout) -> SideTable<SlotId, Width?> {
  require block.has_valid_ids()
  claim are_in_use(block, result.items)
  claim every value in block.values {
    every id in value.counters { fits_users(block, result.items, value, id) }
  }

  var narrowest = SideTable<SlotId, Width?>.filled(block.slots, none)
  for at, value in block.values {
    for id in value.counters {
      invariant every done in block.values[..at] {
        every counter in done.counters { fits_users(block, narrowest.items, done, counter) }
      }

      width = block.narrowest_access(value, block.slots[id].writer)
      narrowest[id] = min(width, narrowest[id] else width)
    }
  }

  narrowest
}

pub fn Counter.is_in_one_piece(self, block: Layout) -> Bool {
  @shortest_piece == block.slots[@slot].bytes.size()
}

// Any piece between the first and the last fills a unit, so it's no shorter than they are.
fn shortest_piece(bytes: Span, width: Width) -> Int {
  claim is_shorter_end(bytes, width, result)

  if bytes.is_one_access(width) { return bytes.size() }
  min(width - bytes.start % width, (bytes.end - 1) % width + 1)
}
