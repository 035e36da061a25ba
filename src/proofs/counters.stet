// The terms and lemmas behind the claims in counters.stet.
part of counters

// For the sake of this value, someone accesses the counter at this width.
spec fn is_used_at(block: Layout, value: Value, counter: SlotId, width: Int) -> Bool {
  writer = block.slots[counter].writer
  value.counters.has(counter)
    and (width == block.participants[writer].write_width or any reader in value.readers {
      reader != writer and width == block.participants[reader].read_width
    })
}

// Nobody does so at a narrower one.
spec fn is_no_wider(block: Layout, value: Value, counter: SlotId, width: Int) -> Bool {
  writer = block.slots[counter].writer
  width <= block.participants[writer].write_width and every reader in value.readers {
    reader == writer or width <= block.participants[reader].read_width
  }
}

spec fn are_in_use(block: Layout, widths: [Width?]) -> Bool {
  widths.size == block.slots.size and every id: SlotId {
    if Int(id) < widths.size and widths[Int(id)] is some(width) {
      any value in block.values { is_used_at(block, value, id, width) }
    }
  }
}

spec fn fits_users(block: Layout, widths: [Width?], value: Value, counter: SlotId) -> Bool {
  Int(counter) < widths.size
    and widths[Int(counter)] is some(width)
    and is_no_wider(block, value, counter, width)
}

spec fn is_narrowest(block: Layout, counter: SlotId, width: Width) -> Bool {
  (any value in block.values { is_used_at(block, value, counter, width) })
    and every value in block.values {
      if value.counters.has(counter) { is_no_wider(block, value, counter, width) }
    }
}

spec fn is_shorter_end(bytes: Span, width: Width, size: Int) -> Bool {
  first = width - bytes.start % width
  size
    == if bytes.end - bytes.start <= first {
      bytes.end - bytes.start
    } else {
      min(first, (bytes.end - 1) % width + 1)
    }
}

proof fn wider_unit_has_narrower(bytes: Span, narrow: Width, wide: Width) {
  require narrow <= wide and bytes.start / narrow == (bytes.end - 1) / narrow
  claim rules.are_in_one_unit(bytes, bytes, wide)

  // An edge of a wider unit among the bytes would be one of a narrower unit too.
  edge = (bytes.end - 1) / wide * wide
  prove edge <= bytes.start
}

proof fn narrowest_cuts_shortest(block: Layout, counter: SlotId, width: Width, size: Int) {
  require block.has_valid_ids() and Int(counter) < block.slots.size
  require is_narrowest(block, counter, width)
    and is_shorter_end(block.slots[counter].bytes, width, size)
  claim is_shortest_piece(block, counter, size)

  bytes = block.slots[counter].bytes
  prove every address in bytes.start..bytes.end {
    is_edge(block, counter, address) == (address % width == 0)
  }

  prove is_piece(block, counter, bytes.start, bytes.start + size)
    or is_piece(block, counter, bytes.end - size, bytes.end)
}

proof fn narrowest_keeps_ends_whole(block: Layout, counter: SlotId, width: Width, size: Int) {
  require block.has_valid_ids() and Int(counter) < block.slots.size
  require is_narrowest(block, counter, width)
    and is_shorter_end(block.slots[counter].bytes, width, size)
  claim has_whole_ends(block, counter, size)

  bytes = block.slots[counter].bytes
  narrowest_unit_is_whole(block, counter, width, Span { ..bytes, end: bytes.start + size })
  narrowest_unit_is_whole(block, counter, width, Span { ..bytes, start: bytes.end - size })
}

proof fn narrowest_unit_is_whole(block: Layout, counter: SlotId, width: Width, bytes: Span) {
  require block.has_valid_ids() and Int(counter) < block.slots.size
  require is_narrowest(block, counter, width) and bytes.start / width == (bytes.end - 1) / width
  claim every value in block.values {
    if value.counters.has(counter) {
      rules.is_accessed_at_once(block, value, block.slots[counter].writer, bytes)
    }
  }

  prove every who in block.participants {
    (who.read_width < width or rules.are_in_one_unit(bytes, bytes, who.read_width))
      and (who.write_width < width or rules.are_in_one_unit(bytes, bytes, who.write_width))
  } by {
    if who.read_width >= width { wider_unit_has_narrower(bytes, width, who.read_width) }
    if who.write_width >= width { wider_unit_has_narrower(bytes, width, who.write_width) }
  }
}
