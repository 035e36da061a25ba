// The terms and lemmas behind the claims in hazards.stet.
part of hazards

spec fn Extent.covers(self, bytes: Span) -> Bool {
  @first.address <= bytes.start and bytes.end - 1 <= @last.address
}

spec fn Extent.is_in_one_unit(self, width: Width) -> Bool {
  @first.address / width == @last.address / width
}

spec fn covers_slot(parts: Map<ParticipantId, Extent>, slot: Slot) -> Bool {
  parts.get(slot.writer) is some(part) and part.covers(slot.bytes)
}

spec fn covers_unguarded(
  block: Layout,
  value: Value,
  checked: [SlotId],
  parts: Map<ParticipantId, Extent>,
) -> Bool {
  every id in value.fields {
    covers_slot(parts, block.slots[id])
      or any counter in checked { block.slots[counter].writer == block.slots[id].writer }
  }
}

spec fn takes_one_access(
  block: Layout,
  parts: Map<ParticipantId, Extent>,
  reader: ParticipantId,
) -> Bool {
  every writer, part in parts {
    if writer != reader {
      Int(writer) < block.participants.size
        and Int(reader) < block.participants.size
        and part.is_in_one_unit(block.participants[writer].write_width)
        and every other_writer, other in parts {
          width = block.participants[reader].read_width
          other_writer == reader or part.last.address / width <= other.first.address / width
        }
    }
  }
}

proof fn one_access_is_whole(
  block: Layout,
  value: Value,
  checked: [SlotId],
  parts: Map<ParticipantId, Extent>,
  reader: ParticipantId,
) {
  require block.has_ids_of(value) and Int(reader) < block.participants.size
  require every id in checked {
    value.counters.has(id) and not block.slots[id].exempt.has(reader)
  }

  require covers_unguarded(block, value, checked, parts)
  claim if takes_one_access(block, parts, reader) { rules.is_read_whole(block, value, reader) }

  if not takes_one_access(block, parts, reader) { return }
  prove every a in value.fields {
    every b in value.fields {
      if rules.can_change(block, value, reader, a) and rules.can_change(block, value, reader, b) {
        rules.stay_together(block, reader, block.slots[a], block.slots[b])
      }
    }
  } by {
    (one, other) = (block.slots[a], block.slots[b])
    (first, second) = (parts[one.writer], parts[other.writer])
    in_one_unit(first, second, one.bytes, other.bytes, block.participants[reader].read_width)

    // One writer's fields are all in its part, which takes one write.
    if one.writer == other.writer {
      in_one_unit(first, first, one.bytes, other.bytes, block.participants[one.writer].write_width)
    }
  }
}

proof fn in_one_unit(first: Extent, second: Extent, a: Span, b: Span, width: Width) {
  require first.covers(a) and second.covers(b)
  require first.last.address / width <= second.first.address / width
  require second.last.address / width <= first.first.address / width
  claim rules.are_in_one_unit(a, b, width)
}

// These are all of the slots, and each ends before the next begins.
spec fn are_in_order(block: Layout, ids: [SlotId]) -> Bool {
  (every id in ids { Int(id) < block.slots.size })
    and (every at in 0..block.slots.size {
      any id in ids { Int(id) == at }
    })
    and every j in 0..ids.size {
      every i in 0..j {
        block.slots[ids[i]].bytes.end <= block.slots[ids[j]].bytes.start
      }
    }
}

// If this slot has bytes in the rewriter's unit around `address`, it's been reported.
spec fn Losses.has_neighbor(
  self,
  block: Layout,
  rewriter: ParticipantId,
  address: Int,
  id: SlotId,
) -> Bool {
  block.slots[id].writer == rewriter
    or is_outside_unit(block.slots[id].bytes, address, block.participants[rewriter].write_width)
    or @reported.has((rewriter, id))
}

spec fn is_outside_unit(bytes: Span, address: Int, width: Width) -> Bool {
  start = address - address % width
  bytes.end <= start or start + width <= bytes.start
}

spec fn Losses.has_unit(self, block: Layout, rewriter: ParticipantId, address: Int) -> Bool {
  every id: SlotId {
    if Int(id) < block.slots.size { @has_neighbor(block, rewriter, address, id) }
  }
}

spec fn Losses.has_units(self, block: Layout, units: [Span?]) -> Bool {
  every writer: ParticipantId {
    if Int(writer) < units.size and units[Int(writer)] is some(unit) {
      @has_unit(block, writer, unit.start)
    }
  }
}

spec fn Losses.has_ends(self, block: Layout, slot: Slot) -> Bool {
  @has_unit(block, slot.writer, slot.bytes.start)
    and @has_unit(block, slot.writer, slot.bytes.end - 1)
}

proof fn ends_are_enough(block: Layout, losses: Losses) {
  require block.has_valid_ids() and rules.slots_are_apart(block) and block.slots.size <= 1 << 32
  require every slot in block.slots { losses.has_ends(block, slot) }
  claim has_every_lost_update(block, losses.found)

  prove every own in block.slots {
    every at, other in block.slots {
      if own.writer != other.writer and not has_lost_update(losses.found, own.writer, at) {
        rules.is_out_of_reach(block, own, other)
      }
    }
  }
}

spec fn is_unit(bytes: Span, width: Width) -> Bool {
  bytes.start % width == 0 and bytes.end == bytes.start + width
}
