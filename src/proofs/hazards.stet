// The terms and lemmas behind the claims in hazards.stet.
part of hazards

spec fn Extent.covers(self, bytes: Span) -> Bool {
  @first.address <= bytes.start and bytes.end - 1 <= @last.address
}

spec fn Extent.is_in_one_unit(self, width: Width) -> Bool {
  @first.address / width == @last.address / width
}

spec fn covers_slot(parts: Map<ParticipantId, Extent>, slot: Slot) -> Bool {
  parts.get(slot.writer) is some(part) and part.covers(slot.bytes)
}

spec fn covers_unguarded(block: Layout, value: Value, parts: Map<ParticipantId, Extent>) -> Bool {
  every id in value.fields {
    rules.has_counter(block, value, block.slots[id].writer) or covers_slot(parts, block.slots[id])
  }
}

spec fn takes_one_access(
  block: Layout,
  parts: Map<ParticipantId, Extent>,
  reader: ParticipantId,
) -> Bool {
  every writer, part in parts {
    if writer != reader {
      Int(writer) < block.participants.size
        and Int(reader) < block.participants.size
        and part.is_in_one_unit(block.participants[writer].write_width)
        and every other_writer, other in parts {
          width = block.participants[reader].read_width
          other_writer == reader or part.last.address / width <= other.first.address / width
        }
    }
  }
}

proof fn one_access_is_whole(
  block: Layout,
  value: Value,
  parts: Map<ParticipantId, Extent>,
  reader: ParticipantId,
) {
  require block.has_ids_of(value) and Int(reader) < block.participants.size
  require covers_unguarded(block, value, parts) and takes_one_access(block, parts, reader)
  claim rules.is_read_whole(block, value, reader)

  prove every a in value.fields {
    every b in value.fields {
      if rules.can_change(block, value, reader, a) and rules.can_change(block, value, reader, b) {
        rules.stay_together(block, reader, block.slots[a], block.slots[b])
      }
    }
  } by {
    (one, other) = (block.slots[a], block.slots[b])
    (first, second) = (parts[one.writer], parts[other.writer])
    in_one_unit(first, second, one.bytes, other.bytes, block.participants[reader].read_width)
    if one.writer == other.writer {
      in_one_unit(first, first, one.bytes, other.bytes, block.participants[one.writer].write_width)
    }
  }
}

proof fn in_one_unit(first: Extent, second: Extent, a: Span, b: Span, width: Width) {
  require first.covers(a) and second.covers(b)
  require first.last.address / width <= second.first.address / width
  require second.last.address / width <= first.first.address / width
  claim rules.are_in_one_unit(a, b, width)
}
