// The terms and lemmas behind the claims in guards.stet.
part of guards

// The proposal is the block with new offsets and with all the new counters that those call for.
// Each of them takes one access, and exempts its frozen readers.
pub spec fn are_added(block: Layout, proposal: Layout) -> Bool {
  rules.keeps_layout(block, proposal)
    and rules.torn_values_are_guarded(block, proposal)
    and rules.new_counters_take_one_access(proposal, block.slots.size)
    and rules.new_counters_exempt_frozen_readers(proposal, block.slots.size)
}

// It's no wider than its writer's writes, or the reads of anyone else who reads what it guards.
spec fn fits_accesses(block: Layout, counter: NewCounter) -> Bool {
  Int(counter.writer) < block.participants.size
    and counter.size is 1 | 2 | 4
    and counter.size <= block.participants[counter.writer].write_width
    and every id in counter.guarded {
      Int(id) < block.values.size and every reader in block.values[id].readers {
        reader == counter.writer or counter.size <= block.participants[reader].read_width
      }
    }
}

spec fn are_positions(shared_at: Map<(ParticipantId, Int), Size>, counters: [NewCounter]) -> Bool {
  every key, at in shared_at {
    at < counters.size and counters[at].writer == key.0 and counters[at].size == key.1
  }
}

spec fn will_have_counter(
  block: Layout,
  counters: [NewCounter],
  value: Int,
  writer: ParticipantId,
) -> Bool {
  rules.has_counter(block, block.values[value], writer) or any counter in counters {
    counter.writer == writer and any id in counter.guarded { Int(id) == value }
  }
}

spec fn is_provided_for(block: Layout, counters: [NewCounter], value: Int) -> Bool {
  rules.is_always_read_whole(block, block.values[value])
    or every field in block.values[value].fields {
      will_have_counter(block, counters, value, block.slots[field].writer)
    }
}

spec fn are_guarded(block: Layout, values: [ValueId], writer: ParticipantId) -> Bool {
  every id in values { rules.has_counter(block, block.values[id], writer) }
}

proof fn chosen_counters_are_enough(block: Layout, proposal: Layout, counters: [NewCounter]) {
  require block.has_valid_ids() and proposal.has_valid_ids() and rules.keeps_layout(block, proposal)
  require proposal.slots[..block.slots.size] == block.slots[..]
  require every at in 0..block.values.size { is_provided_for(block, counters, at) }
  require every counter in counters {
    fits_accesses(block, counter) and are_guarded(proposal, counter.guarded, counter.writer)
  }

  claim rules.torn_values_are_guarded(block, proposal)

  prove every value in block.values {
    every reader in value.readers {
      if rules.is_read_whole(block, value, reader) { rules.is_read_whole(proposal, value, reader) }
    }
  } by {
    if rules.is_read_whole(block, value, reader) {
      read_stays_whole(block, proposal, value, reader)
    }
  }
}

pub proof fn read_stays_whole(
  block: Layout,
  proposal: Layout,
  value: Value,
  reader: ParticipantId,
) {
  require block.has_ids_of(value) and Int(reader) < block.participants.size
  require proposal.participants == block.participants
    and rules.keeps_slots(block.slots, proposal.slots)
  require every id in value.fields { rules.stays(block, proposal, id) }
  require rules.is_read_whole(block, value, reader)
  claim rules.is_read_whole(proposal, value, reader)
}

// Widths are powers of two, so no unit of that size or more has an edge inside such a counter.
proof fn aligned_counter_takes_one_access(
  block: Layout,
  value: Value,
  id: ParticipantId,
  bytes: Span,
) {
  require block.has_ids_of(value) and Int(id) < block.participants.size
  require bytes.size() is 1 | 2 | 4 and bytes.start % bytes.size() == 0
  require bytes.size() <= block.participants[id].write_width
  require every reader in value.readers {
    reader == id or bytes.size() <= block.participants[reader].read_width
  }

  claim rules.is_accessed_at_once(block, value, id, bytes)

  aligned_is_in_one_unit(bytes, block.participants[id].write_width)
}

proof fn aligned_is_in_one_unit(bytes: Span, width: Width) {
  require bytes.size() is 1 | 2 | 4 and bytes.start % bytes.size() == 0 and bytes.size() <= width
  claim rules.are_in_one_unit(bytes, bytes, width)
}
