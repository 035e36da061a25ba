// What every proposal has to satisfy. Each rule is stated plainly in a spec function. Those about
// offsets and guards have a quick test that's proved to imply them, so the search needs no proof.
import ./layout { Layout, ParticipantId, Slot, SlotId, Value }
import ./span { Span, Width }

// The proposal is the engineer's own layout, apart from its offsets and some new counters.
pub spec fn keeps_layout(block: Layout, proposal: Layout) -> Bool {
  proposal.block_size == block.block_size
    and proposal.participants == block.participants
    and proposal.reserved == block.reserved
    and keeps_slots(block.slots, proposal.slots)
    and proposal.values.size == block.values.size
    and every at, value in block.values {
      keeps_value(value, proposal.values[at], block.slots.size)
    }
}

pub spec fn keeps_slots(before: [Slot], after: [Slot]) -> Bool {
  before.size <= after.size and every at, slot in before {
    after[at].name == slot.name
      and after[at].writer == slot.writer
      and after[at].has_pin == slot.has_pin
      and after[at].exempt == slot.exempt
      and size_of(after[at]) == size_of(slot)
  }
}

// A counter that's added is a new slot, and never one of the engineer's put to a second use.
pub spec fn keeps_value(before: Value, after: Value, first_new_slot: Int) -> Bool {
  after.name == before.name
    and after.fields == before.fields
    and after.readers == before.readers
    and every id in before.counters { after.counters.has(id) }
    and every id in after.counters { before.counters.has(id) or Int(id) >= first_new_slot }
}

// A pin holds the slot, or a frozen controller writes or reads it.
pub spec fn is_pinned(block: Layout, id: SlotId) -> Bool {
  block.slots[id].has_pin
    or block.participants[block.slots[id].writer].is_frozen
    or any value in block.values { is_read_frozen(block, value, id) }
}

pub spec fn is_read_frozen(block: Layout, value: Value, id: SlotId) -> Bool {
  (value.fields.has(id) or value.counters.has(id))
    and any reader in value.readers { block.participants[reader].is_frozen }
}

pub spec fn keeps_pins(block: Layout, proposal: Layout) -> Bool {
  every id: SlotId {
    if Int(id) < block.slots.size and is_pinned(block, id) { stays(block, proposal, id) }
  }
}

pub spec fn stays(block: Layout, proposal: Layout, id: SlotId) -> Bool {
  proposal.slots[id].bytes == block.slots[id].bytes
}

// A frozen controller goes on writing where it did, and keeps only the counters that it had.
pub spec fn suits_frozen_writers(block: Layout, proposal: Layout) -> Bool {
  (every id: SlotId {
    if Int(id) < block.slots.size and block.participants[block.slots[id].writer].is_frozen {
      stays(block, proposal, id)
    }
  })
    and every at, value in proposal.values {
      every id in value.counters {
        if block.participants[proposal.slots[id].writer].is_frozen {
          block.values[at].counters.has(id)
        }
      }
    }
}

// It goes on reading where it did, and its reads are whole with only the counters that it knew of.
pub spec fn suits_frozen_readers(block: Layout, proposal: Layout) -> Bool {
  every value in block.values {
    every reader in value.readers {
      if block.participants[reader].is_frozen {
        (every id in value.fields { stays(block, proposal, id) })
          and (every id in value.counters { stays(block, proposal, id) })
          and is_read_whole(proposal, value, reader)
      }
    }
  }
}

// The layout records that no frozen controller checks a new counter, so that later runs know it.
pub spec fn new_counters_exempt_frozen_readers(proposal: Layout, first_new_slot: Int) -> Bool {
  every value in proposal.values {
    every id in value.counters {
      if Int(id) >= first_new_slot {
        exempts_frozen_readers(proposal, value, proposal.slots[id].exempt)
      }
    }
  }
}

pub spec fn exempts_frozen_readers(block: Layout, value: Value, exempt: [ParticipantId]) -> Bool {
  every reader in value.readers {
    if block.participants[reader].is_frozen { exempt.has(reader) }
  }
}

// No read can be torn, and no write can undo another participant's update.
pub spec fn has_no_hazard(block: Layout) -> Bool {
  reads_are_whole(block) and writers_are_apart(block)
}

// However the accesses fall, the reader can't get a mix of old and new bytes. Any two bytes that
// can change under it are in one of its reads and, if they have one writer, in one of its writes.
pub spec fn is_read_whole(block: Layout, value: Value, reader: ParticipantId) -> Bool {
  every a in value.fields {
    every b in value.fields {
      if can_change(block, value, reader, a) and can_change(block, value, reader, b) {
        stay_together(block, reader, block.slots[a], block.slots[b])
      }
    }
  }
}

// A participant doesn't race with itself, and starts over if a writer whose counter it checks gets
// in.
pub spec fn can_change(block: Layout, value: Value, reader: ParticipantId, field: SlotId) -> Bool {
  block.slots[field].writer != reader and not any id in value.counters {
    block.slots[id].writer == block.slots[field].writer and not block.slots[id].exempt.has(reader)
  }
}

pub spec fn has_counter(block: Layout, value: Value, writer: ParticipantId) -> Bool {
  any counter in value.counters { block.slots[counter].writer == writer }
}

// A value that could be torn at its new offsets, with only the counters that it had, has a counter
// for each of its writers.
pub spec fn torn_values_are_guarded(block: Layout, proposal: Layout) -> Bool {
  every at, value in block.values {
    is_always_read_whole(proposal, value) or has_every_counter(proposal, proposal.values[at])
  }
}

pub spec fn is_always_read_whole(block: Layout, value: Value) -> Bool {
  every reader in value.readers { is_read_whole(block, value, reader) }
}

pub spec fn has_every_counter(block: Layout, value: Value) -> Bool {
  every field in value.fields { has_counter(block, value, block.slots[field].writer) }
}

pub spec fn stay_together(block: Layout, reader: ParticipantId, a: Slot, b: Slot) -> Bool {
  are_in_one_unit(a.bytes, b.bytes, block.participants[reader].read_width)
    and if a.writer == b.writer {
      are_in_one_unit(a.bytes, b.bytes, block.participants[a.writer].write_width)
    }
}

pub spec fn are_in_one_unit(a: Span, b: Span, width: Width) -> Bool {
  every x in a.start..a.end {
    every y in b.start..b.end { x / width == y / width }
  }
}

// The writer writes these bytes in one access, and each other reader of the value reads them in
// one.
pub spec fn is_accessed_at_once(
  block: Layout,
  value: Value,
  writer: ParticipantId,
  bytes: Span,
) -> Bool {
  are_in_one_unit(bytes, bytes, block.participants[writer].write_width)
    and every reader in value.readers {
      reader == writer or are_in_one_unit(bytes, bytes, block.participants[reader].read_width)
    }
}

pub spec fn new_counters_take_one_access(proposal: Layout, first_new_slot: Int) -> Bool {
  proposal.has_valid_ids() and every value in proposal.values {
    every id in value.counters {
      if Int(id) >= first_new_slot {
        is_accessed_at_once(proposal, value, proposal.slots[id].writer, proposal.slots[id].bytes)
      }
    }
  }
}

pub spec fn reads_are_whole(block: Layout) -> Bool {
  every value in block.values {
    every reader in value.readers { is_read_whole(block, value, reader) }
  }
}

// No byte of `other` is in a unit that `own`'s writer rewrites in order to change `own`.
pub spec fn is_out_of_reach(block: Layout, own: Slot, other: Slot) -> Bool {
  width = block.participants[own.writer].write_width
  every written in own.bytes.start..own.bytes.end {
    every byte in other.bytes.start..other.bytes.end { byte / width != written / width }
  }
}

pub spec fn writers_are_apart(block: Layout) -> Bool {
  every a in block.slots {
    every b in block.slots {
      if a.writer != b.writer { is_out_of_reach(block, a, b) }
    }
  }
}

pub fn separates_writers(block: Layout) -> Bool {
  claim if result { writers_are_apart(block) }

  are_exclusive(block.slots.map(slot => Holding {
    bytes: block.reach(slot),
    owner: Int(slot.writer),
  }))
}

pub spec fn slots_are_apart(block: Layout) -> Bool {
  every i in 0..block.slots.size {
    every j in 0..i { are_disjoint(block.slots[i].bytes, block.slots[j].bytes) }
  }
}

pub fn separates_slots(block: Layout) -> Bool {
  claim if result { slots_are_apart(block) }

  are_exclusive(List.filled_by(block.slots.size, at => Holding {
    bytes: block.slots[at].bytes,
    owner: at,
  }))
}

pub spec fn reserved_bytes_are_empty(block: Layout) -> Bool {
  every bytes in block.reserved {
    every slot in block.slots { are_disjoint(slot.bytes, bytes) }
  }
}

// Returns a slot, and the position of a reservation that it overlaps.
pub fn find_slot_on_reserved_bytes(block: Layout) -> (SlotId, Size)? {
  proved require slots_are_apart(block)
  claim (result is none) == reserved_bytes_are_empty(block)

  if block.reserved.is_empty() { return none }
  ids = block.slots_by_offset()
  for at, bytes in block.reserved {
    below = ids.partition_point(id => block.slots[id].bytes.end <= bytes.start)
    if ids.get(below) is some(id) and block.slots[id].bytes.overlaps(bytes) { return (id, at) }
  }

  none
}

data Holding { bytes: Span, owner: Int }

pub spec fn are_disjoint(a: Span, b: Span) -> Bool { a.end <= b.start or b.end <= a.start }

// Whether no byte has two owners.
fn are_exclusive(holdings: [Holding]) -> Bool {
  claim if result {
    every a in holdings {
      every b in holdings {
        if a.owner != b.owner { are_disjoint(a.bytes, b.bytes) }
      }
    }
  }

  sorted = holdings.sorted_by(holding => holding.bytes.start)
  var owner = 0, run_start = 0, run_end = 0
  for at, holding in sorted {
    invariant every a in sorted[..at] {
      a.bytes.end <= if a.owner == owner { run_end } else { run_start }
    }

    invariant run_start <= run_end and every b in sorted[at..] { run_start <= b.bytes.start }
    invariant every a in sorted[..at] {
      every b in sorted[..at] {
        if a.owner != b.owner { are_disjoint(a.bytes, b.bytes) }
      }
    }

    if holding.owner != owner {
      if holding.bytes.start < run_end { return false }
      owner = holding.owner
      run_start = holding.bytes.start
    }

    run_end = max(run_end, holding.bytes.end)
  }

  true
}

// A writer's part of the value is wider than its writes, or the whole is wider than a reader's
// reads.
spec fn exceeds_one_access(block: Layout, value: Value) -> Bool {
  exceeds_a_write(block, value) or exceeds_a_read(block, value)
}

spec fn exceeds_a_write(block: Layout, value: Value) -> Bool {
  any id in value.fields {
    writer = block.slots[id].writer
    share_of(block, value, writer) > block.participants[writer].write_width
  }
}

// A participant that writes all of a value has no need to read it.
spec fn exceeds_a_read(block: Layout, value: Value) -> Bool {
  total = value.fields.sum(id => size_of(block.slots[id]))
  any reader in value.readers {
    share_of(block, value, reader) < total and total > block.participants[reader].read_width
  }
}

spec fn share_of(block: Layout, value: Value, writer: ParticipantId) -> Int {
  value.fields.filter(id => block.slots[id].writer == writer).sum(id => size_of(block.slots[id]))
}

spec fn size_of(slot: Slot) -> Int { slot.bytes.end - slot.bytes.start }

pub fn is_too_wide(block: Layout, value: Value) -> Bool {
  require block.has_ids_of(value)
  claim result == exceeds_one_access(block, value)

  total = value.fields.sum(id => block.slots[id].bytes.size())
  for writer in block.writers(value) {
    if bytes_written(block, value, writer) > block.participants[writer].write_width { return true }
  }

  value.readers.any(
    reader => total > block.participants[reader].read_width
      and bytes_written(block, value, reader) < total
  )
}

fn bytes_written(block: Layout, value: Value, writer: ParticipantId) -> Int {
  require block.has_ids_of(value)
  claim result == share_of(block, value, writer)

  value.fields
    .filter(id => block.slots[id].writer == writer)
    .sum(id => block.slots[id].bytes.size())
}

pub spec fn wide_values_are_guarded(block: Layout) -> Bool {
  every value in block.values {
    if exceeds_one_access(block, value) {
      every field in value.fields {
        any counter in value.counters { block.slots[counter].writer == block.slots[field].writer }
      }
    }
  }
}

pub fn guards_wide_values(block: Layout) -> Bool {
  require block.has_valid_ids()
  claim result == wide_values_are_guarded(block)

  block.values.all(
    value => not is_too_wide(block, value)
      or value.fields.all(id => block.is_guarded(value, block.slots[id].writer))
  )
}
