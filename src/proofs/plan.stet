// The terms and lemmas behind the claims about new counters and frozen controllers in plan.stet.
part of plan

// It's no wider than its writer's writes, or the reads of anyone else who reads what it guards.
spec fn fits_accesses(block: Layout, counter: NewCounter) -> Bool {
  Int(counter.writer) < block.participants.size
    and counter.size is 1 | 2 | 4
    and counter.size <= block.participants[counter.writer].write_width
    and every id in counter.guarded {
      Int(id) < block.values.size and every reader in block.values[id].readers {
        reader == counter.writer or counter.size <= block.participants[reader].read_width
      }
    }
}

spec fn are_positions(shared_at: Map<(ParticipantId, Int), Size>, counters: [NewCounter]) -> Bool {
  every key, at in shared_at {
    at < counters.size and counters[at].writer == key.0 and counters[at].size == key.1
  }
}

// All that a frozen controller reads is pinned, so a read that was whole still is.
proof fn frozen_readers_are_suited(block: Layout, proposal: Layout) {
  require block.has_valid_ids() and proposal.has_valid_ids() and rules.keeps_layout(block, proposal)
  require rules.keeps_pins(block, proposal) and refusals.frozen_reads_are_whole(block)
  claim rules.suits_frozen_readers(block, proposal)

  prove every value in block.values {
    every reader in value.readers {
      if block.participants[reader].is_frozen { rules.is_read_whole(proposal, value, reader) }
    }
  } by {
    if block.participants[reader].is_frozen { read_stays_whole(block, proposal, value, reader) }
  }
}

proof fn read_stays_whole(block: Layout, proposal: Layout, value: Value, reader: ParticipantId) {
  require block.has_ids_of(value) and Int(reader) < block.participants.size
  require proposal.participants == block.participants
    and rules.keeps_slots(block.slots, proposal.slots)
  require every id in value.fields { rules.stays(block, proposal, id) }
  require rules.is_read_whole(block, value, reader)
  claim rules.is_read_whole(proposal, value, reader)
}
