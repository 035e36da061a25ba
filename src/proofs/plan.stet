// The terms and lemmas behind the claims in plan.stet.
part of plan

// All that a frozen controller reads is pinned, so a read that was whole still is.
proof fn frozen_readers_are_suited(block: Layout, proposal: Layout) {
  require block.has_valid_ids() and proposal.has_valid_ids() and rules.keeps_layout(block, proposal)
  require rules.keeps_pins(block, proposal) and refusals.frozen_reads_are_whole(block)
  claim rules.suits_frozen_readers(block, proposal)

  prove every value in block.values {
    every reader in value.readers {
      if block.participants[reader].is_frozen { rules.is_read_whole(proposal, value, reader) }
    }
  } by {
    if block.participants[reader].is_frozen {
      guards.read_stays_whole(block, proposal, value, reader)
    }
  }
}
