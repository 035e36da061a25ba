// Says why `fix` may refuse, and finds the reasons why pins or frozen controllers rule a proposal
// out.
import ./examples
import ./hazards
import ./layout { Layout, ParticipantId, SlotId, ValueId }
import ./pins { Pins }
import ./rules

pub type Refusal =
  | blocked(reasons: List<Reason>)  // Something that can't be changed is in the way.
  | no_room(smallest_found: Int)    // The search isn't exhaustive, so a smaller layout may exist.

pub type Reason =
  | undoes_pinned(beside: SlotId, victim: SlotId)  // as `beside`'s writer changes it
  | cannot_keep(value: ValueId, writer: ParticipantId)
  | cannot_check(value: ValueId, reader: ParticipantId)

// That a frozen writer's value needs a counter depends on the search, so it isn't stated here.
pub spec fn is_true(block: Layout, reason: Reason) -> Bool {
  match reason {
    :undoes_pinned(beside, victim) => max(Int(beside), Int(victim)) < block.slots.size
      and rules.is_pinned(block, beside)
      and rules.is_pinned(block, victim)
      and block.slots[beside].writer != block.slots[victim].writer
      and not rules.is_out_of_reach(block, block.slots[beside], block.slots[victim])
    :cannot_keep(value, writer) => names_frozen(block, value, writer)
    :cannot_check(value, reader) => names_frozen(block, value, reader)
      and block.values[value].readers.has(reader)
      and not rules.is_read_whole(block, block.values[value], reader)
  }
}

spec fn names_frozen(block: Layout, value: ValueId, who: ParticipantId) -> Bool {
  Int(value) < block.values.size
    and Int(who) < block.participants.size
    and block.participants[who].is_frozen
}

pub spec fn are_true(block: Layout, reasons: [Reason]) -> Bool {
  every reason in reasons { is_true(block, reason) }
}

pub spec fn needs_no_frozen_counter(block: Layout, proposal: Layout) -> Bool {
  every value in proposal.values { has_no_frozen_counter(block, proposal, value.counters) }
}

spec fn has_no_frozen_counter(block: Layout, proposal: Layout, counters: [SlotId]) -> Bool {
  every id in counters {
    Int(id) < block.slots.size or not block.participants[proposal.slots[id].writer].is_frozen
  }
}

pub spec fn frozen_reads_are_whole(block: Layout) -> Bool {
  every value in block.values {
    every reader in value.readers {
      if block.participants[reader].is_frozen { rules.is_read_whole(block, value, reader) }
    }
  }
}

// Returns the reasons in the order that they're shown.
pub fn find(block: Layout, pinned: Pins, proposal: Layout) -> List<Reason> {
  proved require block.has_valid_ids()
    and rules.slots_are_apart(block)
    and pins.are_of(block, pinned)
  proved require proposal.has_valid_ids() and rules.keeps_layout(block, proposal)
  claim are_true(block, result)
  claim if result.is_empty() {
    needs_no_frozen_counter(block, proposal) and frozen_reads_are_whole(block)
  }

  lost_updates(block, pinned) + unkept_counters(block, proposal) + torn_reads(block)
}

// These are the updates that would be lost in a block that had only the pinned slots.
fn lost_updates(block: Layout, pinned: Pins) -> List<Reason> {
  proved require block.has_valid_ids()
    and rules.slots_are_apart(block)
    and pins.are_of(block, pinned)
  claim are_true(block, result)

  var alone = Layout { participants: block.participants }, ids = List<SlotId>()
  for id: SlotId, slot in block.slots {
    invariant alone.participants == block.participants and alone.values.is_empty()
    invariant alone.slots.size == ids.size and rules.slots_are_apart(alone)
    invariant every at, done in ids {
      Int(done) < Int(id) and pinned[done] and alone.slots[at] == block.slots[done]
    }

    if not pinned[id] { continue }
    alone.slots.push(slot)
    ids.push(id)
  }

  var reasons = List<Reason>()
  for hazard in hazards.find(alone) {
    invariant are_true(block, reasons)

    proof examples.breaks_a_rule(alone, hazard)
    if hazard.harm is :lost_update(lost) {
      reasons.push(:undoes_pinned(ids[Int(lost.beside)], ids[Int(lost.undone.slot)]))
    }
  }

  reasons
}

fn unkept_counters(block: Layout, proposal: Layout) -> List<Reason> {
  proved require block.has_valid_ids() and proposal.has_valid_ids()
  proved require rules.keeps_layout(block, proposal)
  claim are_true(block, result)
  claim result.is_empty() == needs_no_frozen_counter(block, proposal)

  var reasons = List<Reason>()
  for at: ValueId, value in proposal.values {
    spec before = reasons.size

    // A counter that's shared with an earlier value may be out of its writer's turn.
    ids = value.counters.sorted_by(id => proposal.slots[id].writer)
    for count, id in ids {
      invariant (reasons.size == before) == has_no_frozen_counter(block, proposal, ids[..count])

      writer = proposal.slots[id].writer
      if block.is_new_counter(id) and block.participants[writer].is_frozen {
        reasons.push(:cannot_keep(at, writer))
      }
    }
  }

  reasons
}

// All that a frozen controller reads is pinned, so no proposal changes which of its reads are torn.
fn torn_reads(block: Layout) -> List<Reason> {
  proved require block.has_valid_ids() and rules.slots_are_apart(block)
  claim are_true(block, result)
  claim if result.is_empty() { frozen_reads_are_whole(block) }

  var reasons = List<Reason>()
  if not block.participants.any(who => who.is_frozen) { return reasons }
  found = hazards.find(block)
  for at, hazard in found {
    invariant are_true(block, reasons)
    invariant if reasons.is_empty() {
      every done in found[..at] {
        not (done.harm is :torn_read(torn) and block.participants[torn.reader].is_frozen)
      }
    }

    proof examples.breaks_a_rule(block, hazard)
    if hazard.harm is :torn_read(torn) and block.participants[torn.reader].is_frozen {
      reasons.push(:cannot_check(torn.value, torn.reader))
    }
  }

  prove if reasons.is_empty() {
    every at, value in block.values {
      every reader in value.readers {
        if block.participants[reader].is_frozen { not hazards.has_torn_read(found, at, reader) }
      }
    }
  }

  reasons
}
