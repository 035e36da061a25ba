// Finds the reasons why pins or frozen controllers rule a proposal out.
import ./hazards
import ./layout { Layout, ParticipantId, SlotId, ValueId }
import ./pins { Pins }

pub type Reason =
  | undoes_pinned(beside: SlotId, victim: SlotId)  // as `beside`'s writer changes it
  | cannot_keep(value: ValueId, writer: ParticipantId)
  | cannot_check(value: ValueId, reader: ParticipantId)

// Returns the reasons in the order that they're shown.
pub fn find(block: Layout, pinned: Pins, proposal: Layout) -> List<Reason> {
  lost_updates(block, pinned) + unkept_counters(block, proposal) + torn_reads(block)
}

// These are the updates that would be lost in a block that had only the pinned slots.
fn lost_updates(block: Layout, pinned: Pins) -> List<Reason> {
  var alone = Layout { participants: block.participants }, ids = List<SlotId>()
  for id: SlotId, slot in block.slots {
    if not pinned[id] { continue }
    alone.slots.push(slot)
    ids.push(id)
  }

  var reasons = List<Reason>()
  for hazard in hazards.find(alone) {
    if hazard.harm is :lost_update(lost) {
      reasons.push(:undoes_pinned(ids[Int(lost.beside)], ids[Int(lost.undone.slot)]))
    }
  }

  reasons
}

fn unkept_counters(block: Layout, proposal: Layout) -> List<Reason> {
  var reasons = List<Reason>()
  for at: ValueId, value in proposal.values {
    for id in value.counters {
      writer = proposal.slots[id].writer
      if Int(id) >= block.slots.size and block.participants[writer].is_frozen {
        reasons.push(:cannot_keep(at, writer))
      }
    }
  }

  reasons
}

// All that a frozen controller reads is pinned, so no proposal changes which of its reads are torn.
fn torn_reads(block: Layout) -> List<Reason> {
  var reasons = List<Reason>()
  if not block.participants.any(who => who.is_frozen) { return reasons }
  for hazard in hazards.find(block) {
    if hazard.harm is :torn_read(torn) and block.participants[torn.reader].is_frozen {
      reasons.push(:cannot_check(torn.value, torn.reader))
    }
  }

  reasons
}
