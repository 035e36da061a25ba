// Works out which fields and counters have to stay at their offsets.
import ./layout { Layout, SlotId }

// Says of each slot whether it's pinned.
pub type Pins = SideTable<SlotId, Bool>

pub fn find(block: Layout) -> Pins {
  var pinned = SideTable<SlotId, Bool> {
    items: block.slots.map(slot => slot.has_pin or block.participants[slot.writer].is_frozen),
  }

  for value in block.values {
    if value.readers.any(id => block.participants[id].is_frozen) {
      for id in value.fields + value.counters { pinned[id] = true }
    }
  }

  pinned
}

pub fn are_kept(block: Layout, pinned: Pins, proposal: Layout) -> Bool {
  for id: SlotId, slot in block.slots {
    if pinned[id] and proposal.slots[id].bytes != slot.bytes { return false }
  }

  true
}
