// Works out which fields and counters have to stay at their offsets.
import ./layout { Layout, SlotId }
import ./rules

// Says of each slot whether it's pinned.
pub type Pins = SideTable<SlotId, Bool>

pub spec fn are_of(block: Layout, pinned: Pins) -> Bool {
  pinned.items.size == block.slots.size and every id: SlotId {
    if Int(id) < block.slots.size { pinned[id] == rules.is_pinned(block, id) }
  }
}

pub fn find(block: Layout) -> Pins {
  require block.has_valid_ids()
  claim are_of(block, result)

  var pinned = SideTable<SlotId, Bool> {
    items: block.slots.map(slot => slot.has_pin or block.participants[slot.writer].is_frozen),
  }

  for value in block.values {
    if value.readers.any(id => block.participants[id].is_frozen) {
      pin_all(edit pinned, value.fields)
      pin_all(edit pinned, value.counters)
    }
  }

  pinned
}

fn pin_all(edit pinned: Pins, ids: [SlotId]) {
  require ids.all(id => Int(id) < pinned.items.size)
  claim pinned.items.size == (old pinned).items.size and every id: SlotId {
    if Int(id) < pinned.items.size { pinned[id] == ((old pinned)[id] or ids.has(id)) }
  }

  for id in ids { pinned[id] = true }
}

pub fn are_kept(block: Layout, pinned: Pins, proposal: Layout) -> Bool {
  proved require block.has_valid_ids() and are_of(block, pinned)
  proved require block.slots.size <= proposal.slots.size
  claim result == rules.keeps_pins(block, proposal)

  for id: SlotId, slot in block.slots {
    if pinned[id] and proposal.slots[id].bytes != slot.bytes { return false }
  }

  true
}
