// Gathers the fields of each narrow value into a bundle, which a single access reaches wherever
// it's placed at its alignment.
import ./counters
import ./hazards
import ./layout { Layout, ParticipantId, Slot, SlotId, Value, ValueId }
import ./pins { Pins }
import ./span { Width }

pub data Member { slot: SlotId, offset: Int }

// Slots of one writer that either all stay where they are, or all move together.
pub data Bundle {
  writer: ParticipantId,
  members: List<Member>,
  size: Int,
  alignment: Int,  // If it moves, it goes to a multiple of this.
  priority: Int,   // Of one writer's bundles that move, those with more are placed first.
  must_move: Bool = false,
}

// Returns the values that may get a bundle: those with one writer, no guard and no pinned field.
pub fn candidates(block: Layout, pinned: Pins) -> List<ValueId> {
  var found = List<ValueId>()
  for id: ValueId, value in block.values {
    if value.counters.is_empty()
        and block.writers(value).size == 1
        and not value.fields.any(field => pinned[field]) {
      found.push(id)
    }
  }

  found
}

// Bundles the fields of each of these candidates, if they fit one access. Every slot that isn't
// pinned is in exactly one of the bundles that this returns.
pub fn gather(block: Layout, pinned: Pins, values: [ValueId]) -> List<Bundle> {
  (widest, counter_widths) = (block.widest_access(), counters.narrowest_accesses(block))
  var bundles = List<Bundle>()
  for id: SlotId, slot in block.slots {
    bundles.push(bundle_alone(id, slot, widest, counter_widths[id]))
  }

  // Where values share a field, the one with the least room goes first, and its whole bundle
  // becomes a part of the other's.
  var bundle_of = SideTable<SlotId, Size> { items: List.filled_by(bundles.size, at => at) }
  for (room, at) in values.map(at => (room_for(block, block.values[at]), at)).sorted() {
    value = block.values[at]
    parts = Set.of(value.fields.map(id => bundle_of[id])).keys()
    var merged = merge(bundles, parts, room) else continue
    if hazards.can_tear(block, value) { merged.must_move = true }
    for member in merged.members { bundle_of[member.slot] = parts[0] }
    for part in parts { bundles[part].members.clear() }
    bundles[parts[0]] = merged
  }

  bundles.retain(bundle => bundle.members.any(member => not pinned[member.slot]))
  bundles
}

// A slot has its natural alignment, or more if it's a counter that all of its users could then
// access at once. That gives it no more priority, so it displaces nothing that's ahead of it.
fn bundle_alone(id: SlotId, slot: Slot, widest: Int, counter_width: Width?) -> Bundle {
  size = slot.bytes.size()
  natural = min(1 << size.trailing_zeros(), widest)
  is_small_counter = counter_width is some(width) and size <= width
  Bundle {
    writer: slot.writer,
    members: [Member { slot: id, offset: 0 }],
    size,
    alignment: if is_small_counter { one_access_alignment(size) } else { natural },
    priority: natural,
  }
}

// Returns the most bytes that one access to a candidate is sure to reach.
fn room_for(block: Layout, value: Value) -> Int {
  block.narrowest_access(value, block.slots[value.fields[0]].writer)
}

// Lays some bundles end to end, or returns none if they take more than `room` bytes.
fn merge(bundles: [Bundle], parts: [Size], room: Int) -> Bundle? {
  var members = List<Member>(), size = 0
  for at in parts.sorted_by(at => -bundles[at].alignment) {
    part = bundles[at]
    start = size.round_up(part.alignment)
    size = start + part.size
    if size > room { return none }
    for member in part.members {
      members.push(Member { ..member, offset: start + member.offset })
    }
  }

  alignment = one_access_alignment(size)
  must_move = parts.any(at => bundles[at].must_move)
  Bundle {
    writer: bundles[parts[0]].writer,
    members,
    size,
    alignment,
    priority: alignment,
    must_move,
  }
}

// At a multiple of this power of two, these bytes can't cross the edge of any unit that could hold
// them.
fn one_access_alignment(size: Int) -> Int { 1 << (size - 1).bit_width() }
