// Finds a layout's hazards, and builds an example of each.
import ./layout { Layout, ParticipantId, SlotId }
import ./replay { Byte, Hazard, LostUpdate, Step, reproduces }
import ./span { Span, unit_at }

pub fn find(block: Layout) -> List<Hazard> {
  // No hazard is reported unless its accesses have been replayed, and did the harm.
  claim every hazard in result { reproduces(block, hazard) }

  found = lost_updates(block)
  if not found.all(hazard => reproduces(block, hazard)) { panic("an example doesn't reproduce") }
  found
}

// Returns one hazard for each slot and each other participant that rewrites a part of it.
fn lost_updates(block: Layout) -> List<Hazard> {
  ids = block.slots_by_offset()
  var found = List<Hazard>(), reported = Set<(ParticipantId, SlotId)>()
  var last_unit = SideTable<ParticipantId, Span?>.filled(block.participants, none)
  for at, id in ids {
    slot = block.slots[id]
    width = block.participants[slot.writer].write_width

    // Only a slot's first and last units have room for a neighbor.
    for unit in [unit_at(slot.bytes.start, width), unit_at(slot.bytes.end - 1, width)] {
      if last_unit[slot.writer] == unit { continue }
      last_unit[slot.writer] = unit
      var first = at
      while first > 0 and block.slots[ids[first - 1]].bytes.end > unit.start { first -= 1 }
      for neighbor in ids[first..] {
        if block.slots[neighbor].bytes.start >= unit.end { break }
        if block.slots[neighbor].writer == slot.writer or reported.has((slot.writer, neighbor)) {
          continue
        }

        reported.add((slot.writer, neighbor))
        found.push(lost_update(block, id, unit, neighbor))
      }
    }
  }

  found
}

// The neighbor is updated after `beside`'s writer has read the unit, and before it writes it back.
fn lost_update(block: Layout, beside: SlotId, unit: Span, neighbor: SlotId) -> Hazard {
  rewriter = block.slots[beside].writer
  victim = block.slots[neighbor]
  undone = Byte { slot: neighbor, address: max(victim.bytes.start, unit.start) }
  Hazard {
    harm: :lost_update(LostUpdate { rewriter, beside, undone }),
    steps: [
      read_step(block, rewriter, unit),
      write_step(block, victim.writer, victim.bytes),
      Step { who: rewriter, action: :write_back, bytes: unit },
    ],
  }
}

fn read_step(block: Layout, who: ParticipantId, bytes: Span) -> Step {
  Step { who, action: :read, bytes: bytes.units(block.participants[who].read_width) }
}

fn write_step(block: Layout, who: ParticipantId, bytes: Span) -> Step {
  Step { who, action: :write, bytes: bytes.units(block.participants[who].write_width) }
}
