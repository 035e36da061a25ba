// Finds a layout's hazards, and builds an example of each.
part proofs/hazards

import ./examples
import ./layout { Layout, ParticipantId, Slot, SlotId, Value, ValueId }
import ./replay { Action, Byte, Harm, Hazard, LostUpdate, Step, TornRead, reproduces }
import ./rules
import ./span { Span, Width, unit_at }

pub fn find(block: Layout) -> List<Hazard> {
  require block.has_valid_ids()
  proved require rules.slots_are_apart(block)

  // No hazard is reported unless its accesses have been replayed, and did the harm.
  claim every hazard in result { examples.is_example(block, hazard) }

  // None is missed, so an empty list means that the layout is safe.
  claim has_every_torn_read(block, result)
  claim has_every_lost_update(block, result)
  claim result.is_empty() == rules.has_no_hazard(block)

  // Whatever harm an example could show, one that's reported names the same things.
  claim every possible: Hazard {
    if examples.is_example(block, possible) { is_reported(result, possible.harm) }
  } by {
    examples.breaks_a_rule(block, possible)
  }

  found = torn_reads(block) + lost_updates(block)
  if not found.all(hazard => reproduces(block, hazard)) { panic("an example doesn't reproduce") }
  proof if found.first() is some(hazard) { examples.breaks_a_rule(block, hazard) }
  found
}

pub spec fn is_reported(found: [Hazard], harm: Harm) -> Bool {
  match harm {
    :torn_read(torn) => has_torn_read(found, Int(torn.value), torn.reader)
    :lost_update(lost) => has_lost_update(found, lost.rewriter, Int(lost.undone.slot))
  }
}

pub spec fn has_every_torn_read(block: Layout, found: [Hazard]) -> Bool {
  every at in 0..block.values.size { has_torn_reads_of(block, found, at) }
}

spec fn has_torn_reads_of(block: Layout, found: [Hazard], at: Int) -> Bool {
  every reader in block.values[at].readers {
    rules.is_read_whole(block, block.values[at], reader) or has_torn_read(found, at, reader)
  }
}

pub spec fn has_torn_read(found: [Hazard], value: Int, reader: ParticipantId) -> Bool {
  any hazard in found { is_torn_read(hazard, value, reader) }
}

spec fn is_torn_read(hazard: Hazard, value: Int, reader: ParticipantId) -> Bool {
  hazard.harm is :torn_read(torn) and Int(torn.value) == value and torn.reader == reader
}

pub spec fn has_every_lost_update(block: Layout, found: [Hazard]) -> Bool {
  every own in block.slots {
    every at, other in block.slots {
      own.writer == other.writer
        or rules.is_out_of_reach(block, own, other)
        or has_lost_update(found, own.writer, at)
    }
  }
}

pub spec fn has_lost_update(found: [Hazard], rewriter: ParticipantId, slot: Int) -> Bool {
  any hazard in found { is_lost_update(hazard, rewriter, slot) }
}

spec fn is_lost_update(hazard: Hazard, rewriter: ParticipantId, slot: Int) -> Bool {
  hazard.harm is :lost_update(lost) and lost.rewriter == rewriter and Int(lost.undone.slot) == slot
}

pub fn can_tear(block: Layout, value: Value) -> Bool {
  require block.has_ids_of(value)
  claim result or rules.is_always_read_whole(block, value)

  parts = unguarded_parts(block, value, value.counters)
  for reader in value.readers {
    if find_tear(block, value, parts, reader) is not none { return true }
  }

  false
}

// The first and the last byte of some fields.
type Extent { first: Byte, last: Byte }

// What takes more than one access: one writer's update of a value, or a read of it.
type Split = in_write(Extent) | in_read(Extent)

fn Extent.bytes(self) -> Span { Span { start: @first.address, end: @last.address + 1 } }

fn Extent.joined(self, other: Extent) -> Extent {
  Extent {
    first: if other.first.address < @first.address { other.first } else { @first },
    last: if other.last.address > @last.address { other.last } else { @last },
  }
}

// Returns the extent of each writer's fields in a value. It leaves out the writers of the counters
// that are checked, since their fields can't change during a read that the reader keeps.
fn unguarded_parts(block: Layout, value: Value, checked: [SlotId]) -> Map<ParticipantId, Extent> {
  require block.has_ids_of(value) and checked.all(id => Int(id) < block.slots.size)
  claim covers_unguarded(block, value, checked, result)

  var parts = Map<ParticipantId, Extent>()
  for at, id in value.fields {
    invariant every done in value.fields[..at] { covers_slot(parts, block.slots[done]) }

    slot = block.slots[id]
    extent = Extent {
      first: Byte { slot: id, address: slot.bytes.start },
      last: Byte { slot: id, address: slot.bytes.end - 1 },
    }

    edit part = parts.get_or_insert(slot.writer, extent)
    part = part.joined(extent)
  }

  for id in checked {
    invariant covers_unguarded(block, value, checked, parts)

    _ = parts.swap_remove(block.slots[id].writer)
  }

  parts
}

// `usual` has the unguarded parts for a reader that checks all of the value's counters, as most do.
// Listing the counters for each of those readers would slow `check` by a tenth.
fn find_tear(
  block: Layout,
  value: Value,
  usual: Map<ParticipantId, Extent>,
  reader: ParticipantId,
) -> Split? {
  proved require block.has_ids_of(value) and Int(reader) < block.participants.size
  proved require covers_unguarded(block, value, value.counters, usual)
  claim if result is none { rules.is_read_whole(block, value, reader) }

  parts = if value.counters.all(id => block.checks(reader, id)) {
    usual
  } else {
    unguarded_parts(block, value, block.checked_counters(value, reader))
  }

  proof one_access_is_whole(block, value, block.checked_counters(value, reader), parts, reader)
  find_split(block, parts, reader)
}

// A read is whole exactly if each other writer's part takes one write, and all take one read.
fn find_split(block: Layout, parts: Map<ParticipantId, Extent>, reader: ParticipantId) -> Split? {
  claim if result is none { takes_one_access(block, parts, reader) }

  var whole: Extent? = none
  for writer, part in parts {
    invariant every done, extent in parts {
      if done != reader and not _rest.has(done) {
        Int(done) < block.participants.size
          and extent.is_in_one_unit(block.participants[done].write_width)
          and whole is some(all)
          and all.first.address <= extent.first.address
          and extent.last.address <= all.last.address
      }
    }

    if writer == reader { continue }
    if not part.bytes().is_one_access(block.participants[writer].write_width) {
      return :in_write(part)
    }

    whole = part.joined(whole else part)
  }

  extent = try whole
  if extent.bytes().is_one_access(block.participants[reader].read_width) { return none }
  :in_read(extent)
}

// Returns one hazard for each value and each reader that can get a mix of old and new bytes.
fn torn_reads(block: Layout) -> List<Hazard> {
  require block.has_valid_ids()
  claim has_every_torn_read(block, result)

  var found = List<Hazard>()
  for id: ValueId, value in block.values {
    parts = unguarded_parts(block, value, value.counters)
    for count, reader in value.readers {
      invariant every at in 0..Int(id) { has_torn_reads_of(block, found, at) }
      invariant every done in value.readers[..count] {
        rules.is_read_whole(block, value, done) or has_torn_read(found, Int(id), done)
      }

      split = find_tear(block, value, parts, reader) else continue
      match split {
        :in_write(extent) => found.push(read_during_update(block, id, reader, extent))
        :in_read(extent) => found.push(update_during_read(block, id, reader, extent))
      }
    }
  }

  found
}

// The writer stops after its first access, and the reader reads everything meanwhile.
fn read_during_update(block: Layout, id: ValueId, reader: ParticipantId, part: Extent) -> Hazard {
  claim is_torn_read(result, Int(id), reader)

  value = block.values[id]
  writer = block.slots[part.first.slot].writer
  pause = unit_at(part.first.address, block.participants[writer].write_width).end
  (before, after) = split_steps(update_steps(block, value, writer), pause)
  counters = counter_steps(block, value, reader)
  Hazard {
    harm: :torn_read(TornRead { value: id, reader, stale: part.last, fresh: part.first }),
    steps: before + counters + read_steps(block, value, reader) + counters + after,
  }
}

// The reader stops once it has the first byte, and meanwhile the writers of the first and the last
// byte make their updates, in that order.
fn update_during_read(block: Layout, id: ValueId, reader: ParticipantId, whole: Extent) -> Hazard {
  claim is_torn_read(result, Int(id), reader)

  value = block.values[id]
  pause = unit_at(whole.first.address, block.participants[reader].read_width).end
  (before, after) = split_steps(read_steps(block, value, reader), pause)
  first_writer = block.slots[whole.first.slot].writer
  last_writer = block.slots[whole.last.slot].writer
  var updates = update_steps(block, value, first_writer)
  if last_writer != first_writer { updates += update_steps(block, value, last_writer) }
  counters = counter_steps(block, value, reader)
  Hazard {
    harm: :torn_read(TornRead { value: id, reader, stale: whole.first, fresh: whole.last }),
    steps: counters + before + updates + after + counters,
  }
}

fn update_steps(block: Layout, value: Value, writer: ParticipantId) -> List<Step> {
  steps_for(block, writer, :write, value.fields.filter(id => block.slots[id].writer == writer))
}

fn read_steps(block: Layout, value: Value, reader: ParticipantId) -> List<Step> {
  steps_for(block, reader, :read, value.fields.filter(id => block.slots[id].writer != reader))
}

fn counter_steps(block: Layout, value: Value, reader: ParticipantId) -> List<Step> {
  checked = block.checked_counters(value, reader)
  steps_for(block, reader, :check, checked.filter(id => block.slots[id].writer != reader))
}

// Accesses each unit of these slots once, in ascending order.
fn steps_for(block: Layout, who: ParticipantId, action: Action, ids: [SlotId]) -> List<Step> {
  var steps = List<Step>()
  for id in ids.sorted_by(id => block.slots[id].bytes.start) {
    step = access(block, who, action, block.slots[id].bytes)
    if edit steps.last() is some(run) and step.bytes.start <= run.bytes.end {
      run.bytes = run.bytes.joined(step.bytes)
    } else {
      steps.push(step)
    }
  }

  steps
}

// Divides the steps into the accesses below an address, and the rest.
fn split_steps(steps: [Step], address: Int) -> (List<Step>, List<Step>) {
  var below = List<Step>(), rest = List<Step>()
  for step in steps {
    Span { start, end } = step.bytes
    if start < address {
      below.push(Step { ..step, bytes: Span { start, end: min(end, address) } })
    }

    if end > address {
      rest.push(Step { ..step, bytes: Span { start: max(start, address), end } })
    }
  }

  (below, rest)
}

// Returns one hazard for each slot and each other participant that rewrites a part of it.
fn lost_updates(block: Layout) -> List<Hazard> {
  require block.has_valid_ids()
  proved require rules.slots_are_apart(block)
  claim has_every_lost_update(block, result)

  ids = block.slots_by_offset()
  var losses = Losses {}
  var last_unit = SideTable<ParticipantId, Span?>.filled(block.participants, none)
  for at, id in ids {
    invariant losses.has_units(block, last_unit.items)
    invariant every done in ids[..at] { losses.has_ends(block, block.slots[done]) }

    slot = block.slots[id]
    width = block.participants[slot.writer].write_width

    // Only a slot's first and last units have room for a neighbor.
    ends = [slot.bytes.start, slot.bytes.end - 1]
    for count, address in ends {
      invariant losses.has_units(block, last_unit.items)
      invariant every done in ids[..at] { losses.has_ends(block, block.slots[done]) }
      invariant every done in ends[..count] { losses.has_unit(block, slot.writer, done) }

      unit = unit_at(address, width)
      prove unit.start - unit.start % width == address - address % width
      if last_unit[slot.writer] == unit { continue }
      last_unit[slot.writer] = unit
      losses.add_unit(block, ids, at, unit)
    }
  }

  proof ends_are_enough(block, losses)
  take losses.found
}

type Losses { found: List<Hazard> = [], reported: Set<(ParticipantId, SlotId)> = Set() }
  claim every pair in @reported { has_lost_update(@found, pair.0, Int(pair.1)) }

// Adds what the writer of `ids[at]` can undo as it rewrites one of that slot's units.
fn Losses.add_unit(edit self, block: Layout, ids: [SlotId], at: Size, unit: Span) {
  proved require are_in_order(block, ids) and at < ids.size
  proved require block.has_valid_ids()
    and is_unit(unit, block.participants[block.slots[ids[at]].writer].write_width)
  proved require not rules.are_disjoint(unit, block.slots[ids[at]].bytes)
  claim @has_unit(block, block.slots[ids[at]].writer, unit.start)
  claim every pair in old @reported { @reported.has(pair) }

  rewriter = block.slots[ids[at]].writer
  var first = at
  while first > 0 and block.slots[ids[first - 1]].bytes.end > unit.start { first -= 1 }
  for count, neighbor in ids[first..] {
    invariant every done in ids[..first + count] {
      @has_neighbor(block, rewriter, unit.start, done)
    }

    if block.slots[neighbor].bytes.start >= unit.end { break }
    if block.slots[neighbor].writer == rewriter or @reported.has((rewriter, neighbor)) { continue }
    @found.push(lost_update(block, ids[at], unit, neighbor))
    @reported.add((rewriter, neighbor))
  }
}

// The neighbor is updated after `beside`'s writer has read the unit, and before it writes it back.
fn lost_update(block: Layout, beside: SlotId, unit: Span, neighbor: SlotId) -> Hazard {
  claim is_lost_update(result, block.slots[beside].writer, Int(neighbor))

  rewriter = block.slots[beside].writer
  victim = block.slots[neighbor]
  undone = Byte { slot: neighbor, address: max(victim.bytes.start, unit.start) }
  Hazard {
    harm: :lost_update(LostUpdate { rewriter, beside, undone }),
    steps: [
      access(block, rewriter, :read, unit),
      access(block, victim.writer, :write, victim.bytes),
      access(block, rewriter, :write_back, unit),
    ],
  }
}

// Returns the accesses that a participant makes to reach these bytes.
fn access(block: Layout, who: ParticipantId, action: Action, bytes: Span) -> Step {
  Step { who, action, bytes: bytes.units(action.width(block.participants[who])) }
}
