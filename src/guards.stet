// Guards the values that moving hasn't mended. It chooses their counters, and gives each one its
// bytes and its name.
part proofs/guards

import ./hazards
import ./layout { Layout, ParticipantId, Slot, SlotId, Value, ValueId }
import ./rules
import ./space { Request, Space }
import ./span { Span, Width }

// A counter of this size takes two billion updates to repeat, so a larger one would waste room.
const largest_counter = 4

// A counter that has no bytes yet. `stem` is what it's named after.
type NewCounter { stem: Text, writer: ParticipantId, size: Int, guarded: List<ValueId> }

// Adds the counters after the block's slots. With `share`, a writer's new counters of one size are
// merged.
pub fn add(edit block: Layout, edit room: Space, share: Bool) {
  require block.has_valid_ids()
  claim are_added(old block, block)

  var names = Set.of(block.slots.map(slot => slot.name) + block.values.map(value => value.name))
  counters = choose(block, share)
  for at, counter in counters {
    invariant rules.keeps_layout(old block, block)
    invariant rules.new_counters_take_one_access(block, (old block).slots.size)
    invariant rules.new_counters_exempt_frozen_readers(block, (old block).slots.size)
    invariant block.slots[..(old block).slots.size] == (old block).slots[..]
    invariant every done in counters[..at] { are_guarded(block, done.guarded, done.writer) }

    size = counter.size
    start = room.allocate(Request {
      writer: space.writer_of(block, counter.writer),
      size,
      alignment: size,
    })

    bytes = Span { start, end: start + size }
    name = new_name(edit names, "{counter.stem}_seq")
    exempt = frozen_readers(block, counter.guarded)
    block.slots.push(Slot { name, bytes, writer: counter.writer, exempt })
    added = SlotId.at(block.slots, block.slots.size - 1)
    for count, id in counter.guarded {
      invariant rules.keeps_layout(old block, block)
      invariant rules.new_counters_take_one_access(block, (old block).slots.size)
      invariant rules.new_counters_exempt_frozen_readers(block, (old block).slots.size)
      invariant every done in counters[..at] { are_guarded(block, done.guarded, done.writer) }
      invariant are_guarded(block, counter.guarded[..count], counter.writer)

      proof aligned_counter_takes_one_access(block, block.values[id], counter.writer, bytes)
      block.values[id].counters.push(added)
    }
  }

  proof chosen_counters_are_enough(old block, block, counters)
}

// Each writer of a value gets its own counter, since two couldn't increment one safely. Counters of
// different sizes are never merged: the larger could take a reader several accesses, and the
// smaller would repeat sooner.
fn choose(block: Layout, share: Bool) -> List<NewCounter> {
  require block.has_valid_ids()
  claim every counter in result { fits_accesses(block, counter) }
  claim every at in 0..block.values.size { is_provided_for(block, result, at) }

  var counters = List<NewCounter>(), shared_at = Map<(ParticipantId, Int), Size>()
  for id: ValueId, value in block.values {
    invariant every counter in counters { fits_accesses(block, counter) }
    invariant are_positions(shared_at, counters)
    invariant every at in 0..Int(id) { is_provided_for(block, counters, at) }

    if not rules.is_too_wide(block, value) and not hazards.can_tear(block, value) { continue }
    writers = block.writers(value)
    for count, writer in writers {
      invariant every counter in counters { fits_accesses(block, counter) }
      invariant are_positions(shared_at, counters)
      invariant every at in 0..Int(id) { is_provided_for(block, counters, at) }
      invariant every done in writers[..count] { will_have_counter(block, counters, Int(id), done) }

      if block.is_guarded(value, writer) { continue }
      size = min(block.narrowest_access(value, writer), largest_counter)
      writer_name = block.participants[writer].name
      if shared_at.get((writer, size)) is some(at) {
        counters[at].stem = writer_name
        counters[at].guarded.push(id)
        continue
      }

      if share { shared_at[(writer, size)] = counters.size }
      stem = if writers.size == 1 { value.name } else { "{value.name}_{writer_name}" }
      counters.push(NewCounter { stem, writer, size, guarded: [id] })
    }
  }

  counters
}

// Returns each frozen reader of these values once, in the participants' order.
fn frozen_readers(block: Layout, ids: [ValueId]) -> List<ParticipantId> {
  proved require block.has_valid_ids() and every id in ids { Int(id) < block.values.size }
  claim every id in ids {
    rules.exempts_frozen_readers(block, block.values[id], result)
  }

  var readers =
    ids.flat_map(id => block.values[id].readers.filter(who => block.participants[who].is_frozen))
  readers.sort()
  readers.dedup()
  readers
}

fn new_name(edit names: Set<Text>, wanted: Str) -> Text {
  var name: Text = wanted, number = 1
  while names.has(name) {
    number += 1
    name = "{wanted}{number}"
  }

  names.add(name)
  name
}
