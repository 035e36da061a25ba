// What it takes for a sequence of accesses to reproduce a hazard, stated plainly. The replay is
// proved to accept nothing else.
part proofs/examples

import ./layout { Layout, ParticipantId, Slot, Value }
import ./replay { Action, Byte, Hazard, LostUpdate, Step, TornRead }
import ./rules
import ./span { Span, Width }

pub spec fn is_example(block: Layout, hazard: Hazard) -> Bool {
  (every step in hazard.steps { is_possible(block, step) }) and match hazard.harm {
    :torn_read(torn) => shows_torn_read(block, hazard.steps, torn)
    :lost_update(lost) => shows_lost_update(block, hazard.steps, lost)
  }
}

// The step is made of whole units of its participant's width.
pub spec fn is_possible(block: Layout, step: Step) -> Bool {
  Int(step.who) < block.participants.size and match step.action {
    :read | :check => is_aligned(step.bytes, block.participants[step.who].read_width)
    :write | :write_back => is_aligned(step.bytes, block.participants[step.who].write_width)
  }
}

spec fn is_aligned(bytes: Span, width: Width) -> Bool {
  bytes.start % width == 0 and bytes.end % width == 0
}

// The rewriter reads a unit in which it has something to change. Another participant updates a slot
// that has a byte in that unit, and then the rewriter writes the unit back.
pub spec fn shows_lost_update(block: Layout, steps: [Step], lost: LostUpdate) -> Bool {
  [load, update, store] = steps else return false
  if max(Int(lost.beside), Int(lost.undone.slot)) >= block.slots.size { return false }
  if Int(lost.rewriter) >= block.participants.size { return false }
  (own, victim, unit) = (block.slots[lost.beside], block.slots[lost.undone.slot], store.bytes)
  own.writer == lost.rewriter
    and victim.writer != lost.rewriter
    and unit.end - unit.start == block.participants[lost.rewriter].write_width
    and not rules.are_disjoint(own.bytes, unit)
    and is_in(lost.undone.address, victim.bytes)
    and is_in(lost.undone.address, unit)
    and (every byte in unit.start..unit.end { does(load, lost.rewriter, :read, byte) })
    and (every byte in victim.bytes.start..victim.bytes.end {
      does(update, victim.writer, :write, byte)
    })
    and store.who == lost.rewriter
    and store.action == :write_back
}

// The reader reads the whole value once, while the writers of two of its bytes make one whole
// update each. It reads the stale byte before that's written, and the fresh one after.
pub spec fn shows_torn_read(block: Layout, steps: [Step], torn: TornRead) -> Bool {
  if not is_exposed(block, torn, torn.stale) or not is_exposed(block, torn, torn.fresh) {
    return false
  }

  value = block.values[torn.value]
  (stale_writer, fresh_writer) =
    (block.slots[torn.stale.slot].writer, block.slots[torn.fresh.slot].writer)
  stale_written = time_of(steps, stale_writer, :write, torn.stale.address)
  fresh_written = time_of(steps, fresh_writer, :write, torn.fresh.address)
  value.readers.has(torn.reader)
    and has_only(steps, torn.reader, stale_writer, fresh_writer)
    and reads_once(block, steps, value, torn.reader)
    and updates_once(block, steps, value, stale_writer)
    and updates_once(block, steps, value, fresh_writer)
    and time_of(steps, torn.reader, :read, torn.stale.address) < stale_written
    and fresh_written < time_of(steps, torn.reader, :read, torn.fresh.address)
    // Two writers' bytes only disagree if the block never held that pair.
    and (stale_writer == fresh_writer or stale_written < fresh_written)
}

// The byte is a part of the value that can change without the reader's knowing.
pub spec fn is_exposed(block: Layout, torn: TornRead, byte: Byte) -> Bool {
  Int(torn.value) < block.values.size
    and block.values[torn.value].fields.has(byte.slot)
    and is_in(byte.address, block.slots[byte.slot].bytes)
    and rules.can_change(block, block.values[torn.value], torn.reader, byte.slot)
}

// Nothing else happens, so no counter changes and the reader keeps what it reads.
pub spec fn has_only(
  steps: [Step],
  reader: ParticipantId,
  writer: ParticipantId,
  other_writer: ParticipantId,
) -> Bool {
  every step in steps {
    match step.action {
      :read | :check => step.who == reader
      :write => step.who == writer or step.who == other_writer
      :write_back => false
    }
  }
}

// A reader already knows its own fields.
pub spec fn reads_once(block: Layout, steps: [Step], value: Value, reader: ParticipantId) -> Bool {
  never_repeats(steps, reader, :read) and every id in value.fields {
    block.slots[id].writer == reader or reaches_all(steps, reader, :read, block.slots[id].bytes)
  }
}

pub spec fn updates_once(
  block: Layout,
  steps: [Step],
  value: Value,
  writer: ParticipantId,
) -> Bool {
  never_repeats(steps, writer, :write) and every id in value.fields {
    block.slots[id].writer != writer or reaches_all(steps, writer, :write, block.slots[id].bytes)
  }
}

pub spec fn never_repeats(steps: [Step], who: ParticipantId, action: Action) -> Bool {
  every j, later in steps {
    every earlier in steps[..j] {
      if earlier.who == who
          and earlier.action == action
          and later.who == who
          and later.action == action {
        rules.are_disjoint(earlier.bytes, later.bytes)
      }
    }
  }
}

pub spec fn reaches_all(steps: [Step], who: ParticipantId, action: Action, bytes: Span) -> Bool {
  every byte in bytes.start..bytes.end {
    any step in steps { does(step, who, action, byte) }
  }
}

pub spec fn time_of(steps: [Step], who: ParticipantId, action: Action, byte: Int) -> Int {
  steps.find_where(step => does(step, who, action, byte)) else steps.size
}

pub spec fn does(step: Step, who: ParticipantId, action: Action, byte: Int) -> Bool {
  step.who == who and step.action == action and is_in(byte, step.bytes)
}

spec fn is_in(byte: Int, bytes: Span) -> Bool { bytes.start <= byte < bytes.end }

pub proof fn only_time(steps: [Step], who: ParticipantId, action: Action, byte: Int, at: Int) {
  require never_repeats(steps, who, action)
  require 0 <= at < steps.size and does(steps[at], who, action, byte)
  claim time_of(steps, who, action, byte) == at
}

// The rules that call a layout safe were worked out by reasoning about units. This ties them to the
// accesses: a hazard only has an example if it breaks one.
pub proof fn breaks_a_rule(block: Layout, hazard: Hazard) {
  require block.has_valid_ids() and is_example(block, hazard)
  claim if hazard.harm is :torn_read(torn) {
    not rules.is_read_whole(block, block.values[torn.value], torn.reader)
  }

  claim if hazard.harm is :lost_update(lost) {
    not rules.is_out_of_reach(block, block.slots[lost.beside], block.slots[lost.undone.slot])
  }

  match hazard.harm {
    :torn_read(torn) => {
      (stale, fresh) = (block.slots[torn.stale.slot], block.slots[torn.fresh.slot])
      (x, y) = (torn.stale.address, torn.fresh.address)
      same_time(block, hazard.steps, torn.reader, :read, x, y)
      same_time(block, hazard.steps, stale.writer, :write, x, y)
      one_unit_has(stale.bytes, fresh.bytes, block.participants[torn.reader].read_width, x, y)
      one_unit_has(stale.bytes, fresh.bytes, block.participants[stale.writer].write_width, x, y)
      prove not rules.stay_together(block, torn.reader, stale, fresh)
    }
    :lost_update(lost) => {
      unit = hazard.steps[2].bytes
      written = max(block.slots[lost.beside].bytes.start, unit.start)
      is_one_unit(unit, block.participants[lost.rewriter].write_width, written, lost.undone.address)
      is_in_reach(
        block,
        block.slots[lost.beside],
        block.slots[lost.undone.slot],
        written,
        lost.undone.address,
      )
    }
  }
}
