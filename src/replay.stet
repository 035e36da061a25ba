// Hazards, and the simulation that confirms one by replaying its accesses. Bytes don't affect each
// other, so it follows only the one or two that go wrong, however large their fields are.
part proofs/replay

import ./examples
import ./layout { Layout, Participant, ParticipantId, SlotId, Value, ValueId }
import ./span { Span, Width }

pub table Action | verb: Str {
  read           | "reads"
  // Reads counters, and keeps none of the other bytes that come with them.
  check          | "checks counters in"
  // Updates the participant's own bytes, and leaves the others as they are at that moment.
  write          | "writes"
  // Updates its own bytes, and sets the others to what it last read.
  write_back     | "writes back"
}

// One access, or a run of them to neighboring units.
pub data Step { who: ParticipantId, action: Action, bytes: Span }

pub data Byte { slot: SlotId, address: Int }

pub type Harm = torn_read(TornRead) | lost_update(LostUpdate)

// `reader` gets one byte of a value from before an update, and another from after it.
pub data TornRead { value: ValueId, reader: ParticipantId, stale: Byte, fresh: Byte }

// `rewriter` puts back the old contents of another writer's byte, as it updates `beside`.
pub data LostUpdate { rewriter: ParticipantId, beside: SlotId, undone: Byte }

pub data Hazard { harm: Harm, steps: List<Step> }

// What one step does with one byte.
pub table Effect | label: Str {
  untouched      | ""
  got_old        | "gets old"
  got_new        | "gets new"
  updated        | "now new"
  restored       | "old again"
}

// Returns each step's effect on a byte, which starts out old.
pub fn effects(block: Layout, steps: [Step], byte: Byte) -> List<Effect> {
  claim result.size == steps.size
  claim every at, effect in result { can_have(block, steps[at], byte, effect) }

  writer = block.slots[byte.slot].writer
  var is_new = false, last_read = Map<ParticipantId, Bool>(), found = List<Effect>()
  for step in steps {
    was_new = is_new
    if step.action != :check and step.bytes.has(byte.address) {
      if step.action == :read {
        last_read[step.who] = is_new
        found.push(if is_new { :got_new } else { :got_old })
        continue
      }

      if step.who == writer {
        is_new = true
      } else if step.action == :write_back {
        is_new = last_read.get(step.who) else panic("a write-back follows a read")
      }
    }

    found.push(if is_new == was_new { :untouched } else if is_new { :updated } else { :restored })
  }

  found
}

pub fn Action.width(self, participant: Participant) -> Width {
  if self is :read | :check { participant.read_width } else { participant.write_width }
}

pub fn Step.width(self, block: Layout) -> Width { @action.width(block.participants[@who]) }

// Whether the participants can make the hazard's accesses, and those do the harm that it names.
pub fn reproduces(block: Layout, hazard: Hazard) -> Bool {
  claim if result and block.has_valid_ids() { examples.is_example(block, hazard) }

  for at, step in hazard.steps {
    invariant every done in hazard.steps[..at] { examples.is_possible(block, done) }

    width = step.width(block)
    if step.bytes.start % width != 0 or step.bytes.end % width != 0 { return false }
  }

  match hazard.harm {
    :torn_read(torn) => tears_read(block, hazard.steps, torn)
    :lost_update(lost) => loses_update(block, hazard.steps, lost)
  }
}

fn tears_read(block: Layout, steps: [Step], torn: TornRead) -> Bool {
  claim if result and block.has_valid_ids() { examples.shows_torn_read(block, steps, torn) }

  value = block.values[torn.value]
  if not is_exposed(block, torn, torn.stale) or not is_exposed(block, torn, torn.fresh) {
    return false
  }

  (stale_writer, fresh_writer) =
    (block.slots[torn.stale.slot].writer, block.slots[torn.fresh.slot].writer)
  is_one_update = stale_writer == fresh_writer
  is_one_race = value.readers.has(torn.reader)
    and steps.all(step => match step.action {
      :read | :check => step.who == torn.reader
      :write => step.who == stale_writer or step.who == fresh_writer
      :write_back => false
    })
    and makes_one_pass(block, steps, value, torn.reader, :read)
    and makes_one_pass(block, steps, value, stale_writer, :write)
    and (is_one_update or makes_one_pass(block, steps, value, fresh_writer, :write))
  if not is_one_race { return false }

  stale = effects(block, steps, torn.stale)
  fresh = effects(block, steps, torn.fresh)
  stale_read = stale.find(:got_old) else return false
  stale_written = stale.find(:updated) else return false
  fresh_written = fresh.find(:updated) else return false
  fresh_read = fresh.find(:got_new) else return false

  // Nothing is accessed twice, so each of those is the only time that it happens.
  proof {
    examples.only_time(steps, torn.reader, :read, torn.stale.address, stale_read)
    examples.only_time(steps, stale_writer, :write, torn.stale.address, stale_written)
    examples.only_time(steps, fresh_writer, :write, torn.fresh.address, fresh_written)
    examples.only_time(steps, torn.reader, :read, torn.fresh.address, fresh_read)
  }

  // Two writers' bytes only disagree if the block never held that pair.
  stale_read < stale_written
    and fresh_written < fresh_read
    and (is_one_update or stale_written < fresh_written)
}

// A participant doesn't race with itself, and a counter that it checks would have it read again.
fn is_exposed(block: Layout, torn: TornRead, byte: Byte) -> Bool {
  value = block.values[torn.value]
  slot = block.slots[byte.slot]
  value.fields.has(byte.slot)
    and slot.bytes.has(byte.address)
    and slot.writer != torn.reader
    and block.checked_counters(value, torn.reader).all(id => block.slots[id].writer != slot.writer)
}

// Whether `who` reads all of the others' fields, or writes all of its own, in ascending order.
fn makes_one_pass(
  block: Layout,
  steps: [Step],
  value: Value,
  who: ParticipantId,
  action: Action,
) -> Bool {
  claim if result and action == :read { examples.reads_once(block, steps, value, who) }
  claim if result and action == :write { examples.updates_once(block, steps, value, who) }

  runs = ascending_runs(steps, who, action) else return false
  value.fields.all(id => {
    slot = block.slots[id]
    is_needed = (slot.writer == who) == (action == :write)
    not is_needed or covers(runs, slot.bytes)
  })
}

// Returns the bytes of each such step, or none if one doesn't come above those before it.
fn ascending_runs(steps: [Step], who: ParticipantId, action: Action) -> List<Span>? {
  claim if result is some(runs) {
    examples.never_repeats(steps, who, action) and are_runs_of(runs, steps, who, action)
  }

  var runs = List<Span>(), end = 0
  for at, step in steps {
    invariant every done in steps[..at] {
      done.who != who or done.action != action or done.bytes.end <= end
    }

    if step.who != who or step.action != action { continue }
    if step.bytes.start < end { return none }
    end = step.bytes.end
    runs.push(step.bytes)
  }

  runs
}

// Whether every one of the bytes is in a run. The runs are in ascending order.
fn covers(runs: [Span], bytes: Span) -> Bool {
  claim if result {
    every byte in bytes.start..bytes.end {
      any run in runs { run.has(byte) }
    }
  }

  var next = bytes.start
  for run in runs[runs.partition_point(run => run.end <= bytes.start)..] {
    invariant every byte in bytes.start..next {
      any done in runs { done.has(byte) }
    }

    if run.start > next { return false }
    if run.end >= bytes.end { return true }
    next = run.end
  }

  false
}

fn loses_update(block: Layout, steps: [Step], lost: LostUpdate) -> Bool {
  claim if result { examples.shows_lost_update(block, steps, lost) }

  [load, update, store] = steps else return false
  (own, victim, unit) = (block.slots[lost.beside], block.slots[lost.undone.slot], store.bytes)
  own.writer == lost.rewriter
    and victim.writer != lost.rewriter
    and victim.bytes.has(lost.undone.address)
    and unit.size() == block.participants[lost.rewriter].write_width
    and unit.overlaps(own.bytes)
    and load.does(lost.rewriter, :read, unit)
    and update.does(victim.writer, :write, victim.bytes)
    and store.does(lost.rewriter, :write_back, unit)
    and effects(block, steps, lost.undone) is [:got_old, :updated, :restored]
}

fn Step.does(self, who: ParticipantId, action: Action, bytes: Span) -> Bool {
  @who == who and @action == action and @bytes.start <= bytes.start and bytes.end <= @bytes.end
}
