// Hazards, and the simulation that confirms one by replaying its accesses. Bytes don't affect each
// other, so it follows only the one or two that go wrong, however large their fields are.
import ./layout { Layout, Participant, ParticipantId, SlotId, ValueId }
import ./span { Span, Width }

pub table Action | verb: Str {
  read           | "reads"
  // Reads counters, and keeps none of the other bytes that come with them.
  check          | "checks counters in"
  // Updates the participant's own bytes, and leaves the others as they are at that moment.
  write          | "writes"
  // Updates its own bytes, and sets the others to what it last read.
  write_back     | "writes back"
}

// One access, or a run of them to neighboring units.
pub data Step { who: ParticipantId, action: Action, bytes: Span }

pub data Byte { slot: SlotId, address: Int }

pub type Harm = torn_read(TornRead) | lost_update(LostUpdate)

// `reader` gets one byte of a value from before an update, and another from after it.
pub data TornRead { value: ValueId, reader: ParticipantId, stale: Byte, fresh: Byte }

// `rewriter` puts back the old contents of another writer's byte, as it updates `beside`.
pub data LostUpdate { rewriter: ParticipantId, beside: SlotId, undone: Byte }

pub data Hazard { harm: Harm, steps: List<Step> }

// What one step does with one byte.
pub table Effect | label: Str {
  untouched      | ""
  got_old        | "gets old"
  got_new        | "gets new"
  updated        | "now new"
  restored       | "old again"
}

// Returns each step's effect on a byte, which starts out old.
pub fn effects(block: Layout, steps: [Step], byte: Byte) -> List<Effect> {
  writer = block.slots[byte.slot].writer
  var is_new = false, last_read = Map<ParticipantId, Bool>(), found = List<Effect>()
  for step in steps {
    was_new = is_new
    if step.action != :check and step.bytes.has(byte.address) {
      if step.action == :read {
        last_read[step.who] = is_new
        found.push(if is_new { :got_new } else { :got_old })
        continue
      }

      if step.who == writer {
        is_new = true
      } else if step.action == :write_back {
        is_new = last_read.get(step.who) else panic("a write-back follows a read")
      }
    }

    found.push(if is_new == was_new { :untouched } else if is_new { :updated } else { :restored })
  }

  found
}

pub fn Action.width(self, participant: Participant) -> Width {
  if self is :read | :check { participant.read_width } else { participant.write_width }
}

pub fn Step.width(self, block: Layout) -> Width { @action.width(block.participants[@who]) }

// Whether the participants can make the hazard's accesses, and those do the harm that it names.
pub fn reproduces(block: Layout, hazard: Hazard) -> Bool {
  for step in hazard.steps {
    width = step.width(block)
    if step.bytes.start % width != 0 or step.bytes.end % width != 0 { return false }
  }

  match hazard.harm {
    :torn_read(torn) => tears_read(block, hazard.steps, torn)
    :lost_update(lost) => loses_update(block, hazard.steps, lost)
  }
}

fn tears_read(block: Layout, steps: [Step], torn: TornRead) -> Bool {
  value = block.values[torn.value]
  for byte in [torn.stale, torn.fresh] {
    slot = block.slots[byte.slot]
    if not value.fields.has(byte.slot) or not slot.bytes.has(byte.address) { return false }

    // A participant doesn't race with itself, and a counter would have it read again.
    if slot.writer == torn.reader or block.is_guarded(value, slot.writer) { return false }
  }

  stale = effects(block, steps, torn.stale)
  fresh = effects(block, steps, torn.fresh)
  stale_written = stale.find(:updated) else return false
  fresh_written = fresh.find(:updated) else return false

  // Two writers' bytes only disagree if the block never held that pair.
  is_one_update = block.slots[torn.stale.slot].writer == block.slots[torn.fresh.slot].writer
  value.readers.has(torn.reader)
    and last_seen(steps, stale, torn.reader) == :got_old
    and last_seen(steps, fresh, torn.reader) == :got_new
    and (is_one_update or stale_written < fresh_written)
}

fn last_seen(steps: [Step], changes: [Effect], reader: ParticipantId) -> Effect? {
  for at, step in reverse steps {
    if step.who == reader and changes[at] is :got_old | :got_new { return changes[at] }
  }

  none
}

fn loses_update(block: Layout, steps: [Step], lost: LostUpdate) -> Bool {
  changes = effects(block, steps, lost.undone)
  last = changes.find_last_where(effect => effect is :updated | :restored) else return false
  block.slots[lost.undone.slot].bytes.has(lost.undone.address)
    and changes[last] == :restored
    and steps[last].who == lost.rewriter
}
