// A shared memory block: who uses it, where its fields are, and what has to be seen together.
import ./span { Span, Width, max_bytes }

pub type ParticipantId = index of Layout.participants
pub type SlotId = index of Layout.slots
pub type ValueId = index of Layout.values

pub data Participant {
  name: Text,
  read_width: Width,
  write_width: Width,
  is_frozen: Bool = false,  // It can't be reprogrammed.
}

// The place of a field or a counter. No two slots of a layout overlap.
pub data Slot {
  name: Text,
  bytes: Span,
  writer: ParticipantId,
  has_pin: Bool = false,             // A pin statement names it, or a group that it's in.
  exempt: List<ParticipantId> = [],  // These frozen controllers don't check this counter.
}

// What a reader has to see whole: a group, or a field that's in no group.
pub data Value {
  name: Text,
  fields: List<SlotId>,
  readers: List<ParticipantId>,
  counters: List<SlotId> = [],  // Each guards the fields of its own writer.
}

pub data Layout {
  block_size: Int? = none,
  participants: List<Participant> = [],
  slots: List<Slot> = [],
  values: List<Value> = [],
  reserved: List<Span> = [],  // No slot may have these bytes. They may overlap each other.
}

// Whether every id names something that the layout has.
pub fn Layout.has_valid_ids(self) -> Bool {
  @slots.all(slot => Int(slot.writer) < @participants.size)
    and @values.all(value => @has_ids_of(value))
}

pub fn Layout.has_ids_of(self, value: Value) -> Bool {
  value.fields.all(id => @has_slot(id))
    and value.counters.all(id => @has_slot(id))
    and value.readers.all(id => Int(id) < @participants.size)
}

fn Layout.has_slot(self, id: SlotId) -> Bool {
  Int(id) < @slots.size and Int(@slots[id].writer) < @participants.size
}

// How many bytes the slots may take.
pub fn Layout.capacity(self) -> Int {
  // Other claims say "inside the block" with this.
  claim if @block_size is some(size) { result == size }

  @block_size else max_bytes
}

pub fn Layout.slots_by_offset(self) -> List<SlotId> {
  claim result.size == @slots.size and every id in result { Int(id) < @slots.size }
  claim every at in 0..@slots.size {
    any id in result { Int(id) == at }
  }

  claim every j in 0..result.size {
    every i in 0..j {
      result[i] != result[j] and @slots[result[i]].bytes.start <= @slots[result[j]].bytes.start
    }
  }

  var ids = List.filled_by(@slots.size, at => SlotId.at(@slots, at))
  ids.sort_by_int(id => @slots[id].bytes.start)
  ids
}

// Returns each participant that writes one of the value's fields, once.
pub fn Layout.writers(self, value: Value) -> List<ParticipantId> {
  require value.fields.all(id => Int(id) < @slots.size)
  claim every id in value.fields { result.has(@slots[id].writer) }
  claim every writer in result {
    any id in value.fields { @slots[id].writer == writer }
  }

  var writers = value.fields.map(id => @slots[id].writer)
  writers.sort()
  writers.dedup()
  writers
}

pub fn Layout.is_guarded(self, value: Value, writer: ParticipantId) -> Bool {
  value.counters.any(id => @slots[id].writer == writer)
}

// Whether a slot of a proposal for this layout is a counter that `fix` added. Those come last.
pub fn Layout.is_new_counter(self, id: SlotId) -> Bool { Int(id) >= @slots.size }

pub fn Layout.checks(self, reader: ParticipantId, counter: SlotId) -> Bool {
  not @slots[counter].exempt.has(reader)
}

// Returns the counters that this reader checks when it reads the value.
pub fn Layout.checked_counters(self, value: Value, reader: ParticipantId) -> List<SlotId> {
  value.counters.filter(id => @checks(reader, id))
}

// Names the values that each slot guards: the groups and then the lone fields, in the file's order.
pub fn Layout.guarded_names(self) -> SideTable<SlotId, List<Text>> {
  var names = SideTable<SlotId, List<Text>>.filled(@slots, [])
  for value in @values {
    for id in value.counters { names[id].push(value.name) }
  }

  names
}

// Returns all the bytes that are stored when the slot is written.
pub fn Layout.reach(self, slot: Slot) -> Span {
  slot.bytes.units(@participants[slot.writer].write_width)
}

pub fn Layout.widest_access(self) -> Int {
  @participants.map(who => max(who.read_width, who.write_width)).max() else 1
}

// Returns the most bytes that this writer, and every other reader of the value, can access at once.
pub fn Layout.narrowest_access(self, value: Value, writer: ParticipantId) -> Width {
  require value.readers.all(id => Int(id) < @participants.size)
  claim result <= @participants[writer].write_width
  claim every reader in value.readers {
    reader == writer or result <= @participants[reader].read_width
  }

  claim result == @participants[writer].write_width or any reader in value.readers {
    reader != writer and result == @participants[reader].read_width
  }

  var width = @participants[writer].write_width
  for reader in value.readers {
    if reader != writer { width = min(width, @participants[reader].read_width) }
  }

  width
}

// Returns the size of the smallest block that has every slot, and every unit that one is in.
pub fn Layout.used_size(self) -> Int {
  (@slots.map(slot => slot.bytes.end).max() else 0).round_up(@widest_access())
}
