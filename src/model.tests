// A slow model of the hardware, which tries every order of the participants' accesses, byte by
// byte. It reads a Layout's data, and calls none of the program's code to judge one.
import ./layout { Layout, ParticipantId, Slot, SlotId, Value }
import ./span { Span }
import ./syntax

fn addresses(slot: Slot) -> List<Int> {
  List.filled_by(slot.bytes.end - slot.bytes.start, at => slot.bytes.start + at)
}

// Names each slot that can lose an update, with the participant that undoes it.
pub fn lost_updates(block: Layout) -> Set<(Text, Text)> {
  var found = Set<(Text, Text)>()
  for own in block.slots {
    rewriter = block.participants[own.writer]
    for other in block.slots {
      if other.writer == own.writer { continue }
      if can_undo(addresses(own), rewriter.write_width, addresses(other)) {
        found.add((other.name, rewriter.name))
      }
    }
  }

  found
}

// One writer loads and stores each unit of its field, and another writes at any point among those.
fn can_undo(own: [Int], width: Int, other: [Int]) -> Bool {
  units = Set.of(own.map(byte => byte / width)).keys()
  for moment in 0..2 * units.size {
    var new_bytes = Set<Int>(), loaded = Set<Int>()
    for time in 0..2 * units.size {
      if time == moment { new_bytes.extend(other) }
      unit = units[time / 2]
      if time % 2 == 0 {
        loaded = copy new_bytes
      } else {
        new_bytes.retain(byte => byte / width != unit or loaded.has(byte))
      }
    }

    if new_bytes.size < other.size { return true }
  }

  false
}

// A pin holds the slot, or a frozen controller writes it or reads it.
pub fn is_pinned(block: Layout, id: SlotId) -> Bool {
  if block.slots[id].has_pin { return true }
  for who: ParticipantId, participant in block.participants {
    reads = block.values
      .filter(value => value.readers.has(who))
      .flat_map(value => value.fields + value.counters)
    if participant.is_frozen and (block.slots[id].writer == who or reads.has(id)) { return true }
  }

  false
}

pub fn pinned_slots(block: Layout) -> List<Slot> {
  var pinned = List<Slot>()
  for id: SlotId, slot in block.slots {
    if is_pinned(block, id) { pinned.push(slot) }
  }

  pinned
}

// Whether `own`'s writer can undo another's update to `other`, as it changes `own`.
pub fn undoes(block: Layout, own: Slot, other: Slot) -> Bool {
  own.writer != other.writer
    and can_undo(addresses(own), block.participants[own.writer].write_width, addresses(other))
}

// Whether the frozen controllers are safe in a proposal, when they go on as they did in the block.
// They use the same offsets, and know nothing of any new counter.
pub fn suits_frozen(block: Layout, proposal: Layout) -> Bool {
  for who: ParticipantId, participant in block.participants {
    if not participant.is_frozen { continue }
    if proposal.slots.filter(slot => slot.writer == who)
        != block.slots.filter(slot => slot.writer == who) {
      return false
    }

    for value in block.values.filter(value => value.readers.has(who)) {
      if (value.fields + value.counters).any(id => proposal.slots[id] != block.slots[id]) {
        return false
      }

      if can_tear(race_for(proposal, value, who)) { return false }
    }
  }

  true
}

// Merges the new counters of a proposal that has one for each value and writer, as an engineer
// would. No name in the block may end with _seq.
pub fn with_shared_counters(block: Layout, proposal: Layout) -> Layout {
  var shared = Layout { ..block, slots: copy proposal.slots[..block.slots.size] }
  added =
    List.filled_by(proposal.slots.size - block.slots.size, at => SlotId(block.slots.size + at))
  alike = added.group_by(id => (proposal.slots[id].writer, addresses(proposal.slots[id]).size))
  for (writer, size), replaced in alike {
    var counter = copy proposal.slots[replaced[0]]
    if replaced.size > 1 {
      stem = "{block.participants[writer].name}_seq"
      taken = shared.slots.count(slot => slot.name.starts_with(stem))
      counter.name = if taken == 0 { stem } else { "{stem}{taken + 1}" }
    }

    counter.bytes = Span { start: 0, end: size }
    while not is_free(shared, counter) {
      counter.bytes = Span { start: counter.bytes.end, end: counter.bytes.end + size }
    }

    for at, value in proposal.values {
      if value.counters.any(id => replaced.has(id)) {
        shared.values[at].counters.push(SlotId(shared.slots.size))
      }
    }

    counter.exempt = Set.of(replaced.flat_map(id => proposal.slots[id].exempt)).keys().sorted()
    shared.slots.push(counter)
  }

  shared
}

fn is_free(block: Layout, slot: Slot) -> Bool {
  taken = block.reserved + block.slots.map(other => other.bytes)
  taken.all(bytes => bytes.end <= slot.bytes.start or slot.bytes.end <= bytes.start)
    and block.slots.all(other => not undoes(block, slot, other) and not undoes(block, other, slot))
}

// Gives the size of each piece of each counter, in the file's order.
pub fn counter_pieces(block: Layout) -> Map<Text, List<Int>> {
  var found = Map<Text, List<Int>>()
  for id: SlotId, slot in block.slots {
    guarded = block.values.filter(value => value.counters.has(id))
    if guarded.is_empty() { continue }
    var widths: List<Int> = [block.participants[slot.writer].write_width]
    for reader in guarded.flat_map(value => value.readers) {
      if reader != slot.writer { widths.push(block.participants[reader].read_width) }
    }

    units = addresses(slot).map(address => widths.map(width => address / width))
    found[slot.name] = units.group_by(unit => copy unit).values().map(piece => piece.size)
  }

  found
}

// Words the limit of a counter whose pieces have these sizes.
pub fn limit(pieces: [Int]) -> Text {
  match pieces.min() else panic("a counter has a piece") {
    1 => "128"
    2 => "32,768"
    3 => "8,388,608"
    4 => "2,147,483,648"
    else => "more than 2,147,483,648"
  }
}

// How many updates the writers may make among them. It's enough for each of a sample's other
// participants to make one, or for one of them to make all.
const most_updates = 3

// A byte of a value, or the lowest byte of a counter. It holds how often it has been written.
type Cell { address: Int, slot: SlotId }

// The positions in `cells` that one access reaches.
type Access = List<Int>

// The fields' bytes come before the counters in `cells`.
type Race {
  cells: List<Cell>,
  data_size: Int,
  reads: List<Access>,
  updates: List<List<List<Access>>>,  // the updates that each writer can choose from
}

type Progress { update: Int, done: Int }

type State {
  memory: List<Int>,
  reads_done: Int = 0,
  under_way: List<Progress?>,  // for each writer
  updates_begun: Int = 0,
  seen: List<Int> = [],
  whole_values: List<List<Int>> = [],  // what the fields have held between updates
}

// Names each value that can be torn, with the participant that reads it so.
pub fn torn_reads(block: Layout) -> Set<(Text, Text)> {
  var found = Set<(Text, Text)>()
  for value in block.values {
    for reader in value.readers {
      if can_tear(race_for(block, value, reader)) {
        found.add((value.name, block.participants[reader].name))
      }
    }
  }

  found
}

fn race_for(block: Layout, value: Value, reader: ParticipantId) -> Race {
  var cells = List<Cell>()
  for slot in value.fields {
    if block.slots[slot].writer == reader { continue }
    for address in addresses(block.slots[slot]) { cells.push(Cell { address, slot }) }
  }

  cells.sort_by(cell => cell.address)
  bytes = List.filled_by(cells.size, at => at)
  var counters = List<Access>()
  for slot in value.counters {
    if block.slots[slot].exempt.has(reader) { continue }
    counters.push([cells.size])
    cells.push(Cell { address: block.slots[slot].bytes.start, slot })
  }

  // An update of any other value matters too, if it changes one of these fields or counters.
  var updates = List<List<List<Access>>>()
  for id: ParticipantId, participant in block.participants {
    if id == reader { continue }
    var choices = List<List<Access>>()
    for updated in block.values {
      changed = updated.fields.filter(field => block.slots[field].writer == id)
      bumps = counters.filter(counter => guards_any(block, cells[counter[0]].slot, changed))
      own = bytes.filter(at => changed.has(cells[at].slot))
      accesses = bumps + by_unit(cells, own, participant.write_width) + bumps
      if not accesses.is_empty() { choices.push_unique(accesses) }
    }

    updates.push(choices)
  }

  reads = counters + by_unit(cells, bytes, block.participants[reader].read_width) + counters
  Race { cells, data_size: bytes.size, reads, updates }
}

fn guards_any(block: Layout, counter: SlotId, fields: [SlotId]) -> Bool {
  fields.any(
    field => block.slots[field].writer == block.slots[counter].writer
      and block.values.any(value => value.fields.has(field) and value.counters.has(counter))
  )
}

fn by_unit(cells: [Cell], positions: [Int], width: Int) -> List<Access> {
  positions.group_by(at => cells[at].address / width).values()
}

fn can_tear(race: Race) -> Bool {
  var pending: List<State> = [
    State { memory: race.cells.map(_ => 0), under_way: List.filled(race.updates.size, none) },
  ]

  var visited = Set<State>()
  while pending.pop() is some(popped) {
    var state = popped

    // Counts only rise, so what the fields held before the read began can't be seen again.
    if state.reads_done == 0 { state.whole_values.clear() }
    if state.under_way.all(progress => progress is none) {
      state.whole_values.push_unique(copy state.memory[..race.data_size])
    }

    if is_doomed(race, state) or visited.has(state) { continue }
    visited.add(state)
    if state.reads_done == race.reads.size {
      if keeps_torn_value(race, state) { return true }
      continue
    }

    seen = state.seen + race.reads[state.reads_done].map(at => state.memory[at])
    pending.push(State { ..state, seen, reads_done: state.reads_done + 1 })
    for writer, choices in race.updates {
      if state.under_way[writer] is some(progress) {
        pending.push(after_write(race, state, writer, progress))
      } else if state.updates_begun < most_updates {
        begun = State { ..state, updates_begun: state.updates_begun + 1 }
        for update in 0..choices.size {
          pending.push(after_write(race, begun, writer, Progress { update, done: 0 }))
        }
      }
    }
  }

  false
}

fn after_write(race: Race, take state: State, writer: Int, progress: Progress) -> State {
  accesses = race.updates[writer][progress.update]
  for at in accesses[progress.done] { state.memory[at] += 1 }
  done = progress.done + 1
  state.under_way[writer] = if done < accesses.size { Progress { ..progress, done } } else { none }
  state
}

// Counts only rise, so once the reader has seen one that's odd or has since moved on, it's bound to
// start over. Following such a read any further would only cost time.
fn is_doomed(race: Race, state: State) -> Bool {
  for at, count in state.seen.first_items(race.cells.size - race.data_size) {
    is_read_again = state.seen.size > race.cells.size + at
    if count % 2 == 1 or (count != state.memory[race.data_size + at] and not is_read_again) {
      return true
    }
  }

  false
}

// The reader keeps what it read if the counters were even, and the same before and after.
fn keeps_torn_value(race: Race, state: State) -> Bool {
  counters = race.cells.size - race.data_size
  before = state.seen[..counters]
  value = copy state.seen[counters..counters + race.data_size]
  before == state.seen[counters + race.data_size..]
    and before.all(count => count % 2 == 0)
    and not state.whole_values.has(value)
}

test "a counter protects a group from an update of another that shares its field" {
  text = """
    participant writer width 1
    participant reader width 1
    field x at 0 size 1 writer writer
    field y at 1 size 2 writer writer
    field z at 3 size 1 writer writer
    group left fields x y
    group right fields y z
    counter n at 4 size 1 writer writer guards left
    """

  block = syntax.parse(text)
  var race = race_for(block, block.values[0], ParticipantId(1))
  expect race.updates == [[[[3], [0], [1], [2], [3]], [[3], [1], [2], [3]]]]
  expect torn_reads(block).keys() == [("right", "reader")]

  // It doesn't if the writer leaves the counter alone for that update.
  race.updates[0][1] = [[1], [2]]
  expect can_tear(race)
}
