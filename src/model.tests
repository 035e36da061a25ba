// A slow model of the hardware, which tries every order of the participants' accesses, byte by
// byte. It reads a Layout's data, and calls none of the program's code.
import ./layout { Layout, ParticipantId, Slot, Value }

fn addresses(slot: Slot) -> List<Int> {
  List.filled_by(slot.bytes.end - slot.bytes.start, at => slot.bytes.start + at)
}

// Names each slot that can lose an update, with the participant that undoes it.
pub fn lost_updates(block: Layout) -> Set<(Text, Text)> {
  var found = Set<(Text, Text)>()
  for own in block.slots {
    rewriter = block.participants[own.writer]
    for other in block.slots {
      if other.writer == own.writer { continue }
      if can_undo(addresses(own), rewriter.write_width, addresses(other)) {
        found.add((other.name, rewriter.name))
      }
    }
  }

  found
}

// One writer loads and stores each unit of its field, and another writes at any point among those.
fn can_undo(own: [Int], width: Int, other: [Int]) -> Bool {
  units = Set.of(own.map(byte => byte / width)).keys()
  for moment in 0..2 * units.size {
    var new_bytes = Set<Int>(), loaded = Set<Int>()
    for time in 0..2 * units.size {
      if time == moment { new_bytes.extend(other) }
      unit = units[time / 2]
      if time % 2 == 0 {
        loaded = copy new_bytes
      } else {
        new_bytes.retain(byte => byte / width != unit or loaded.has(byte))
      }
    }

    if new_bytes.size < other.size { return true }
  }

  false
}

// A byte of a value, or the lowest byte of a counter. It holds how often it has been written.
type Cell { address: Int, writer: ParticipantId }

// Each access is a list of positions in `cells`, where the fields' bytes come before the counters.
type Race {
  cells: List<Cell>,
  data_size: Int,
  reads: List<List<Int>>,
  updates: List<List<List<Int>>>,  // the accesses of each writer
}

type State {
  memory: List<Int>,
  reads_done: Int = 0,
  writes_done: List<Int>,
  seen: List<Int> = [],
  whole_values: List<List<Int>> = [],  // what the fields have held between updates
}

// Names each value that can be torn, with the participant that reads it so.
pub fn torn_reads(block: Layout) -> Set<(Text, Text)> {
  var found = Set<(Text, Text)>()
  for value in block.values {
    for reader in value.readers {
      if can_tear(race_for(block, value, reader)) {
        found.add((value.name, block.participants[reader].name))
      }
    }
  }

  found
}

fn race_for(block: Layout, value: Value, reader: ParticipantId) -> Race {
  var cells = List<Cell>()
  for slot in value.fields.map(id => block.slots[id]) {
    if slot.writer == reader { continue }
    for address in addresses(slot) { cells.push(Cell { address, writer: slot.writer }) }
  }

  cells.sort_by(cell => cell.address)
  bytes = List.filled_by(cells.size, at => at)
  var counters = List<List<Int>>()
  for slot in value.counters.map(id => block.slots[id]) {
    counters.push([cells.size])
    cells.push(Cell { address: slot.bytes.start, writer: slot.writer })
  }

  var updates = List<List<List<Int>>>()
  for id: ParticipantId, participant in block.participants {
    if id == reader { continue }
    bumps = counters.filter(counter => cells[counter[0]].writer == id)
    own = bytes.filter(at => cells[at].writer == id)
    updates.push(bumps + by_unit(cells, own, participant.write_width) + bumps)
  }

  reads = counters + by_unit(cells, bytes, block.participants[reader].read_width) + counters
  Race { cells, data_size: bytes.size, reads, updates }
}

fn by_unit(cells: [Cell], positions: [Int], width: Int) -> List<List<Int>> {
  positions.group_by(at => cells[at].address / width).values()
}

fn can_tear(race: Race) -> Bool {
  var pending: List<State> = [
    State { memory: race.cells.map(_ => 0), writes_done: race.updates.map(_ => 0) },
  ]

  var visited = Set<State>()
  while pending.pop() is some(popped) {
    var state = popped
    if is_between_updates(race, state.memory) {
      state.whole_values.push_unique(copy state.memory[..race.data_size])
    }

    if is_doomed(race, state) or visited.has(state) { continue }
    visited.add(state)
    if state.reads_done == race.reads.size {
      if keeps_torn_value(race, state) { return true }
      continue
    }

    seen = state.seen + race.reads[state.reads_done].map(at => state.memory[at])
    pending.push(State { ..state, seen, reads_done: state.reads_done + 1 })
    for writer, update in race.updates {
      access = update.get(state.writes_done[writer]) else continue
      var next = state
      for at in access { next.memory[at] += 1 }
      next.writes_done[writer] += 1
      pending.push(next)
    }
  }

  false
}

// Counts only rise, so once the reader has seen one that's odd or has since moved on, it's bound to
// start over. Following such a read any further would only cost time.
fn is_doomed(race: Race, state: State) -> Bool {
  for at, count in state.seen.first_items(race.cells.size - race.data_size) {
    is_read_again = state.seen.size > race.cells.size + at
    if count % 2 == 1 or (count != state.memory[race.data_size + at] and not is_read_again) {
      return true
    }
  }

  false
}

fn is_between_updates(race: Race, memory: [Int]) -> Bool {
  for a in 0..race.data_size {
    for b in 0..a {
      if race.cells[a].writer == race.cells[b].writer and memory[a] != memory[b] { return false }
    }
  }

  true
}

// The reader keeps what it read if the counters were even, and the same before and after.
fn keeps_torn_value(race: Race, state: State) -> Bool {
  counters = race.cells.size - race.data_size
  before = state.seen[..counters]
  value = copy state.seen[counters..counters + race.data_size]
  before == state.seen[counters + race.data_size..]
    and before.all(count => count % 2 == 0)
    and not state.whole_values.has(value)
}
