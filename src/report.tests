// Follows the printed examples as an engineer would, on a memory of their own. Apart from getting
// the text, this calls none of the program's code.
import ./hazards
import ./layout { Participant, Slot }
import ./samples
import ./syntax

// A line of an example. `notes` has what it says in each watched byte's column.
type Row { who: Text, verb: Text, bytes: List<Int>, notes: List<Text> }

// Each set has the addresses whose contents are new.
type Machine {
  memory: Set<Int> = Set(),
  loaded: Map<Text, Set<Int>> = Map(),  // what each participant has read
}

fn number(word: Str) -> Int { word.to_int() else panic("{word} isn't a number") }

fn addresses(start: Int, end: Int) -> List<Int> { List.filled_by(end - start, at => start + at) }

fn bytes_of(slots: [Slot]) -> List<Int> {
  slots.flat_map(slot => addresses(slot.bytes.start, slot.bytes.end))
}

// Returns each byte of each unit that holds one of these, once and in order.
fn whole_units(bytes: [Int], width: Int) -> List<Int> {
  units = Set.of(bytes.map(byte => byte / width)).keys().sorted()
  units.flat_map(unit => addresses(unit * width, (unit + 1) * width))
}

fn participant(block: Layout, name: Str) -> Participant {
  block.participants.first_where(who => who.name == name) else panic("there's no {name}")
}

fn slot_named(block: Layout, name: Str) -> Slot {
  block.slots.first_where(slot => slot.name == name) else panic("there's no {name}")
}

fn writer_of(block: Layout, slot: Slot) -> Text { block.participants[slot.writer].name }

fn bytes_in(rows: [Row], who: Str, verb: Str) -> List<Int> {
  rows.filter(row => row.who == who and row.verb == verb).flat_map(row => row.bytes)
}

// Returns each watched byte and its slot, from a heading such as "byte 5 (tripped)".
fn read_heading(block: Layout, heading: Str) -> List<(Int, Slot)> {
  heading.words().list().chunks(3).map(words => {
    (address, slot) = (number(words[1]), slot_named(block, words[2].trim_chars(brackets)))
    expect slot.bytes.start <= address < slot.bytes.end
    (address, slot)
  })
}

const brackets = ascii_set("()")

fn read_rows(block: Layout, heading: Str, lines: [Str]) -> List<Row> {
  columns = addresses(0, heading.size).filter(at => heading[at..].starts_with("byte "))
  lines.map(line => {
    padded = line.pad_end(heading.size + 20)
    words = padded[..columns[0]].words().list()
    at = words.find_where(word => word is "byte" | "bytes") else panic("no bytes in {line}")
    (first, last) = words[at + 1].cut('-')
    bytes = addresses(number(first), number(last else first) + 1)
    verb = words[2..at].join(" ")
    who = participant(block, words[1])
    width = if verb.starts_with("writes") { who.write_width } else { who.read_width }
    count = if words[at + 2..] is ["in", digits, "accesses"] { number(digits) } else { 1 }
    expect bytes[0] % width == 0 and bytes.size == count * width
    notes = columns.map(column => "{padded[column..column + 9].trim()}")
    Row { who: who.name, verb, bytes, notes }
  })
}

// Makes a row's accesses, and checks what it says of each watched byte.
fn Machine.run(edit self, block: Layout, row: Row, watched: [Int]) {
  before = copy @memory
  own = bytes_of(block.slots.filter(slot => writer_of(block, slot) == row.who))
  edit loaded = @loaded.get_or_insert(row.who, Set())
  for byte in row.bytes {
    match row.verb {
      "checks counters in" => {}
      "reads" => if before.has(byte) { loaded.add(byte) }
      "writes" | "writes back" if own.has(byte) => @memory.add(byte)
      "writes" => {}
      "writes back" => if not loaded.has(byte) { _ = @memory.swap_remove(byte) }
      else => panic("there's no access called {row.verb}")
    }
  }

  for column, byte in watched {
    expect row.notes[column] == match (before.has(byte), @memory.has(byte)) {
      (false, true) => "now new"
      (true, false) => "old again"
      _ if row.verb != "reads" or not row.bytes.has(byte) => ""
      (true, true) => "gets new"
      (false, false) => "gets old"
    }
  }
}

fn follow_torn_read(block: Layout, lines: [Str]) {
  ["Torn", "read:", reader, "can", "get", "old", "and", "new", "bytes", "of", name, "together."] =
    lines[0].words().list() else panic("{lines[0]}")
  [
    "It",
    "ends",
    "up",
    "with",
    "the",
    "old",
    "byte",
    stale,
    _,
    "and",
    "the",
    "new",
    "byte",
    fresh,
    _,
  ] = lines[1].words().list() else panic("{lines[1]}")
  value = block.values.first_where(value => value.name == name) else panic("there's no {name}")
  expect value.readers.any(id => block.participants[id].name == reader)
  fields = value.fields.map(id => block.slots[id]).filter(slot => writer_of(block, slot) != reader)
  counters = value.counters
    .map(id => block.slots[id])
    .filter(slot => writer_of(block, slot) != reader)
    .filter(slot => slot.exempt.all(id => block.participants[id].name != reader))
  watched = read_heading(block, lines[2]).map(((address, _)) => address)
  rows = read_rows(block, lines[2], lines[3..])

  // The reader reads the whole value once, between two looks at every counter that it checks.
  width = participant(block, reader).read_width
  own_rows = rows.filter(row => row.who == reader)
  turns = own_rows.chunks_by(row => row.verb).map(turn => turn.flat_map(row => row.bytes))
  (looks, reads) = (whole_units(bytes_of(counters), width), whole_units(bytes_of(fields), width))
  expect bytes_in(rows, reader, "reads") == reads
  expect turns == [looks, reads, looks].filter(bytes => not bytes.is_empty())

  // Anyone else makes one whole update, and has no counter that would make the reader start over.
  var parts = List<List<Int>>()
  for writer in Set.of(rows.filter(row => row.who != reader).map(row => row.who)) {
    part = bytes_of(fields.filter(slot => writer_of(block, slot) == writer))
    expect rows.all(row => row.who != writer or row.verb == "writes")
    expect bytes_in(rows, writer, "writes")
      == whole_units(part, participant(block, writer).write_width)
    expect counters.all(slot => writer_of(block, slot) != writer)
    parts.push(part)
  }

  // What the reader gets was never in the block between updates.
  bytes = bytes_of(fields)
  var machine = Machine {}, held: List<List<Bool>> = [bytes.map(_ => false)]
  for row in rows {
    machine.run(block, row, watched)
    if parts.all(part => Set.of(part.map(byte => machine.memory.has(byte))).size == 1) {
      held.push(bytes.map(byte => machine.memory.has(byte)))
    }
  }

  seen = machine.loaded[reader]
  expect not held.has(bytes.map(byte => seen.has(byte)))
  expect watched == [number(stale), number(fresh)].sorted() and watched.all(byte => bytes.has(byte))
  expect not seen.has(number(stale)) and seen.has(number(fresh))
}

fn follow_lost_update(block: Layout, lines: [Str]) {
  ["Lost", "update:", rewriter, "can", "undo", owner, "update", "to", name] =
    lines[0].words().list() else panic("{lines[0]}")
  ["It", "rewrites", size, "bytes", "at", "a", "time", "to", "change", beside] =
    lines[1].words().list() else panic("{lines[1]}")
  [(undone, victim)] = read_heading(block, lines[2]) else panic("{lines[2]}")
  writer = writer_of(block, victim)
  expect name == "{victim.name}." and owner == "{writer}'s" and writer != rewriter
  rows = read_rows(block, lines[2], lines[3..])
  expect rows.map(row => "{row.who} {row.verb}")
    == ["{rewriter} reads", "{writer} writes", "{rewriter} writes back"]

  // The rewriter has something of its own to change in the one unit that it reads and writes back.
  unit = rows[2].bytes
  own = slot_named(block, beside.trim_suffix("."))
  expect writer_of(block, own) == rewriter and bytes_of([own]).any(byte => unit.has(byte))
  expect unit.size == number(size) and unit.size == participant(block, rewriter).write_width
  expect rows[0].bytes == whole_units(unit, participant(block, rewriter).read_width)
  expect rows[1].bytes == whole_units(bytes_of([victim]), participant(block, writer).write_width)

  var machine = Machine {}
  for row in rows { machine.run(block, row, [undone]) }
  expect rows[2].notes == ["old again"] and not machine.memory.has(undone)
}

test "each printed example can be followed, and does the harm that it names" {
  set_time_limit(120s)
  var torn = 0, lost = 0
  for seed in 0..6000 {
    block = if seed < 5000 { samples.draw(seed).block } else { samples.draw_exempted(seed).block }
    for hazard in hazards.find(block) {
      text = describe_hazard(block, hazard)
      if text.starts_with("Torn") {
        follow_torn_read(block, text.lines())
        torn += 1
      } else {
        follow_lost_update(block, text.lines())
        lost += 1
      }
    }
  }

  expect torn > 5000 and lost > 5000
}

test "a limit is exact up to four bytes, however many more there are" {
  expect [1, 2, 3, 4].map(size => limit(size)) == ["128", "32,768", "8,388,608", "2,147,483,648"]
  expect limit(each(5, 8, 9, 1 << 32)) == "more than 2,147,483,648"
}

test "a new counter has one line among the changes, however many values it guards" {
  (guards, listed) =
    each(("x", "x"), ("y x", "x and y"), ("y x g", "g, x and y"), ("z y x g", "g, x, y and z"))

  text = """
    participant a width 2
    field x at 0 size 4 writer a
    field y at 4 size 4 writer a
    field z at 8 size 4 writer a
    field part at 12 size 4 writer a
    group g fields part

    """

  proposal = syntax.parse(text + "counter n at 16 size 2 writer a guards {guards}")
  expect describe_changes(syntax.parse(text), proposal).starts_with(
    "Guard {listed} with n at bytes 16-17, which repeats after 32,768 updates.\nA writer adds"
  )
}
