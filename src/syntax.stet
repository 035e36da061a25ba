// Reads a layout file, which has one statement on each line, in any order. README.md describes it.
import ./layout { Layout, Participant, ParticipantId, Slot, SlotId, Value }
import ./rules
import ./span { Span, Width, max_bytes }

pub data Mistake { line: Int, message: Text }

// A statement only names things of an earlier kind, so they're read in this order.
table Kind    | form: Str {
  block       | "block BYTES"
  participant | "participant NAME width BYTES, or participant NAME read BYTES write BYTES"
  field       | "field NAME at OFFSET size BYTES writer PARTICIPANT [readers PARTICIPANT...]"
  group       | "group NAME fields FIELD..."
  counter     | "counter NAME at OFFSET size BYTES writer PARTICIPANT guards GROUP_OR_FIELD..."
  pin         | "pin NAME..."
  reserve     | "reserve at OFFSET size BYTES"
  freeze      | "freeze PARTICIPANT..."
  exempt      | "exempt PARTICIPANT from COUNTER..."
}

type Statement { line: Int, kind: Kind, words: List<Str> }

type Field { slot: SlotId, readers: List<ParticipantId>, is_in_group: Bool = false }

type Parser {
  layout: Layout = Layout {},
  participants: Map<Text, ParticipantId> = Map(),
  fields: Map<Text, Field> = Map(),
  counters: Map<Text, SlotId> = Map(),
  pinned_groups: Set<Size> = Set(),
  values: Map<Text, Size> = Map(),  // positions in layout.values
  lines: Map<Text, Int> = Map(),    // where each field, group and counter is declared
  reserved_on: List<Int> = [],      // the line of each span in layout.reserved
}

pub fn parse(text: Str) -> Layout {
  claim if succeeds {
    rules.slots_are_apart(result) and rules.reserved_bytes_are_empty(result)
  }

  statements = split_statements(text)
  var parser = Parser {}
  for kind in Kind.all {
    for statement in statements {
      if statement.kind == kind { parser.add(statement) }
    }

    if kind == :group { parser.add_ungrouped_fields() }
  }

  parser.refuse_overlaps()
  parser.refuse_slots_on_reserved_bytes()
  take parser.layout
}

// Whether the text is a valid file, and is read as exactly this layout.
pub fn describes(text: Str, block: Layout) -> Bool {
  found = parse(text) catch _ { return false }
  found == block
}

// Returns the marks that a file begins with, and the rest. Each tool that saved it may have added
// one.
pub fn cut_byte_order_marks(text: Str) -> (Str, Str) {
  var body = text
  while body.strip_prefix("\u{feff}") is some(rest) { body = rest }
  (text[..text.size - body.size], body)
}

fn split_statements(text: Str) -> List<Statement> {
  var statements = List<Statement>()
  for at, line in cut_byte_order_marks(text).1.lines() {
    // An editor may show two lines here, and a comment in the first would hide the second.
    if line.trim().chars.any(is_line_break) {
      fail Mistake { line: at + 1, message: "a line has to end with LF or CR LF" }
    }

    words = line.cut('#').0.words().list()
    keyword = words.first() else continue
    kind = Kind.from_name(keyword)
      else fail Mistake { line: at + 1, message: "expected {keywords()}, but found {keyword}" }

    statements.push(Statement { line: at + 1, kind, words })
  }

  statements
}

// Lists the words that can begin a statement, as a sentence does.
fn keywords() -> Text {
  names = Kind.all.map(kind => kind.name)
  last = names.size - 1
  "{names[..last].join(", ")} or {names[last]}"
}

fn is_line_break(c: Char) -> Bool { c is '\n'..='\r' | '\u{85}' | '\u{2028}' | '\u{2029}' }

fn Statement.mistake(self, take message: Text) -> Mistake { Mistake { line: @line, message } }

fn Statement.malformed(self) -> Mistake { @mistake("expected {@kind.form}") }

fn Statement.name(self, word: Str) -> Text {
  if word.chars.any(c => c.is_unsafe_to_print()) {
    fail @mistake("a name can't have control characters")
  }

  word
}

// Reads a decimal number, or a hexadecimal one after 0x.
fn Statement.number(self, word: Str, least: Int) -> Int {
  number = if word.strip_prefix("0x") is some(digits) {
    digits.parse_digits(16)
  } else {
    word.parse_digits(10)
  }

  if number is some(n) and least <= n <= max_bytes { return n }
  fail @mistake("expected a number from {least} to {max_bytes}, but found {word}")
}

fn Statement.width(self, word: Str) -> Width {
  Width.of(@number(word, 1)) else fail @mistake("a width has to be a power of two, unlike {word}")
}

fn Parser.add(edit self, statement: Statement) {
  match statement.kind {
    :block => @add_block(statement)
    :participant => @add_participant(statement)
    :field => @add_field(statement)
    :group => @add_group(statement)
    :counter => @add_counter(statement)
    :pin => @add_pins(statement)
    :reserve => @add_reservation(statement)
    :freeze => @freeze(statement)
    :exempt => @add_exemptions(statement)
  }
}

fn Parser.add_block(edit self, statement: Statement) {
  [_, size] = statement.words else fail statement.malformed()
  if @layout.block_size is not none { fail statement.mistake("the block already has a size") }
  @layout.block_size = statement.number(size, 1)
}

fn Parser.add_participant(edit self, statement: Statement) {
  (read_width, write_width) = match statement.words {
    [_, _, "width", both] => (statement.width(both), statement.width(both))
    [_, _, "read", reads, "write", writes] => (statement.width(reads), statement.width(writes))
    else => fail statement.malformed()
  }

  name = statement.name(statement.words[1])
  if @participants.has(name) {
    fail statement.mistake("there's already a participant {name}")
  }

  widest = max(read_width, write_width)
  if @layout.capacity() % widest != 0 {
    fail statement.mistake("the block isn't a whole number of {name}'s {widest}-byte units")
  }

  @layout.participants.push(Participant { name, read_width, write_width })
  @participants[name] = ParticipantId.at(@layout.participants, @layout.participants.size - 1)
}

fn Parser.add_field(edit self, statement: Statement) {
  slot = @add_slot(statement)
  readers = match statement.words[8..] {
    [] => @participants.values()
    ["readers", _, ..] => statement.words[9..].map(name => @participant(statement, name))
    else => fail statement.malformed()
  }

  @fields[statement.words[1]] = Field { slot, readers }
}

fn Parser.add_group(edit self, statement: Statement) {
  [_, word, "fields", _, ..] = statement.words else fail statement.malformed()
  name = @declare(statement, word)
  var fields = Set<SlotId>(), readers = Set<ParticipantId>()
  for member in statement.words[3..] {
    edit field = @fields.get(member) else fail statement.mistake("there's no field {member}")
    if fields.has(field.slot) { fail statement.mistake("{member} is listed twice") }
    fields.add(field.slot)
    readers.extend(field.readers)
    field.is_in_group = true
  }

  @values[name] = @layout.values.size
  @layout.values.push(Value { name, fields: fields.keys(), readers: readers.keys().sorted() })
}

fn Parser.add_ungrouped_fields(edit self) {
  for name, field in @fields {
    if field.is_in_group { continue }
    readers = Set.of(field.readers).keys().sorted()
    @values[name] = @layout.values.size
    @layout.values.push(Value { name, fields: [field.slot], readers })
  }
}

fn Parser.add_counter(edit self, statement: Statement) {
  counter = @add_slot(statement)
  ["guards", _, ..] = statement.words[8..] else fail statement.malformed()
  @counters[statement.words[1]] = counter
  writer = @layout.slots[counter].writer
  for name in statement.words[9..] {
    at = @values.get(name) else fail statement.mistake(
      if @fields.has(name) {
        "{name} is in a group, so guard the group"
      } else {
        "there's no group or field {name}"
      }
    )

    if not @layout.values[at].fields.any(id => @layout.slots[id].writer == writer) {
      fail statement.mistake("{@layout.participants[writer].name} writes no part of {name}")
    }

    @layout.values[at].counters.push_unique(counter)
  }
}

fn Parser.add_pins(edit self, statement: Statement) {
  [_, _, ..] = statement.words else fail statement.malformed()
  for name in statement.words[1..] {
    if (@fields.get(name)?.slot else @counters.get(name)) is some(id) {
      @layout.slots[id].has_pin = true
      continue
    }

    at = @values.get(name) else fail statement.mistake("there's no field, group or counter {name}")
    if @pinned_groups.has(at) { continue }  // A large group may be named many times.
    @pinned_groups.add(at)
    for id in @layout.values[at].fields { @layout.slots[id].has_pin = true }
  }
}

fn Parser.add_reservation(edit self, statement: Statement) {
  [_, "at", offset, "size", size] = statement.words else fail statement.malformed()
  @layout.reserved.push(@bytes(statement, "the reservation", offset, size))
  @reserved_on.push(statement.line)
}

fn Parser.freeze(edit self, statement: Statement) {
  [_, _, ..] = statement.words else fail statement.malformed()
  for name in statement.words[1..] {
    id = @participant(statement, name)
    @layout.participants[id].is_frozen = true
  }
}

fn Parser.add_exemptions(edit self, statement: Statement) {
  [_, who, "from", _, ..] = statement.words else fail statement.malformed()
  id = @participant(statement, who)
  if not @layout.participants[id].is_frozen { fail statement.mistake("{who} isn't frozen") }
  for name in statement.words[3..] {
    counter = @counters.get(name) else fail statement.mistake("there's no counter {name}")
    @layout.slots[counter].exempt.push_unique(id)
  }
}

// Reads the eight words that begin both a field and a counter.
fn Parser.add_slot(edit self, statement: Statement) -> SlotId {
  [_, word, "at", offset, "size", size, "writer", writer, ..] =
    statement.words else fail statement.malformed()

  name = @declare(statement, word)
  bytes = @bytes(statement, name, offset, size)
  @layout.slots.push(Slot { name, bytes, writer: @participant(statement, writer) })
  SlotId.at(@layout.slots, @layout.slots.size - 1)
}

fn Parser.bytes(self, statement: Statement, name: Str, offset: Str, size: Str) -> Span {
  start = statement.number(offset, 0)
  bytes = Span { start, end: start + statement.number(size, 1) }
  if bytes.end > @layout.capacity() {
    fail statement.mistake("{name} ends past the block's {@layout.capacity()} bytes")
  }

  bytes
}

fn Parser.declare(edit self, statement: Statement, word: Str) -> Text {
  name = statement.name(word)
  if @lines.get(name) is some(line) { fail statement.mistake("{name} is also on line {line}") }
  @lines[name] = statement.line
  name
}

fn Parser.participant(self, statement: Statement, name: Str) -> ParticipantId {
  @participants.get(name) else fail statement.mistake("there's no participant {name}")
}

fn Parser.refuse_overlaps(self) {
  claim if succeeds { rules.slots_are_apart(@layout) }

  ids = @layout.slots_by_offset()
  for at in 1..ids.size {
    invariant every j in 0..min(at, ids.size) {
      every i in 0..j {
        @layout.slots[ids[i]].bytes.end <= @layout.slots[ids[j]].bytes.start
      }
    }

    before = @layout.slots[ids[at - 1]]
    slot = @layout.slots[ids[at]]
    if slot.bytes.start < before.bytes.end {
      fail Mistake { line: @lines[slot.name], message: "{slot.name} overlaps {before.name}" }
    }
  }
}

fn Parser.refuse_slots_on_reserved_bytes(self) {
  proved require rules.slots_are_apart(@layout)
  claim if succeeds { rules.reserved_bytes_are_empty(@layout) }

  (id, reservation) = rules.find_slot_on_reserved_bytes(@layout) else return
  name = @layout.slots[id].name
  fail Mistake {
    line: @lines[name],
    message: "{name} is on bytes that line {@reserved_on[reservation]} reserves",
  }
}
