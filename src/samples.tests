// Makes small, crowded layouts for the tests. Each comes with a file that's written apart from the
// program's code, so the parser can be judged by it too.
import random
import ./layout { Layout, Participant, ParticipantId, Slot, SlotId, Value }
import ./span { Span }

// `text` describes `block`.
pub data Sample { block: Layout, text: Text }

type Draft {
  rng: random.Rng,
  is_wide: Bool,
  block: Layout = Layout {},
  readers: List<List<ParticipantId>?> = [],  // what each field lists, if anything
  group_count: Size = 0,
}

// Has two to four participants, up to 32 bytes wide, and up to six fields. Groups may overlap and
// have several writers. Counters lie among the fields, and may be misaligned, guard several values
// or guard only one writer's part.
pub fn draw(seed: Int) -> Sample {
  var draft = Draft { rng: random.new(seed), is_wide: seed % 4 == 3 }
  draft.add_participants()
  draft.add_fields()
  draft.add_values()
  draft.add_counters()
  draft.place_slots()
  text = draft.write_file()
  Sample { block: draft.block, text }
}

// Adds pins, reservations and freezes anywhere in the file that `draw` makes of the same seed.
pub fn draw_constrained(seed: Int) -> Sample {
  sample = draw(seed)
  var rng = random.new(seed + 1_000_000), block = copy sample.block, statements = List<Text>()
  for edit slot in block.slots {
    if rng.chance(0.85) { continue }
    slot.has_pin = true
    statements.push("pin {slot.name}")
  }

  for value in block.values {
    if rng.chance(0.9) { continue }
    for id in value.fields { block.slots[id].has_pin = true }
    statements.push("pin {value.name}")
  }

  for edit who in block.participants {
    if rng.chance(0.85) { continue }
    who.is_frozen = true
    statements.push("freeze {who.name}")
  }

  for _ in 0..rng.below(8) {
    start = rng.below(block.used_size() + 8)
    bytes = Span { start, end: start + rng.between(1, 4) }
    if block.slots.any(slot => slot.bytes.start < bytes.end and start < slot.bytes.end) { continue }
    block.reserved.push(bytes)
    statements.push("reserve at {start} size {bytes.end - start}")
  }

  var text = ""
  for line in sample.text.split_inclusive('\n') {
    while not statements.is_empty() and rng.chance(0.3) { text.add(statements.remove(0) + "\n") }
    text.add(line)
  }

  Sample { block, text: text + statements.join("\n") }
}

// Exempts frozen controllers from counters, in the file that `draw_constrained` makes of this seed.
pub fn draw_exempted(seed: Int) -> Sample {
  sample = draw_constrained(seed)
  var rng = random.new(seed + 2_000_000), block = copy sample.block, statements = ""
  for id: ParticipantId, who in sample.block.participants {
    var names = List<Text>()
    for at: SlotId, edit slot in block.slots {
      if not who.is_frozen or not is_counter(sample.block, at) or rng.chance(0.4) { continue }
      slot.exempt.push(id)
      names.push(slot.name)
    }

    for some_names in names.chunks(2) {
      statements.add("exempt {who.name} from {some_names.join(" ")}\n")
    }
  }

  Sample {
    block,
    text: if rng.chance(0.5) { statements + sample.text } else { "{sample.text}\n{statements}" },
  }
}

// Every counter guards some value, and any other slot is a field.
pub fn is_counter(block: Layout, id: SlotId) -> Bool {
  block.values.any(value => value.counters.has(id))
}

// Has a group `outer` that one access could reach, and up to three inside it. Up to two more groups
// reach outside it. Now and then, a field has another writer or a pin.
pub fn draw_nested(seed: Int) -> Text {
  var rng = random.new(seed), names = List<Text>(), sizes = Map<Text, Int>(), offset = 0
  var text = "participant a width 8\nparticipant b width {4 << rng.below(2)}\n"
  for f in 0..rng.between(5, 9) {
    (name, size) = ("f{f}", [1, 1, 1, 2, 2, 3, 4][rng.below(7)])
    writer = if rng.chance(0.9) { "a" } else { "b" }
    reader = if rng.chance(0.9) { "a" } else { "b" }
    text.add("field {name} at {offset} size {size} writer {writer} readers c {reader}\n")
    if rng.chance(0.04) { text.add("pin {name}\n") }
    sizes[name] = size
    names.push(name)
    offset += size + rng.below(2)
  }

  var outer = rng.sample(names, 6)
  while outer.sum(name => sizes[name]) > 8 { _ = outer.pop() }
  var groups: List<Text> = ["group outer fields {outer.join(" ")}"]
  for g in 0..rng.between(1, 3) {
    groups.push(
      "group inner{g} fields {rng.sample(outer, rng.between(1, outer.size - 1)).join(" ")}"
    )
  }

  for g in 0..rng.below(3) {
    pair = rng.sample(names, 2)
    if pair.any(name => not outer.has(name)) {
      groups.push("group other{g} fields {pair.join(" ")}")
    }
  }

  rng.shuffle(edit groups)
  if rng.chance(0.3) { text.add("block {offset.round_up(8)}\n") }
  "participant c width 8\n" + text + groups.join("\n")
}

// Has up to 16 small fields of three writers, close together. Only its writer reads a field, so no
// group can be torn, however far apart its fields are.
pub fn draw_interleaved(seed: Int) -> Text {
  var rng = random.new(seed), text = "", offset = 0
  var written: List<List<Text>> = [[], [], []]
  for p in 0..3 { text.add("participant p{p} width {2 << rng.below(3)}\n") }
  for f in 0..rng.between(4, 16) {
    (p, size) = (rng.below(3), rng.between(1, 2))
    text.add("field f{f} at {offset} size {size} writer p{p} readers p{p}\n")
    if rng.chance(0.02) { text.add("pin f{f}\n") }
    written[p].push("f{f}")
    offset += size + rng.below(3)
  }

  for edit names in written {
    rng.shuffle(edit names)
    for pair in names.chunks(2) {
      if rng.chance(0.8) { text.add("group g{pair[0]} fields {pair.join(" ")}\n") }
    }
  }

  text
}

// Multiplies every width, offset and size, which changes no hazard.
pub fn scaled(take block: Layout, factor: Int) -> Layout {
  for edit who in block.participants {
    who.read_width *= factor
    who.write_width *= factor
  }

  for edit slot in block.slots {
    slot.bytes = Span { start: slot.bytes.start * factor, end: slot.bytes.end * factor }
  }

  block
}

fn Draft.width(edit self) -> Int {
  1 << @rng.below(if @is_wide { 6 } else { 4 })
}

fn Draft.everyone(self) -> List<ParticipantId> {
  List.filled_by(@block.participants.size, at => ParticipantId(at))
}

fn Draft.add_participants(edit self) {
  for p in 0..if @rng.chance(0.6) { 3 } else { @rng.between(2, 4) } {
    read_width = @width()
    write_width = if @rng.chance(0.6) { read_width } else { @width() }
    @block.participants.push(Participant { name: "p{p}", read_width, write_width })
  }
}

fn Draft.add_slot(edit self, take name: Text, size: Int, writer: ParticipantId) -> SlotId {
  @block.slots.push(Slot { name, bytes: Span { start: 0, end: size }, writer })
  SlotId(@block.slots.size - 1)
}

fn Draft.add_fields(edit self) {
  everyone = @everyone()
  var writer = everyone[0]
  for f in 0..@rng.between(1, 6) {
    if @rng.chance(0.5) { writer = everyone[@rng.below(everyone.size)] }
    largest = if @rng.chance(0.6) { 2 } else if @is_wide { 18 } else { 5 }
    _ = @add_slot("f{f}", @rng.between(1, largest), writer)
    listed = @rng.sample(everyone, if @rng.chance(0.6) { 1 } else { @rng.between(2, 3) })
    @readers.push(if @rng.chance(0.6) { listed } else { none })
  }
}

fn Draft.add_values(edit self) {
  fields = List.filled_by(@block.slots.size, at => SlotId(at))
  @group_count = @rng.below(4)
  for g in 0..@group_count { @add_value("g{g}", @rng.sample(fields, @rng.between(1, 4))) }
  for id in fields {
    if not @block.values.any(value => value.fields.has(id)) { @add_value("f{Int(id)}", [id]) }
  }
}

fn Draft.add_value(edit self, take name: Text, take fields: List<SlotId>) {
  readers = @everyone().filter(
    who => fields.any(id => @readers[Int(id)] is none or (@readers[Int(id)] else []).has(who))
  )

  @block.values.push(Value { name, fields, readers })
}

fn Draft.add_counters(edit self) {
  for writer in @everyone() {
    written = List
      .filled_by(@block.values.size, at => at)
      .filter(at => @block.values[at].fields.any(id => @block.slots[id].writer == writer))
    for _ in written {
      if @rng.chance(0.75) { continue }
      id = @add_slot("c{@block.slots.size}", @rng.between(1, 4), writer)
      for at in @rng.sample(written, @rng.between(1, 3)) { @block.values[at].counters.push(id) }
    }
  }
}

// Half of the layouts keep their slots in order, so that one writer's fields are often neighbors.
fn Draft.place_slots(edit self) {
  var order = List.filled_by(@block.slots.size, at => at), offset = 0
  if @rng.chance(0.5) { @rng.shuffle(edit order) }
  is_packed = @rng.chance(0.25)
  for at in order {
    start = if is_packed { offset } else { offset.round_up(@width()) }
    offset = start + @block.slots[at].bytes.end
    @block.slots[at].bytes = Span { start, end: offset }
  }
}

// Mixes the kinds of statement, and keeps the order within each, since that gives the ids.
fn Draft.write_file(edit self) -> Text {
  block = copy @block
  field_count = @readers.size
  var kinds: List<List<Text>> = [
    block.participants.map(who => participant_line(who)),
    List.filled_by(field_count, at => @field_line(at)),
    block.values[..@group_count].map(
      group => "group {group.name} fields {group.fields.map(id => block.slots[id].name).join(" ")}"
    ),
    List.filled_by(block.slots.size - field_count, at => @counter_line(field_count + at)),
  ]

  newline = if @rng.chance(0.2) { "\r\n" } else { "\n" }
  var text = ""
  while kinds.any(lines => not lines.is_empty()) {
    edit lines = kinds[@rng.below(kinds.size)]
    if lines.is_empty() { continue }
    gap = [" ", " ", " ", "  ", "\t"][@rng.below(5)]
    comment = ["", "", "", "#", "  # field f0 at 1"][@rng.below(5)]
    text.add("{lines.remove(0).replace(" ", gap)}{comment}{newline}")
  }

  text
}

fn participant_line(who: Participant) -> Text {
  if who.read_width == who.write_width { return "participant {who.name} width {who.read_width}" }
  "participant {who.name} read {who.read_width} write {who.write_width}"
}

fn Draft.field_line(edit self, at: Size) -> Text {
  line = "field {@placement(at)}"
  listed = @readers[at] else return line
  "{line} readers {listed.map(who => @block.participants[who].name).join(" ")}"
}

fn Draft.counter_line(edit self, at: Size) -> Text {
  guarded = @block.values.filter(value => value.counters.has(SlotId(at)))
  "counter {@placement(at)} guards {guarded.map(value => value.name).join(" ")}"
}

fn Draft.placement(edit self, at: Size) -> Text {
  Slot { name, bytes, writer, .. } = @block.slots[at]
  offset = if @rng.chance(0.2) { "0x{bytes.start.hex(2)}" } else { "{bytes.start}" }
  "{name} at {offset} size {bytes.end - bytes.start} writer {@block.participants[writer].name}"
}

test "the samples have every shape that the other tests rely on" {
  blocks = List.filled_by(1000, seed => draw(seed).block)
  expect blocks.count(block => block.participants.any(who => who.write_width > 8)) > 50
  expect blocks.count(block => block.values.any(value => value.readers.size == 2)) > 50
  expect blocks.count(has_shared_counter) > 50
  expect blocks.count(has_counter_below_unguarded_field) > 50
}

fn has_shared_counter(block: Layout) -> Bool {
  counters = block.values.flat_map(value => value.counters)
  Set.of(counters).size < counters.size
}

fn has_counter_below_unguarded_field(block: Layout) -> Bool {
  block.values.any(
    value => value.counters.any(
      counter => value.fields.any(
        id => not block.is_guarded(value, block.slots[id].writer)
          and block.slots[counter].bytes.start < block.slots[id].bytes.start
      )
    )
  )
}
