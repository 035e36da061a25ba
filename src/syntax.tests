import random
import ./samples

const start = "participant a width 4\nparticipant b read 2 write 1\nfield x at 0 size 2 writer a\n"

// Returns the mistake in a file that has these lines after the first three.
fn mistake_in(rest: Str) -> Text {
  _ = parse(start + rest) catch e { return "{e.line}: {e.message}" }
  "none"
}

test "reads each kind of statement, in any order" {
  text = """
    exempt b from n
    freeze b
    reserve at 20 size 4
    pin y
    counter n at 0x10 size 2 writer a guards pair z  # before what it names
    group pair fields y x

    field x at 0 size 2 writer a readers b
    field y at 2 size 3 writer a readers a a
    field z at 8 size 1 writer a
    participant a width 4
    participant b read 2 write 1
    block 32
    """

  expect Set.of(split_statements(text).map(statement => statement.kind)).size == Kind.all.size
  block = parse(text)
  expect block.block_size == 32
  expect block.participants.map(p => (Int(p.read_width), Int(p.write_width))) == [(4, 4), (2, 1)]
  expect block.slots.map(slot => "{slot.name} {slot.bytes}")
    == ["x bytes 0-1", "y bytes 2-4", "z byte 8", "n bytes 16-17"]
  expect block.values.map(value => value.name) == ["pair", "z"]
  expect block.values[0].fields.map(id => Int(id)) == [1, 0]
  for value in block.values {
    expect value.readers.map(id => Int(id)) == [0, 1] and value.counters.map(id => Int(id)) == [3]
  }

  expect block.slots.map(slot => slot.has_pin) == [false, true, false, false]
  expect block.reserved.map(bytes => "{bytes}") == ["bytes 20-23"]
  expect block.participants.map(who => who.is_frozen) == [false, true]
  expect block.slots.map(slot => slot.exempt) == [[], [], [], [ParticipantId(1)]]
}

test "reads each drawn file as the layout that it was written from" {
  for seed in 0..2000 {
    sample = samples.draw(seed)
    expect (seed, parse(sample.text)) == (seed, sample.block)
  }
}

test "reads pins, reservations, freezes and exemptions wherever they are in a drawn file" {
  for seed in 0..2000 {
    sample = samples.draw_exempted(seed)
    expect (seed, parse(sample.text)) == (seed, sample.block)
  }
}

// Unicode lists these as the ways to end a line.
const line_endings: List<Str> = [
  "\n",
  "\r\n",
  "\r",
  "\u{b}",
  "\u{c}",
  "\u{85}",
  "\u{2028}",
  "\u{2029}",
]

test "however one of its lines ends, a file is read in full or refused" {
  for seed in 0..2000 {
    var rng = random.new(seed), text = ""
    sample = samples.draw(seed)
    lines = sample.text.lines()
    (odd_line, ending) = (rng.below(lines.size), line_endings[rng.below(line_endings.size)])
    for at, line in lines {
      text.add(line + if at == odd_line { ending } else { "\n" })
    }

    block = parse(text) catch _ {
      expect not ending.ends_with("\n")
      continue
    }

    expect (seed, block) == (seed, sample.block)
  }
}

test "accepts a byte-order mark, CR LF and an empty file" {
  expect parse("\u{feff}block 8\r\n\r\n").block_size == 8
  expect parse("") == Layout {}
}

test "refuses a statement of the wrong form" {
  expect mistake_in("feild y")
    == "4: expected block, participant, field, group, counter, pin, reserve, freeze or exempt, but found feild"
  for line in ["block", "participant c", "field y at 2", "field y at 2 size 1 writer a b"] {
    expect mistake_in(line).starts_with("4: expected {line.cut(' ').0} ")
  }

  expect mistake_in("group g fields") == "4: expected group NAME fields FIELD..."
  expect mistake_in("counter n at 4 size 1 writer a").starts_with("4: expected counter NAME")
  expect mistake_in("group \u{1b}g fields x") == "4: a name can't have control characters"
}

test "refuses a number that's out of range" {
  expect mistake_in("participant c width 3") == "4: a width has to be a power of two, unlike 3"
  expect mistake_in("field y at 2 size 0 writer a")
    == "4: expected a number from 1 to 4294967296, but found 0"
  expect mistake_in("field y at -1 size 1 writer a")
    == "4: expected a number from 0 to 4294967296, but found -1"
  expect mistake_in("block 99999999999999999999").starts_with("4: expected a number")
  expect mistake_in("field y at 0xffffffff size 1 writer a") == "none"
  expect mistake_in("field y at 0xffffffff size 2 writer a")
    == "4: y ends past the block's 4294967296 bytes"
}

test "refuses statements that contradict each other" {
  expect mistake_in("block 8\nblock 8") == "5: the block already has a size"
  expect mistake_in("block 6") == "1: the block isn't a whole number of a's 4-byte units"
  expect mistake_in("block 4\nfield y at 3 size 2 writer a") == "5: y ends past the block's 4 bytes"
  expect mistake_in("participant a width 1") == "4: there's already a participant a"
  expect mistake_in("group x fields x") == "4: x is also on line 3"
  expect mistake_in("group g fields x x") == "4: x is listed twice"
  expect mistake_in("field y at 1 size 1 writer b") == "4: y overlaps x"
  expect mistake_in("counter n at 4 size 1 writer b guards x") == "4: b writes no part of x"
  expect mistake_in("group g fields x\ncounter n at 4 size 1 writer a guards x")
    == "5: x is in a group, so guard the group"
}

test "accepts a block exactly if it's a whole number of both read units and write units" {
  (reads, writes) = (each(1, 2, 4, 8), each(1, 2, 4, 8))
  for size in 1..=24 {
    text = "block {size}\nparticipant a read {reads} write {writes}"
    if size % reads == 0 and size % writes == 0 {
      expect parse(text).block_size == size
    } else {
      expect parse(text) fails Mistake { line: 2, .. }
    }
  }
}

test "refuses a name that isn't declared" {
  expect mistake_in("field y at 2 size 1 writer c") == "4: there's no participant c"
  expect mistake_in("field y at 2 size 1 writer a readers c") == "4: there's no participant c"
  expect mistake_in("group g fields y") == "4: there's no field y"
  expect mistake_in("counter n at 4 size 1 writer a guards y") == "4: there's no group or field y"
}

test "reads reservations, which may overlap each other and touch a field" {
  block = parse("reserve at 0x02 size 4\n" + start + "reserve at 3 size 5\nblock 8")
  expect block.reserved.map(bytes => "{bytes}") == ["bytes 2-5", "bytes 3-7"]
}

test "refuses a reservation that's malformed, empty or past the block" {
  for line in ["reserve", "reserve at 4", "reserve gap at 4 size 1", "reserve at 4 size 1 x"] {
    expect mistake_in(line) == "4: expected reserve at OFFSET size BYTES"
  }

  expect mistake_in("reserve at 4 size 0")
    == "4: expected a number from 1 to 4294967296, but found 0"
  expect mistake_in("reserve at 7 size 2\nblock 8")
    == "4: the reservation ends past the block's 8 bytes"
  expect mistake_in("reserve at 0xffffffff size 2")
    == "4: the reservation ends past the block's 4294967296 bytes"
}

test "refuses a field or a counter exactly if it has a reserved byte" {
  (offset, size) = (each(0..10), each(1..5))
  lines =
    "reserve at 2 size 1\nreserve at {offset} size {size}\ncounter n at 6 size 2 writer a guards x"
  expect mistake_in(lines)
    == if offset < 2 {
      "3: x is on bytes that line 5 reserves"
    } else if offset < 8 and offset + size > 6 {
      "6: n is on bytes that line 5 reserves"
    } else {
      "none"
    }
}

test "a pin holds a field, a counter, or a group's fields without its counters" {
  lines = """
    field y at 2 size 1 writer a
    field z at 3 size 1 writer a
    group g fields x y
    counter n at 4 size 1 writer a guards g
    """

  (statements, expected) =
    each(("pin x", "x"), ("pin z n", "z n"), ("pin g", "x y"), ("pin g x g\npin g", "x y"))

  block = parse("{statements}\n{start}{lines}")
  expect block.slots.filter(slot => slot.has_pin).map(slot => slot.name).join(" ") == expected
}

test "refuses a pin with no names, or an unknown one" {
  expect mistake_in("pin  # x") == "4: expected pin NAME..."
  expect mistake_in("pin x a") == "4: there's no field, group or counter a"
}

test "freezes the participants that are named, however often" {
  expect parse("freeze b b\n" + start + "freeze b").participants.map(who => who.is_frozen)
    == [false, true]
  expect mistake_in("freeze") == "4: expected freeze PARTICIPANT..."
  expect mistake_in("freeze a x") == "4: there's no participant x"
}

test "only a frozen controller is exempted, and only from counters" {
  lines = "group g fields x\ncounter n at 4 size 1 writer a guards g\nfreeze b\n"
  block = parse("exempt b from n n\n" + start + lines + "exempt b from n")
  expect block.slots.map(slot => slot.exempt) == [[], [ParticipantId(1)]]
  expect mistake_in(lines + "exempt a from n") == "7: a isn't frozen"
  expect mistake_in(lines + "exempt c from n") == "7: there's no participant c"
  for name in ["x", "g", "a", "m"] {
    expect mistake_in(lines + "exempt b from n {name}") == "7: there's no counter {name}"
  }

  for line in ["exempt", "exempt b", "exempt b from", "exempt b n", "exempt b b from n"] {
    expect mistake_in(lines + line) == "7: expected exempt PARTICIPANT from COUNTER..."
  }
}
