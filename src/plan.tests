import ./layout { ParticipantId, Slot, Value }
import ./model
import ./samples
import ./span { Span }
import ./syntax

fn places(text: Str) -> List<Text> {
  propose(syntax.parse(text)).slots.map(slot => "{slot.name} {slot.bytes}")
}

fn expect_sound(block: Layout, proposal: Layout) {
  expect model.lost_updates(proposal).is_empty() and model.torn_reads(proposal).is_empty()
  expect proposal.participants == block.participants and proposal.block_size == block.block_size
  for at, slot in block.slots {
    kept = proposal.slots[at]
    expect (kept.name, kept.bytes.size(), kept.writer)
      == (slot.name, slot.bytes.size(), slot.writer)
  }

  for at, value in block.values {
    expect Value { ..proposal.values[at], counters: value.counters } == value
    expect value.counters.all(id => proposal.values[at].counters.has(id))
  }

  expect proposal.slots.all(slot => slot.bytes.end <= block.capacity())
  expect propose(proposal) == proposal
  expect model.suits_frozen(block, proposal)
  for id: SlotId, slot in proposal.slots {
    expect block.reserved.all(
      bytes => bytes.end <= slot.bytes.start or slot.bytes.end <= bytes.start
    )
    if Int(id) < block.slots.size and model.is_pinned(block, id) { expect slot == block.slots[id] }
    if Int(id) < block.slots.size { continue }
    for who: ParticipantId, participant in block.participants {
      reads = proposal.values.any(value => value.counters.has(id) and value.readers.has(who))
      expect slot.exempt.has(who) == (participant.is_frozen and reads)
    }
  }
}

test "the model finds no hazard in a proposal, which keeps every field and needs no more change" {
  set_time_limit(120s)
  for seed in 0..5000 {
    block = samples.draw(seed).block
    expect_sound(block, propose(block))
  }
}

// Shrinks the block to the bytes that it uses, and returns whether a proposal fits. If none does,
// one has to fit the size that the refusal names.
fn fits_when_tight(take block: Layout, share: Bool = false) -> Bool {
  block.block_size = block.used_size()
  proposal = propose(block, share) catch :no_room(enough) {
    expect enough > block.capacity()
    block.block_size = enough
    expect_sound(block, propose(block, share))
    return false
  }

  expect_sound(block, proposal)
  true
}

test "a proposal fits a tight block, or names a size that's enough" {
  set_time_limit(120s)
  var fitted = 0, refused = 0
  for seed in 1000..1500 {
    if fits_when_tight(samples.draw(seed).block) { fitted += 1 } else { refused += 1 }
  }

  expect fitted > 50 and refused > 50
}

test "a proposal is sound around pins, reservations and frozen controllers" {
  set_time_limit(120s)
  var changed = 0
  for seed in 0..10_000 {
    block = samples.draw_constrained(seed).block
    proposal = propose(block) catch :blocked(_) { continue }

    // Few layouts with a frozen controller can be mended, so the later seeds only look for those.
    is_rare = proposal != block and block.participants.any(who => who.is_frozen)
    if is_rare or seed < 3000 { expect_sound(block, proposal) }
    if is_rare { changed += 1 }
  }

  expect changed > 100
}

test "a proposal fits a tight block around them too, or names a size that's enough" {
  set_time_limit(120s)
  var repacked = 0, refused = 0
  for seed in 3000..4500 {
    var block = samples.draw_constrained(seed).block
    size = block.used_size()
    block.reserved.retain(bytes => bytes.end <= size)
    roomy = propose(block) catch :blocked(_) { continue }
    if not fits_when_tight(block) {
      refused += 1
    } else if roomy.used_size() > size {
      repacked += 1
    }
  }

  expect repacked > 50 and refused > 50
}

fn has_rival(block: Layout, slot: Slot, others: [Slot]) -> Bool {
  others.any(other => model.undoes(block, slot, other) or model.undoes(block, other, slot))
}

test "a slot moves if a pinned one drives it out, and not for the sake of a pinned value" {
  for seed in 0..3000 {
    block = samples.draw_constrained(seed).block
    proposal = propose(block) catch :blocked(_) { continue }
    pinned = model.pinned_slots(block)
    for id: SlotId, slot in block.slots {
      has_moved = proposal.slots[id] != slot
      if has_rival(block, slot, pinned) { expect (seed, has_moved) == (seed, true) }
      is_anchored = block.values.all(
        value => not value.fields.has(id)
          or value.fields.any(field => model.is_pinned(block, field))
      )

      if is_anchored and not has_rival(block, slot, block.slots) {
        expect (seed, has_moved) == (seed, false)
      }
    }
  }
}

// Returns this slot, and each that's tied to it by a chain of groups.
fn family(block: Layout, id: SlotId) -> Set<SlotId> {
  var found = Set.of([id])
  for _ in block.values {
    for value in block.values {
      if value.fields.any(field => found.has(field)) { found.extend(value.fields) }
    }
  }

  found
}

test "a slot only moves if it or its group could be torn, or has a rival that stays" {
  set_time_limit(120s)
  var outlasted_rivals = 0
  for seed in 0..6000 {
    block = if seed < 4000 {
      syntax.parse(samples.draw_interleaved(seed))
    } else {
      samples.draw_constrained(seed).block
    }

    proposal = propose(block) catch :blocked(_) { continue }
    torn =
      block.values.filter(value => hazards.can_tear(block, value)).flat_map(value => value.fields)
    stayed = block.slots.filter(slot => proposal.slots.has(slot))
    for id: SlotId, slot in block.slots {
      if stayed.has(slot) {
        if has_rival(block, slot, block.slots) { outlasted_rivals += 1 }
        continue
      }

      has_cause = family(block, id)
        .any(member => torn.has(member) or has_rival(block, block.slots[member], stayed))
      expect (seed, slot.name, has_cause) == (seed, slot.name, true)
    }
  }

  expect outlasted_rivals > 5000
}

test "a counter that moves is in one piece if it can be, even when everything is packed anew" {
  set_time_limit(120s)
  var odd_sized = 0
  for seed in 0..20_000 {
    var block = samples.draw_constrained(seed).block
    if seed % 2 == 0 { block.block_size = block.used_size() }
    proposal = propose(block) catch _ { continue }
    pieces = model.counter_pieces(proposal)
    for at, slot in block.slots {
      if proposal.slots[at] == slot or not pieces.has(slot.name) { continue }

      // Every unit begins at 0, so no place suits it better.
      var best = copy proposal
      best.slots[at].bytes = Span { start: 0, end: slot.bytes.size() }
      if model.counter_pieces(best)[slot.name].size > 1 { continue }
      expect (seed, pieces[slot.name]) == (seed, [slot.bytes.size()])
      if slot.bytes.size() == 3 { odd_sized += 1 }
    }
  }

  expect odd_sized > 50
}

test "a layout of any scale gets a proposal that needs no more change" {
  for seed in 0..1000 {
    proposal = propose(samples.scaled(samples.draw(seed).block, 1 << (1 + seed % 20)))
    expect propose(proposal) == proposal
  }
}

test "nothing moves in a layout that has no hazard" {
  for seed in 0..2000 {
    block = samples.draw(seed).block
    if hazards.find(block).is_empty() {
      expect propose(block).slots[..block.slots.size] == block.slots[..]
    }
  }
}

test "a narrow value with one writer gets no counter, unless it shares a field with another" {
  for seed in 0..2000 {
    block = samples.draw(seed).block
    proposal = propose(block)
    for at, value in block.values {
      shares = block.values.count(other => other.fields.any(id => value.fields.has(id))) > 1
      if shares or block.writers(value).size > 1 or rules.is_too_wide(block, value) { continue }
      expect proposal.values[at].counters == value.counters
    }
  }
}

// Returns none if the file is refused.
fn is_outer_guarded(text: Str) -> Bool? {
  proposal = propose(syntax.parse(text)) catch _ { return none }
  proposal.values.any(value => value.name == "outer" and not value.counters.is_empty())
}

test "a group that needs no counter on its own gets none from the groups inside it" {
  set_time_limit(120s)
  var unguarded = 0
  for seed in 0..10_000 {
    text = samples.draw_nested(seed)
    alone = text.lines().filter(line => not line.starts_with("group inner")).join("\n")
    if is_outer_guarded(alone) != false { continue }
    expect (seed, is_outer_guarded(text)) == (seed, false)
    unguarded += 1
  }

  expect unguarded > 3000
}

const two = "participant a width 4\nparticipant b read 4 write 1\n"

test "an inner group is still moved together if those around it get counters" {
  lines = """
    participant a width 8
    participant b width 8
    field x at 0 size 4 writer a
    field y at 8 size 1 writer a
    field z at 10 size 2 writer a
    field w at 16 size 1 writer a
    group inner fields x y
    group middle fields x y z
    group outer fields x y z w

    """

  text = each(lines + "pin w", lines.replace("16 size 1", "16 size 2"))
  expect places(text)[..3] == ["x bytes 0-3", "y byte 6", "z bytes 4-5"]
  expect places(text)[4..].map(place => "{place.cut(' ').0}") == ["outer_seq"]
}

test "of groups that only overlap, the first still goes first" {
  lines = """
    participant c width 4
    field x at 0 size 2 writer a
    field y at 4 size 1 writer a
    field z at 8 size 1 writer a
    field w at 12 size 2 writer a
    group small fields x y
    group large fields y z w
    """

  expect places(two + lines)[4..].map(place => "{place.cut(' ').0}") == ["large_seq"]
}

test "a field that straddles two units moves, and so does a second writer's" {
  expect places(two + "field x at 3 size 2 writer a") == ["x bytes 0-1"]
  expect places(two + "field x at 0 size 1 writer a\nfield y at 1 size 1 writer b")
    == ["x byte 0", "y byte 4"]
}

test "a three-byte counter that moves still has its turn after a two-byte field" {
  lines = """
    field y at 4 size 1 writer b
    field x at 5 size 2 writer a
    counter n at 7 size 3 writer a guards x
    """

  expect places(two + lines) == ["y byte 4", "x bytes 0-1", "n bytes 8-10"]
}

test "a wide value stays where it is, and gets a counter with a new name" {
  expect places(two + "field x at 4 size 8 writer a\nfield x_seq at 12 size 1 writer a")
    == ["x bytes 4-11", "x_seq byte 12", "x_seq2 bytes 0-3"]
}

test "a group with two writers gets a counter for each" {
  lines = """
    participant c width 2
    field x at 0 size 4 writer a
    field y at 4 size 1 writer b
    group g fields x y
    """

  expect places(two + lines) == ["x bytes 0-3", "y byte 4", "g_a_seq bytes 8-9", "g_b_seq byte 5"]
}

test "everything moves if the gaps are too small" {
  lines = """
    field x at 0 size 1 writer a
    field y at 4 size 1 writer a
    field z at 5 size 1 writer b
    """

  expect places("block 8\n" + two + lines) == ["x byte 0", "y byte 1", "z byte 4"]
  expect places(
    "block 4\n" + two + lines.replace("at 4", "at 1").replace("at 5", "at 2")
  ) fails :no_room(8)
}

test "a wide group gets a guard even if its only readers each write half of it" {
  text = """
    participant a width 4
    participant b width 4
    field x at 0 size 4 writer a
    field y at 4 size 4 writer b
    group g fields x y
    """

  expect places(text) == ["x bytes 0-3", "y bytes 4-7", "g_a_seq bytes 8-11", "g_b_seq bytes 12-15"]
}

test "moves and new counters avoid reserved bytes, but may share a unit with them" {
  lines = "field x at 3 size 2 writer a\nfield y at 8 size 8 writer a\nreserve at 0 size 1\n"
  expect places(two + lines + "reserve at 7 size 1\nreserve at 16 size 5\nreserve at 17 size 1")
    == ["x bytes 2-3", "y bytes 8-15", "y_seq bytes 24-27"]
}

test "packing anew goes around reserved bytes, which don't count toward a size" {
  lines = """
    reserve at 0 size 1
    field x at 1 size 1 writer a
    field y at 4 size 1 writer a
    field z at 5 size 1 writer b

    """

  expect places("block 8\n" + two + lines) == ["x byte 1", "y byte 2", "z byte 4"]
  expect places("block 8\nreserve at 2 size 2\n" + two + lines) fails :no_room(12)
  expect propose(syntax.parse(two + lines + "reserve at 100 size 4")).used_size() == 12
}

test "a slot that a pinned one drives out doesn't drive out another" {
  lines = """
    participant c width 1
    field x at 0 size 1 writer a
    field y at 1 size 1 writer c
    field z at 2 size 1 writer b

    """

  expect places(two + lines) == ["x byte 0", "y byte 5", "z byte 4"]
  expect places(two + lines + "pin z") == ["x byte 4", "y byte 1", "z byte 2"]
}

const four = """
  participant a width 4
  participant b width 4
  participant c width 4
  participant d width 4

  """

fn moved_names(text: Str) -> Text {
  block = syntax.parse(text)
  proposal = propose(block)
  block.slots.filter(slot => not proposal.slots.has(slot)).map(slot => slot.name).join(" ")
}

test "of the neighbors of a field that leaves with its group, one writer's stay" {
  lines = """
    field a0 at 4 size 1 writer a readers a
    field c0 at 5 size 1 writer c
    field b0 at 8 size 1 writer b
    field a1 at 9 size 1 writer a readers a
    group g fields a0 a1

    """

  expect moved_names(four + lines + "field x at 6 size 1 writer c") == "a0 a1"
  expect moved_names(four + lines + "field x at 6 size 1 writer d") == "a0 a1 x"

  // Nothing drove this one out, so it keeps its place.
  expect moved_names(four + lines + "field x at 6 size 1 writer a") == "a0 c0 a1"
}

test "in a chain of groups that each drive out the one before, every second one stays" {
  var text: Text = four
  for at, who in ["a", "b", "c", "d"] {
    text.add("field {who}0 at {8 + 4 * at} size 1 writer {who} readers {who}\n")
    text.add("field {who}1 at {13 + 4 * at} size 1 writer {who} readers {who}\n")
    text.add("group {who} fields {who}0 {who}1\n")
  }

  expect moved_names(text) == "a0 a1 c0 c1"
}

test "of two groups whose neighbors leave, the one that first had a neighbor stays" {
  lines = """
    field a0 at 0 size 1 writer a readers a
    field b0 at 1 size 1 writer b readers b
    field c0 at 4 size 1 writer c readers c
    field d0 at 5 size 1 writer d readers d
    field x at 8 size 1 writer a
    field c1 at 9 size 1 writer c readers c
    field y at 12 size 1 writer c
    field a1 at 13 size 1 writer a readers a
    field d1 at 16 size 1 writer d readers d
    field b1 at 17 size 1 writer b readers b

    """

  groups = ["a", "b", "c", "d"].map(who => "group {who} fields {who}0 {who}1\n").join("")
  expect moved_names(four + lines + groups) == "a0 c0 d0 c1 a1 d1"
}

test "a group moves as one when a pinned field drives out a part of it" {
  lines = """
    field x at 0 size 1 writer a
    field y at 1 size 1 writer a
    field z at 2 size 1 writer b
    group g fields x y
    pin z
    """

  expect places(two + lines) == ["x byte 4", "y byte 5", "z byte 2"]
}

// The group is whole as long as both of its fields are in one of scada's units.
const shared_group = """
  participant relay width 1
  participant pump width 1
  participant scada width 4
  group state fields trip flow
  freeze relay

  """

test "a frozen writer isn't said to need a counter just because packing anew scatters its group" {
  lines = """
    field trip at 12 size 1 writer relay readers scada
    field flow at 13 size 1 writer pump readers scada
    field head at 0 size 1 writer pump readers scada
    field mode at 1 size 1 writer scada readers scada
    field gate at 4 size 1 writer pump readers scada
    field heat at 8 size 1 writer pump readers scada
    """

  expect places("block 20\n" + shared_group + lines)[..2] == ["trip byte 12", "flow byte 13"]
  expect places("block 16\n" + shared_group + lines) fails :no_room(20)

  // It would fit if the relay could keep one.
  thawed = shared_group.replace("freeze relay", "pin trip")
  expect places("block 16\n" + thawed + lines).any(place => place.starts_with("state_relay_seq"))
}

test "packing anew is accepted if it does without the counter that a frozen writer can't keep" {
  lines = """
    field trip at 0 size 1 writer relay readers scada
    field flow at 4 size 1 writer pump readers scada
    field mode at 5 size 1 writer scada readers scada
    """

  expect places(shared_group + lines) fails :blocked(_)
  expect places("block 8\n" + shared_group + lines) == ["trip byte 0", "flow byte 1", "mode byte 4"]
}

// Describes each counter that's added when they're shared.
fn shared_counters(text: Str) -> List<Text> {
  block = syntax.parse(text)
  proposal = propose(block, share: true)
  var found = List<Text>()
  for id: SlotId, slot in proposal.slots {
    if Int(id) < block.slots.size { continue }
    guarded = proposal.values.filter(value => value.counters.has(id)).map(value => value.name)
    found.push("{slot.name} {slot.bytes}: {guarded.join(" ")}")
  }

  found
}

const three_widths = """
  participant plc width 8
  participant scada width 2
  participant relay width 1

  """

test "only counters of one size are merged, and a writer's second merged one gets a number" {
  lines = """
    field v at 0 size 16 writer plc readers scada
    field w at 16 size 16 writer plc readers plc
    field x at 32 size 16 writer plc readers relay
    field y at 48 size 16 writer plc readers plc
    field z at 64 size 16 writer plc readers scada
    """

  expect shared_counters(three_widths + lines)
    == ["plc_seq bytes 80-81: v z", "plc_seq2 bytes 84-87: w y", "x_seq byte 82: x"]
}

test "a replaced counter takes no name, and the later of two that want a name gets the number" {
  lines = """
    field scada at 0 size 8 writer plc readers scada
    field plc at 8 size 8 writer plc readers relay
    field x at 16 size 8 writer plc readers scada
    field y at 24 size 4 writer scada readers plc
    field z at 28 size 4 writer scada readers plc
    """

  expect shared_counters(three_widths + lines)
    == ["plc_seq bytes 32-33: scada x", "plc_seq2 byte 34: plc", "scada_seq bytes 40-41: y z"]
}

test "packing anew shares counters too" {
  lines = """
    block 16
    participant a width 4
    field x at 1 size 6 writer a
    field y at 9 size 6 writer a
    """

  expect shared_counters(lines) == ["a_seq bytes 12-15: x y"]
  expect places(lines) fails :no_room(20)
}

// No user gets this refusal. `answer` then tries without merging, and that layout is packed anew.
test "nothing is packed anew if the first layout fits once it's merged, even for a frozen writer" {
  lines = """
    block 12
    field trip at 0 size 1 writer relay readers scada
    field flow at 11 size 1 writer pump readers scada
    field x at 1 size 2 writer pump readers scada
    field y at 3 size 2 writer pump readers scada
    field z at 5 size 2 writer pump readers scada
    """

  expect places(shared_group + lines)[..2] == ["trip byte 0", "flow byte 1"]
  expect shared_counters(shared_group + lines) fails :blocked([:cannot_keep(_, _)])
  block = syntax.parse(shared_group + lines)
  expect answer(block, share: true) == Answer { proposal: propose(block), is_fallback: true }
}

test "sharing gives the layout that merging by hand does, and the model finds no hazard in it" {
  set_time_limit(120s)
  var merged = 0, merged_beside_frozen = 0
  for seed in 0..15_000 {
    block = if seed < 2000 {
      samples.draw(seed).block
    } else {
      samples.draw_constrained(seed).block
    }

    // Few layouts with a frozen controller can be mended, so the later seeds only look for those.
    has_frozen = block.participants.any(who => who.is_frozen)
    if seed >= 5000 and not has_frozen { continue }
    separate = propose(block) catch :blocked(_) { continue }
    proposal = propose(block, share: true)
    expect (seed, proposal) == (seed, model.with_shared_counters(block, separate))
    if proposal == separate { continue }
    expect_sound(block, proposal)
    merged += 1
    if has_frozen { merged_beside_frozen += 1 }
  }

  expect merged > 1000 and merged_beside_frozen > 20
}

test "a proposal with shared counters fits a tight block, or names a size that's enough" {
  set_time_limit(120s)
  var fitted = 0, refused = 0
  for seed in 5000..7000 {
    block = samples.draw(seed).block
    if propose(block, share: true) == propose(block) { continue }
    if fits_when_tight(block, share: true) { fitted += 1 } else { refused += 1 }
  }

  expect fitted > 50 and refused > 50
}
