// Proposes a layout without hazards. It leaves slots where they are if it can, moves the others to
// the lowest free bytes, and adds counters to the values that moving can't mend.
part proofs/plan

import sorted { SortedMap }
import ./bundles { Bundle }
import ./hazards
import ./layout { Layout, ParticipantId, Slot, SlotId, Value, ValueId }
import ./nesting
import ./obstacles { Obstacles }
import ./pins { Pins }
import ./refusals { Reason }
import ./rules
import ./space { Request, Space, Tenant, Writer }
import ./span { Span, Width }

// The search isn't exhaustive, so a smaller layout may exist.
pub data NoRoom { smallest_found: Int }

// Something that can't be changed is in the way.
pub data Blocked { reasons: List<Reason> }

// A counter of this size takes two billion updates to repeat, so a larger one would waste room.
const largest_counter = 4

// One bundle was in the way of another. Each is a position in the list of them.
type Eviction { victim: Size, by: Size }

// A counter that has no bytes yet. `stem` is what it's named after.
type NewCounter { stem: Text, writer: ParticipantId, size: Int, guarded: List<ValueId> }

// Existing slots keep their ids, and any new counters follow them. With `share`, a writer's new
// counters of one size are merged.
pub fn propose(block: Layout, share: Bool = false) -> Layout fails NoRoom | Blocked {
  require block.has_valid_ids()
  proved require rules.slots_are_apart(block)
  claim if succeeds { result.has_valid_ids() and rules.keeps_layout(block, result) }
  claim if succeeds { rules.writers_are_apart(result) }
  claim if succeeds { rules.wide_values_are_guarded(result) }
  claim if succeeds { rules.torn_values_are_guarded(block, result) }
  claim if succeeds { rules.new_counters_take_one_access(result, block.slots.size) }
  claim if succeeds {
    rules.new_counters_exempt_frozen_readers(result, block.slots.size)
  }

  claim if succeeds { rules.has_no_hazard(result) }
  claim if succeeds { rules.slots_are_apart(result) }
  claim if succeeds { rules.reserved_bytes_are_empty(result) }
  claim if succeeds { rules.keeps_pins(block, result) }
  claim if succeeds { rules.suits_frozen_writers(block, result) }
  claim if succeeds { rules.suits_frozen_readers(block, result) }
  claim if fails Blocked(e) {
    not e.reasons.is_empty() and refusals.are_true(block, e.reasons)
  }

  claim if succeeds {
    every slot in result.slots { slot.bytes.end <= block.capacity() }
  }

  pinned = pins.find(block)
  proposal = arrange_to_fit(block, pinned, share)
  if not pins.are_kept(block, pinned, proposal) { panic("the proposal moves a pinned slot") }
  if not rules.separates_writers(proposal) { panic("the proposal puts two writers in one unit") }
  if not rules.guards_wide_values(proposal) { panic("the proposal leaves a wide value unguarded") }
  if not rules.separates_slots(proposal) { panic("the proposal has slots that overlap") }
  if rules.find_slot_on_reserved_bytes(proposal) is not none {
    panic("the proposal has a slot on reserved bytes")
  }

  if not hazards.find(proposal).is_empty() { panic("the proposal has a hazard") }
  proof frozen_readers_are_suited(block, proposal)
  proposal
}

fn arrange_to_fit(block: Layout, pinned: Pins, share: Bool) -> Layout {
  require block.has_valid_ids()
  proved require rules.slots_are_apart(block) and pins.are_of(block, pinned)
  claim if fails Blocked(e) {
    not e.reasons.is_empty() and refusals.are_true(block, e.reasons)
  }

  claim if succeeds { refusals.needs_no_frozen_counter(block, result) }
  claim if succeeds { refusals.frozen_reads_are_whole(block) }
  claim if succeeds { rules.keeps_layout(block, result) }
  claim if succeeds { rules.torn_values_are_guarded(block, result) }
  claim if succeeds { rules.new_counters_take_one_access(result, block.slots.size) }
  claim if succeeds {
    rules.new_counters_exempt_frozen_readers(result, block.slots.size)
  }

  obstacles = find_obstacles(block, pinned)
  mended = arrange_nested(block, pinned, obstacles, share, move_all: false)
  var smallest_found = mended.used_size()
  if smallest_found > block.capacity() {
    // The slots that stayed may have left gaps too small to use, so move all that can be moved.
    // That may scatter a frozen writer's group, which is no reason to say that it needs a counter.
    repacked = arrange_nested(block, pinned, obstacles, share, move_all: true)
    if refusals.find(block, pinned, repacked).is_empty() {
      if repacked.used_size() <= block.capacity() { return repacked }
      smallest_found = min(smallest_found, repacked.used_size())
    }
  }

  reasons = refusals.find(block, pinned, mended)
  if not reasons.is_empty() { fail Blocked { reasons } }
  if smallest_found > block.capacity() { fail NoRoom { smallest_found } }
  mended
}

fn find_obstacles(block: Layout, pinned: Pins) -> Obstacles {
  var tenants = List<Tenant>()
  for id: SlotId, slot in block.slots {
    if pinned[id] { tenants.push(tenant(block, slot)) }
  }

  Obstacles(block.reserved, tenants)
}

// A group's bundle could get in the way of one that it's inside, by its padding or its alignment.
// So it only gets one, in a further try, if the outer group turns out to need a counter without it.
fn arrange_nested(
  block: Layout,
  pinned: Pins,
  obstacles: Obstacles,
  share: Bool,
  move_all: Bool,
) -> Layout {
  require block.has_valid_ids()
  claim rules.keeps_layout(block, result)
  claim rules.torn_values_are_guarded(block, result)
  claim rules.new_counters_take_one_access(result, block.slots.size)
  claim rules.new_counters_exempt_frozen_readers(result, block.slots.size)

  var outer = nesting.narrow_groups(block)
  var inner = nesting.groups_inside(block, pinned, outer)
  loop {
    proposal = arrange(block, bundles.gather(block, pinned, inner), obstacles, share, move_all)
    if inner.is_empty() { return proposal }

    // An inner group hasn't had its own try yet, so its counter may still be spared.
    outer.retain(id => inner.has(id) or proposal.values[id].counters == block.values[id].counters)
    still_inner = nesting.groups_inside(block, pinned, outer)
    if still_inner == inner { return proposal }
    inner = still_inner
  }
}

fn arrange(
  block: Layout,
  gathered: [Bundle],
  obstacles: Obstacles,
  share: Bool,
  move_all: Bool,
) -> Layout {
  require block.has_valid_ids()
  claim rules.keeps_layout(block, result)
  claim rules.torn_values_are_guarded(block, result)
  claim rules.new_counters_take_one_access(result, block.slots.size)
  claim rules.new_counters_exempt_frozen_readers(result, block.slots.size)

  (staying, moving) = choose_moves(block, gathered, obstacles, move_all)
  var proposal = copy block, room = Space(obstacles)
  for slot in staying.sorted_by(slot => slot.bytes.start) {
    if not room.keep(tenant(block, slot)) { panic("the slots that stay share no unit") }
  }

  // Each writer's slots go together, so that they fill its units, and wider writers go first.
  for bundle in moving.sorted_by(
    bundle => (-writer(block, bundle.writer).width, bundle.writer, -bundle.alignment, -bundle.size)
  ) {
    (size, alignment) = (bundle.size, bundle.stride())
    base = room.allocate(Request { writer: writer(block, bundle.writer), size, alignment })
    for member in bundle.members {
      start = base + member.offset
      edit bytes = proposal.slots[member.slot].bytes
      bytes = Span { start, end: start + bytes.size() }
    }
  }

  add_counters(edit proposal, edit room, share)
  proposal
}

// Returns the unpinned slots that stay, and the bundles that move. A pinned slot drives other
// writers out of its unit. Among the rest, of two writers in a unit, the first stays.
fn choose_moves(
  block: Layout,
  gathered: [Bundle],
  obstacles: Obstacles,
  move_all: Bool,
) -> (List<Slot>, List<Bundle>) {
  var bundle_of = SideTable<SlotId, Size?>.filled(block.slots, none)
  for at, bundle in gathered {
    for member in bundle.members { bundle_of[member.slot] = at }
  }

  var moves = gathered.map(
    bundle => move_all
      or bundle.must_move
      or bundle.members.any(
        member => obstacles.blocked_until(tenant(block, block.slots[member.slot])) is not none
      )
  )

  var trial = Space(obstacles), last_kept: Size = 0, evictions = List<Eviction>()
  for id in block.slots_by_offset() {
    at = bundle_of[id] else continue
    if moves[at] { continue }
    if trial.keep(tenant(block, block.slots[id])) {
      last_kept = at
    } else {
      moves[at] = true
      evictions.push(Eviction { victim: at, by: last_kept })
    }
  }

  undo_needless_moves(block, gathered, evictions, edit moves)
  var staying = List<Slot>(), moving = List<Bundle>()
  for at, bundle in gathered {
    if moves[at] {
      moving.push(bundle)
    } else {
      for member in bundle.members { staying.push(block.slots[member.slot]) }
    }
  }

  (staying, moving)
}

// A bundle may drive one out of a unit, and then be driven out of a later unit itself. Its victim
// stays after all, unless something that stays is in the way.
fn undo_needless_moves(
  block: Layout,
  gathered: [Bundle],
  evictions: [Eviction],
  edit moves: [Bool],
) {
  // A victim's turn comes after that of the bundle that drove it out, which has the lower offset.
  var turn = List.filled(gathered.size, 0)
  for eviction in reverse evictions { turn[eviction.victim] = turn[eviction.by] + 1 }
  doubtful = evictions.filter(eviction => moves[eviction.by]).map(eviction => eviction.victim)
  if doubtful.is_empty() { return }

  var staying = SortedMap<Int, Tenant>()
  for at, bundle in gathered {
    if moves[at] { continue }
    for member in tenants_of(block, bundle) { _ = staying.put(member.bytes.start, member) }
  }

  for at in doubtful.sorted_by(at => turn[at]) {
    members = tenants_of(block, gathered[at])
    if not members.all(member => space.fits_among(staying, member)) { continue }
    moves[at] = false
    for member in members { _ = staying.put(member.bytes.start, member) }
  }
}

// Each writer of a value gets its own counter, since two couldn't increment one safely. Counters of
// different sizes are never merged: the larger could take a reader several accesses, and the
// smaller would repeat sooner.
fn choose_counters(block: Layout, share: Bool) -> List<NewCounter> {
  require block.has_valid_ids()
  claim every counter in result { fits_accesses(block, counter) }
  claim every at in 0..block.values.size { is_provided_for(block, result, at) }

  var counters = List<NewCounter>(), shared_at = Map<(ParticipantId, Int), Size>()
  for id: ValueId, value in block.values {
    invariant every counter in counters { fits_accesses(block, counter) }
    invariant are_positions(shared_at, counters)
    invariant every at in 0..Int(id) { is_provided_for(block, counters, at) }

    if not rules.is_too_wide(block, value) and not hazards.can_tear(block, value) { continue }
    writers = block.writers(value)
    for count, writer in writers {
      invariant every counter in counters { fits_accesses(block, counter) }
      invariant are_positions(shared_at, counters)
      invariant every at in 0..Int(id) { is_provided_for(block, counters, at) }
      invariant every done in writers[..count] { will_have_counter(block, counters, Int(id), done) }

      if block.is_guarded(value, writer) { continue }
      size = min(block.narrowest_access(value, writer), largest_counter)
      writer_name = block.participants[writer].name
      if shared_at.get((writer, size)) is some(at) {
        counters[at].stem = writer_name
        counters[at].guarded.push(id)
        continue
      }

      if share { shared_at[(writer, size)] = counters.size }
      stem = if writers.size == 1 { value.name } else { "{value.name}_{writer_name}" }
      counters.push(NewCounter { stem, writer, size, guarded: [id] })
    }
  }

  counters
}

fn add_counters(edit block: Layout, edit room: Space, share: Bool) {
  require block.has_valid_ids()
  claim rules.keeps_layout(old block, block)
  claim rules.torn_values_are_guarded(old block, block)
  claim rules.new_counters_take_one_access(block, (old block).slots.size)
  claim rules.new_counters_exempt_frozen_readers(block, (old block).slots.size)

  var names = Set.of(block.slots.map(slot => slot.name) + block.values.map(value => value.name))
  counters = choose_counters(block, share)
  for at, counter in counters {
    invariant rules.keeps_layout(old block, block)
    invariant rules.new_counters_take_one_access(block, (old block).slots.size)
    invariant rules.new_counters_exempt_frozen_readers(block, (old block).slots.size)
    invariant block.slots[..(old block).slots.size] == (old block).slots[..]
    invariant every done in counters[..at] { are_guarded(block, done.guarded, done.writer) }

    size = counter.size
    start = room.allocate(Request { writer: writer(block, counter.writer), size, alignment: size })
    bytes = Span { start, end: start + size }
    name = new_name(edit names, "{counter.stem}_seq")
    exempt = frozen_readers(block, counter.guarded)
    block.slots.push(Slot { name, bytes, writer: counter.writer, exempt })
    added = SlotId.at(block.slots, block.slots.size - 1)
    for count, id in counter.guarded {
      invariant rules.keeps_layout(old block, block)
      invariant rules.new_counters_take_one_access(block, (old block).slots.size)
      invariant rules.new_counters_exempt_frozen_readers(block, (old block).slots.size)
      invariant every done in counters[..at] { are_guarded(block, done.guarded, done.writer) }
      invariant are_guarded(block, counter.guarded[..count], counter.writer)

      proof aligned_counter_takes_one_access(block, block.values[id], counter.writer, bytes)
      block.values[id].counters.push(added)
    }
  }

  proof chosen_counters_are_enough(old block, block, counters)
}

// Returns each frozen reader of these values once, in the participants' order.
fn frozen_readers(block: Layout, ids: [ValueId]) -> List<ParticipantId> {
  proved require block.has_valid_ids() and every id in ids { Int(id) < block.values.size }
  claim every id in ids {
    rules.exempts_frozen_readers(block, block.values[id], result)
  }

  var readers =
    ids.flat_map(id => block.values[id].readers.filter(who => block.participants[who].is_frozen))
  readers.sort()
  readers.dedup()
  readers
}

// Widths are powers of two, so no unit of that size or more has an edge inside such a counter.
proof fn aligned_counter_takes_one_access(
  block: Layout,
  value: Value,
  id: ParticipantId,
  bytes: Span,
) {
  require block.has_ids_of(value) and Int(id) < block.participants.size
  require bytes.size() is 1 | 2 | 4 and bytes.start % bytes.size() == 0
  require bytes.size() <= block.participants[id].write_width
  require every reader in value.readers {
    reader == id or bytes.size() <= block.participants[reader].read_width
  }

  claim rules.is_accessed_at_once(block, value, id, bytes)

  aligned_is_in_one_unit(bytes, block.participants[id].write_width)
}

proof fn aligned_is_in_one_unit(bytes: Span, width: Width) {
  require bytes.size() is 1 | 2 | 4 and bytes.start % bytes.size() == 0 and bytes.size() <= width
  claim rules.are_in_one_unit(bytes, bytes, width)
}

fn new_name(edit names: Set<Text>, wanted: Str) -> Text {
  var name: Text = wanted, number = 1
  while names.has(name) {
    number += 1
    name = "{wanted}{number}"
  }

  names.add(name)
  name
}

fn writer(block: Layout, id: ParticipantId) -> Writer {
  Writer { id, width: block.participants[id].write_width }
}

fn tenant(block: Layout, slot: Slot) -> Tenant {
  Tenant { writer: writer(block, slot.writer), bytes: slot.bytes }
}

fn tenants_of(block: Layout, bundle: Bundle) -> List<Tenant> {
  bundle.members.map(member => tenant(block, block.slots[member.slot]))
}
