// Proposes a layout without hazards. It leaves slots where they are if it can, moves the others to
// the lowest free bytes, and adds counters to the values that moving can't mend.
part proofs/plan

import sorted { SortedMap }
import ./bundles { Bundle }
import ./guards
import ./hazards
import ./layout { Layout, Slot, SlotId }
import ./nesting
import ./obstacles { Obstacles }
import ./pins { Pins }
import ./refusals { Reason }
import ./rules
import ./space { Request, Space, Tenant }
import ./span { Span }

// The search isn't exhaustive, so a smaller layout may exist.
pub data NoRoom { smallest_found: Int }

// Something that can't be changed is in the way.
pub data Blocked { reasons: List<Reason> }

// One bundle was in the way of another. Each is a position in the list of them.
type Eviction { victim: Size, by: Size }

// Existing slots keep their ids, and any new counters follow them. With `share`, a writer's new
// counters of one size are merged.
pub fn propose(block: Layout, share: Bool = false) -> Layout fails NoRoom | Blocked {
  require block.has_valid_ids()
  proved require rules.slots_are_apart(block)
  claim if succeeds { result.has_valid_ids() and rules.keeps_layout(block, result) }
  claim if succeeds { rules.writers_are_apart(result) }
  claim if succeeds { rules.wide_values_are_guarded(result) }
  claim if succeeds { rules.torn_values_are_guarded(block, result) }
  claim if succeeds { rules.new_counters_take_one_access(result, block.slots.size) }
  claim if succeeds {
    rules.new_counters_exempt_frozen_readers(result, block.slots.size)
  }

  claim if succeeds { rules.has_no_hazard(result) }
  claim if succeeds { rules.slots_are_apart(result) }
  claim if succeeds { rules.reserved_bytes_are_empty(result) }
  claim if succeeds { rules.keeps_pins(block, result) }
  claim if succeeds { rules.suits_frozen_writers(block, result) }
  claim if succeeds { rules.suits_frozen_readers(block, result) }
  claim if fails Blocked(e) {
    not e.reasons.is_empty() and refusals.are_true(block, e.reasons)
  }

  claim if succeeds {
    every slot in result.slots { slot.bytes.end <= block.capacity() }
  }

  pinned = pins.find(block)
  proposal = arrange_to_fit(block, pinned, share)
  if not pins.are_kept(block, pinned, proposal) { panic("the proposal moves a pinned slot") }
  if not rules.separates_writers(proposal) { panic("the proposal puts two writers in one unit") }
  if not rules.guards_wide_values(proposal) { panic("the proposal leaves a wide value unguarded") }
  if not rules.separates_slots(proposal) { panic("the proposal has slots that overlap") }
  if rules.find_slot_on_reserved_bytes(proposal) is not none {
    panic("the proposal has a slot on reserved bytes")
  }

  if not hazards.find(proposal).is_empty() { panic("the proposal has a hazard") }
  proof frozen_readers_are_suited(block, proposal)
  proposal
}

fn arrange_to_fit(block: Layout, pinned: Pins, share: Bool) -> Layout {
  require block.has_valid_ids()
  proved require rules.slots_are_apart(block) and pins.are_of(block, pinned)
  claim if fails Blocked(e) {
    not e.reasons.is_empty() and refusals.are_true(block, e.reasons)
  }

  claim if succeeds { refusals.needs_no_frozen_counter(block, result) }
  claim if succeeds { refusals.frozen_reads_are_whole(block) }
  claim if succeeds { rules.keeps_layout(block, result) }
  claim if succeeds { rules.torn_values_are_guarded(block, result) }
  claim if succeeds { rules.new_counters_take_one_access(result, block.slots.size) }
  claim if succeeds {
    rules.new_counters_exempt_frozen_readers(result, block.slots.size)
  }

  obstacles = find_obstacles(block, pinned)
  mended = arrange_nested(block, pinned, obstacles, share, move_all: false)
  var smallest_found = mended.used_size()
  if smallest_found > block.capacity() {
    // The slots that stayed may have left gaps too small to use, so move all that can be moved.
    // That may scatter a frozen writer's group, which is no reason to say that it needs a counter.
    repacked = arrange_nested(block, pinned, obstacles, share, move_all: true)
    if refusals.find(block, pinned, repacked).is_empty() {
      if repacked.used_size() <= block.capacity() { return repacked }
      smallest_found = min(smallest_found, repacked.used_size())
    }
  }

  reasons = refusals.find(block, pinned, mended)
  if not reasons.is_empty() { fail Blocked { reasons } }
  if smallest_found > block.capacity() { fail NoRoom { smallest_found } }
  mended
}

fn find_obstacles(block: Layout, pinned: Pins) -> Obstacles {
  var tenants = List<Tenant>()
  for id: SlotId, slot in block.slots {
    if pinned[id] { tenants.push(space.tenant_of(block, slot)) }
  }

  Obstacles(block.reserved, tenants)
}

// A group's bundle could get in the way of one that it's inside, by its padding or its alignment.
// So it only gets one, in a further try, if the outer group turns out to need a counter without it.
fn arrange_nested(
  block: Layout,
  pinned: Pins,
  obstacles: Obstacles,
  share: Bool,
  move_all: Bool,
) -> Layout {
  require block.has_valid_ids()
  claim rules.keeps_layout(block, result)
  claim rules.torn_values_are_guarded(block, result)
  claim rules.new_counters_take_one_access(result, block.slots.size)
  claim rules.new_counters_exempt_frozen_readers(result, block.slots.size)

  var outer = nesting.narrow_groups(block)
  var inner = nesting.groups_inside(block, pinned, outer)
  loop {
    proposal = arrange(block, bundles.gather(block, pinned, inner), obstacles, share, move_all)
    if inner.is_empty() { return proposal }

    // An inner group hasn't had its own try yet, so its counter may still be spared.
    outer.retain(id => inner.has(id) or proposal.values[id].counters == block.values[id].counters)
    still_inner = nesting.groups_inside(block, pinned, outer)
    if still_inner == inner { return proposal }
    inner = still_inner
  }
}

fn arrange(
  block: Layout,
  gathered: [Bundle],
  obstacles: Obstacles,
  share: Bool,
  move_all: Bool,
) -> Layout {
  require block.has_valid_ids()
  claim rules.keeps_layout(block, result)
  claim rules.torn_values_are_guarded(block, result)
  claim rules.new_counters_take_one_access(result, block.slots.size)
  claim rules.new_counters_exempt_frozen_readers(result, block.slots.size)

  (staying, moving) = choose_moves(block, gathered, obstacles, move_all)
  var proposal = copy block, room = Space(obstacles)
  for slot in staying.sorted_by(slot => slot.bytes.start) {
    if not room.keep(space.tenant_of(block, slot)) { panic("the slots that stay share no unit") }
  }

  // Each writer's slots go together, so that they fill its units, and wider writers go first.
  for bundle in moving.sorted_by(
    bundle => (
      -space.writer_of(block, bundle.writer).width,
      bundle.writer,
      -bundle.alignment,
      -bundle.size,
    )
  ) {
    (size, alignment) = (bundle.size, bundle.stride())
    base = room.allocate(Request { writer: space.writer_of(block, bundle.writer), size, alignment })
    for member in bundle.members {
      start = base + member.offset
      edit bytes = proposal.slots[member.slot].bytes
      bytes = Span { start, end: start + bytes.size() }
    }
  }

  guards.add(edit proposal, edit room, share)
  proposal
}

// Returns the unpinned slots that stay, and the bundles that move. A pinned slot drives other
// writers out of its unit. Among the rest, of two writers in a unit, the first stays.
fn choose_moves(
  block: Layout,
  gathered: [Bundle],
  obstacles: Obstacles,
  move_all: Bool,
) -> (List<Slot>, List<Bundle>) {
  var bundle_of = SideTable<SlotId, Size?>.filled(block.slots, none)
  for at, bundle in gathered {
    for member in bundle.members { bundle_of[member.slot] = at }
  }

  var moves = gathered.map(
    bundle => move_all
      or bundle.must_move
      or bundle.members.any(
        member => obstacles.blocked_until(space.tenant_of(block, block.slots[member.slot]))
          is not none
      )
  )

  var trial = Space(obstacles), last_kept: Size = 0, evictions = List<Eviction>()
  for id in block.slots_by_offset() {
    at = bundle_of[id] else continue
    if moves[at] { continue }
    if trial.keep(space.tenant_of(block, block.slots[id])) {
      last_kept = at
    } else {
      moves[at] = true
      evictions.push(Eviction { victim: at, by: last_kept })
    }
  }

  undo_needless_moves(block, gathered, evictions, edit moves)
  var staying = List<Slot>(), moving = List<Bundle>()
  for at, bundle in gathered {
    if moves[at] {
      moving.push(bundle)
    } else {
      for member in bundle.members { staying.push(block.slots[member.slot]) }
    }
  }

  (staying, moving)
}

// A bundle may drive one out of a unit, and then be driven out of a later unit itself. Its victim
// stays after all, unless something that stays is in the way.
fn undo_needless_moves(
  block: Layout,
  gathered: [Bundle],
  evictions: [Eviction],
  edit moves: [Bool],
) {
  // A victim's turn comes after that of the bundle that drove it out, which has the lower offset.
  var turn = List.filled(gathered.size, 0)
  for eviction in reverse evictions { turn[eviction.victim] = turn[eviction.by] + 1 }
  doubtful = evictions.filter(eviction => moves[eviction.by]).map(eviction => eviction.victim)
  if doubtful.is_empty() { return }

  var staying = SortedMap<Int, Tenant>()
  for at, bundle in gathered {
    if moves[at] { continue }
    for member in tenants_of(block, bundle) { _ = staying.put(member.bytes.start, member) }
  }

  for at in doubtful.sorted_by(at => turn[at]) {
    members = tenants_of(block, gathered[at])
    if not members.all(member => space.fits_among(staying, member)) { continue }
    moves[at] = false
    for member in members { _ = staying.put(member.bytes.start, member) }
  }
}

fn tenants_of(block: Layout, bundle: Bundle) -> List<Tenant> {
  bundle.members.map(member => space.tenant_of(block, block.slots[member.slot]))
}
