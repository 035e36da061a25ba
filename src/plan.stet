// Proposes a layout without hazards. It tries one that leaves slots where they are if it can, then
// one that's packed anew if that doesn't fit, and checks the result against every rule.
part proofs/plan

import ./guards
import ./hazards
import ./layout { Layout, SlotId }
import ./moves
import ./nesting
import ./obstacles { Obstacles }
import ./pins { Pins }
import ./refusals { Refusal }
import ./rules
import ./space { Tenant }

// `is_fallback` means that the counters were to be merged, and no such layout was found.
pub data Answer { proposal: Layout, is_fallback: Bool = false }

// What every layout that's tried for a block has in common.
type Planner { block: read Layout, pinned: read Pins, obstacles: Obstacles, share: Bool }

// Gives what `fix` prints. If `share` leads to a refusal, it tries again without, and that first
// refusal only stands if there's no layout either way.
pub fn answer(block: Layout, share: Bool) -> Answer fails Refusal {
  require block.has_valid_ids()
  proved require rules.slots_are_apart(block)

  proposal = propose(block, share) catch refusal {
    if not share { fail refusal }
    unmerged = propose(block, share: false) catch _ { fail refusal }
    return Answer { proposal: unmerged, is_fallback: true }
  }

  Answer { proposal }
}

// Existing slots keep their ids, and any new counters follow them. With `share`, a writer's new
// counters of one size are merged.
pub fn propose(block: Layout, share: Bool = false) -> Layout fails Refusal {
  require block.has_valid_ids()
  proved require rules.slots_are_apart(block)
  claim if succeeds { result.has_valid_ids() and rules.keeps_layout(block, result) }
  claim if succeeds { rules.writers_are_apart(result) }
  claim if succeeds { rules.wide_values_are_guarded(result) }
  claim if succeeds { rules.torn_values_are_guarded(block, result) }
  claim if succeeds { rules.new_counters_take_one_access(result, block.slots.size) }
  claim if succeeds {
    rules.new_counters_exempt_frozen_readers(result, block.slots.size)
  }

  claim if succeeds { rules.has_no_hazard(result) }
  claim if succeeds { rules.slots_are_apart(result) }
  claim if succeeds { rules.reserved_bytes_are_empty(result) }
  claim if succeeds { rules.keeps_pins(block, result) }
  claim if succeeds { rules.suits_frozen_writers(block, result) }
  claim if succeeds { rules.suits_frozen_readers(block, result) }
  claim if fails Refusal.blocked(reasons) {
    not reasons.is_empty() and refusals.are_true(block, reasons)
  }

  claim if succeeds {
    every slot in result.slots { slot.bytes.end <= block.capacity() }
  }

  pinned = pins.find(block)
  planner = Planner { block, pinned, obstacles: find_obstacles(block, pinned), share }
  proposal = planner.find_layout_that_fits()
  if not pins.are_kept(block, pinned, proposal) { panic("the proposal moves a pinned slot") }
  if not rules.separates_writers(proposal) { panic("the proposal puts two writers in one unit") }
  if not rules.guards_wide_values(proposal) { panic("the proposal leaves a wide value unguarded") }
  if not rules.separates_slots(proposal) { panic("the proposal has slots that overlap") }
  if rules.find_slot_on_reserved_bytes(proposal) is not none {
    panic("the proposal has a slot on reserved bytes")
  }

  if not hazards.find(proposal).is_empty() { panic("the proposal has a hazard") }
  proof frozen_readers_are_suited(block, proposal)
  proposal
}

fn Planner.find_layout_that_fits(self) -> Layout {
  require @block.has_valid_ids()
  proved require rules.slots_are_apart(@block) and pins.are_of(@block, @pinned)
  claim if fails Refusal.blocked(reasons) {
    not reasons.is_empty() and refusals.are_true(@block, reasons)
  }

  claim if succeeds { refusals.needs_no_frozen_counter(@block, result) }
  claim if succeeds { refusals.frozen_reads_are_whole(@block) }
  claim if succeeds { guards.are_added(@block, result) }

  mended = @move_and_guard(move_all: false)
  var smallest_found = mended.used_size()
  if smallest_found > @block.capacity() {
    // The slots that stayed may have left gaps too small to use, so move all that can be moved.
    // That may scatter a frozen writer's group, which is no reason to say that it needs a counter.
    repacked = @move_and_guard(move_all: true)
    if refusals.find(@block, @pinned, repacked).is_empty() {
      if repacked.used_size() <= @block.capacity() { return repacked }
      smallest_found = min(smallest_found, repacked.used_size())
    }
  }

  reasons = refusals.find(@block, @pinned, mended)
  if not reasons.is_empty() { fail Refusal.blocked(reasons) }
  if smallest_found > @block.capacity() { fail Refusal.no_room(smallest_found) }
  mended
}

// The result may run past the end of the block, or give a frozen writer a counter.
fn Planner.move_and_guard(self, move_all: Bool) -> Layout {
  require @block.has_valid_ids()
  claim guards.are_added(@block, result)

  nesting.settle(@block, @pinned, gathered => {
    var (proposal, room) = moves.apply(@block, gathered, @obstacles, move_all)
    guards.add(edit proposal, edit room, @share)
    proposal
  })
}

fn find_obstacles(block: Layout, pinned: Pins) -> Obstacles {
  var tenants = List<Tenant>()
  for id: SlotId, slot in block.slots {
    if pinned[id] { tenants.push(space.tenant_of(block, slot)) }
  }

  Obstacles(block.reserved, tenants)
}
