// Finds the groups that are wholly inside others. Whoever reads such a group reads the outer one
// too, so it can't be torn unless that can.
import ./bundles
import ./layout { Layout, SlotId, ValueId }
import ./pins { Pins }
import ./rules

// Returns the groups of several fields that one access could reach.
pub fn narrow_groups(block: Layout) -> List<ValueId> {
  var found = List<ValueId>()
  for id: ValueId, value in block.values {
    if value.fields.size > 1 and not rules.is_too_wide(block, value) { found.push(id) }
  }

  found
}

// Returns each group that could have a bundle, and has just some of the unguarded fields of one of
// these.
pub fn groups_inside(block: Layout, pinned: Pins, outer: [ValueId]) -> Set<ValueId> {
  // Each field lists its outer groups, the largest first.
  var groups_of = SideTable<SlotId, List<ValueId>>.filled(block.slots, [])
  var members = Set<(ValueId, SlotId)>()
  for id in outer.sorted_by(id => -block.values[id].fields.size) {
    value = block.values[id]
    for field in value.fields {
      if block.is_guarded(value, block.slots[field].writer) { continue }
      groups_of[field].push(id)
      members.add((id, field))
    }
  }

  var inner = Set<ValueId>()
  for id: ValueId, value in block.values {
    if not bundles.can_gather(block, pinned, value) { continue }
    rarest = value.fields.min_by(field => groups_of[field].size) else continue
    for group in groups_of[rarest] {
      if inner.has(id) or block.values[group].fields.size <= value.fields.size { break }
      if value.fields.all(field => members.has((group, field))) { inner.add(id) }
    }
  }

  inner
}
