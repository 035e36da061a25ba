// The rule for a group that's wholly inside another. The inner group's bundle could get in the
// outer one's way, by its padding or its alignment. Nor does it need one while the outer group is
// read whole, since whoever reads it reads that too. So it only gets a bundle, in a further try, if
// the outer group turns out to need a counter even without it.
import ./bundles { Bundle }
import ./layout { Layout, SlotId, ValueId }
import ./pins { Pins }
import ./rules

// Returns the layout of the last try. `try_with` moves these bundles, and then adds counters.
pub fn settle(block: Layout, pinned: Pins, try_with: fn([Bundle]) -> Layout) -> Layout {
  candidates = bundles.candidates(block, pinned)
  var outer = narrow_groups(block)
  var inner = groups_inside(block, outer, candidates)
  loop {
    proposal = try_with(bundles.gather(block, pinned, candidates.filter(id => not inner.has(id))))
    if inner.is_empty() { return proposal }

    // An inner group hasn't had its own try yet, so its counter may still be spared.
    outer.retain(id => inner.has(id) or proposal.values[id].counters == block.values[id].counters)
    still_inner = groups_inside(block, outer, candidates)
    if still_inner == inner { return proposal }
    inner = still_inner
  }
}

// Returns the groups of several fields that one access could reach.
fn narrow_groups(block: Layout) -> List<ValueId> {
  var found = List<ValueId>()
  for id: ValueId, value in block.values {
    if value.fields.size > 1 and not rules.is_too_wide(block, value) { found.push(id) }
  }

  found
}

// Returns each candidate that has just some of the unguarded fields of one of the outer groups.
fn groups_inside(block: Layout, outer: [ValueId], candidates: [ValueId]) -> Set<ValueId> {
  // Each field lists its outer groups, the largest first.
  var groups_of = SideTable<SlotId, List<ValueId>>.filled(block.slots, [])
  var members = Set<(ValueId, SlotId)>()
  for id in outer.sorted_by(id => -block.values[id].fields.size) {
    value = block.values[id]
    for field in value.fields {
      if block.is_guarded(value, block.slots[field].writer) { continue }
      groups_of[field].push(id)
      members.add((id, field))
    }
  }

  var inner = Set<ValueId>()
  for id in candidates {
    value = block.values[id]
    rarest = value.fields.min_by(field => groups_of[field].size) else continue
    for group in groups_of[rarest] {
      if inner.has(id) or block.values[group].fields.size <= value.fields.size { break }
      if value.fields.all(field => members.has((group, field))) { inner.add(id) }
    }
  }

  inner
}
