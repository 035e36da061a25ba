// The lemmas behind the claims in examples.stet.
part of examples

// Two bytes of a unit are always accessed together.
proof fn same_time(
  block: Layout,
  steps: [Step],
  who: ParticipantId,
  action: Action,
  x: Int,
  y: Int,
) {
  require Int(who) < block.participants.size and x >= 0 and y >= 0
  require every step in steps { is_possible(block, step) }
  claim if x / action.width(block.participants[who]) == y / action.width(block.participants[who]) {
    time_of(steps, who, action, x) == time_of(steps, who, action, y)
  }

  width = action.width(block.participants[who])
  if x / width == y / width {
    prove every step in steps { does(step, who, action, x) == does(step, who, action, y) } by {
      has_both(step.bytes, width, x, y)
    }
  }
}

proof fn has_both(bytes: Span, width: Width, x: Int, y: Int) {
  require x >= 0 and y >= 0 and x / width == y / width
  claim if is_aligned(bytes, width) {
    (bytes.start <= x < bytes.end) == (bytes.start <= y < bytes.end)
  }
}

proof fn is_one_unit(unit: Span, width: Width, x: Int, y: Int) {
  require is_aligned(unit, width) and unit.end - unit.start == width
  require unit.start <= x < unit.end and unit.start <= y < unit.end
  claim x / width == y / width
}

proof fn one_unit_has(a: Span, b: Span, width: Width, x: Int, y: Int) {
  require a.start <= x < a.end and b.start <= y < b.end
  claim if rules.are_in_one_unit(a, b, width) { x / width == y / width }
}

proof fn is_in_reach(block: Layout, own: Slot, other: Slot, x: Int, y: Int) {
  require Int(own.writer) < block.participants.size
  require own.bytes.start <= x < own.bytes.end and other.bytes.start <= y < other.bytes.end
  require x / block.participants[own.writer].write_width
    == y / block.participants[own.writer].write_width
  claim not rules.is_out_of_reach(block, own, other)

  width = block.participants[own.writer].write_width
  if rules.is_out_of_reach(block, own, other) {
    prove every byte in other.bytes.start..other.bytes.end { byte / width != x / width }
    prove y / width != x / width
  }
}
