import ./syntax

fn step(block: Layout, who: Int, action: Action, start: Int, end: Int) -> Step {
  Step { who: ParticipantId.at(block.participants, who), action, bytes: Span { start, end } }
}

test "an update is only lost if it comes between a read and its write-back" {
  block = syntax.parse("""
    participant wide width 4
    participant narrow width 1
    field x at 0 size 1 writer wide
    field y at 1 size 1 writer narrow
    """)

  load = step(block, 0, :read, 0, 4)
  update = step(block, 1, :write, 1, 2)
  store = step(block, 0, :write_back, 0, 4)
  undone = Byte { slot: SlotId.at(block.slots, 1), address: 1 }
  harm =
    Harm.lost_update(LostUpdate { rewriter: load.who, beside: SlotId.at(block.slots, 0), undone })
  expect effects(block, [load, update, store], undone) == [:got_old, :updated, :restored]
  expect reproduces(block, Hazard { harm, steps: [load, update, store] })

  wrong: List<List<Step>> = [
    [],
    [update, load, store],
    [load, store, update],
    [load, update, store, update],
    [load, update, step(block, 0, :write, 0, 4)],
    [load, update, step(block, 0, :write_back, 0, 2)],  // It can't write two bytes.
  ]

  for steps in wrong { expect not reproduces(block, Hazard { harm, steps }) }
}

test "an update is only lost to a rewriter that has something of its own in the unit" {
  block = syntax.parse("""
    participant wide width 4
    participant narrow width 1
    field near at 0 size 1 writer wide
    field y at 1 size 2 writer narrow
    field far at 4 size 1 writer wide
    """)

  (load, store) = (step(block, 0, :read, 0, 4), step(block, 0, :write_back, 0, 4))
  update = step(block, 1, :write, 1, 3)
  undone = Byte { slot: SlotId(1), address: 1 }
  for beside in 0..3 {
    harm = Harm.lost_update(LostUpdate { rewriter: load.who, beside: SlotId(beside), undone })
    expect reproduces(block, Hazard { harm, steps: [load, update, store] }) == (beside == 0)

    // The write-back is a single access, and the update is a whole one.
    both_units = [step(block, 0, :read, 0, 8), update, step(block, 0, :write_back, 0, 8)]
    expect not reproduces(block, Hazard { harm, steps: both_units })
    expect not reproduces(block, Hazard {
      harm,
      steps: [load, step(block, 1, :write, 1, 2), store],
    })
  }
}

test "a read is only torn if it takes in the whole value once, during one whole update" {
  block = syntax.parse("""
    participant writer width 1
    participant reader width 1
    field x at 0 size 3 writer writer
    field other at 3 size 1 writer writer
    """)

  torn = TornRead {
    value: ValueId(0),
    reader: ParticipantId(1),
    stale: Byte { slot: SlotId(0), address: 0 },
    fresh: Byte { slot: SlotId(0), address: 1 },
  }

  (first, rest) = (step(block, 1, :read, 0, 1), step(block, 1, :read, 1, 3))
  update = step(block, 0, :write, 0, 3)
  harm = Harm.torn_read(torn)
  expect reproduces(block, Hazard { harm, steps: [first, update, rest] })

  wrong: List<List<Step>> = [
    [first, update, step(block, 1, :read, 1, 2)],
    [first, update, step(block, 1, :check, 1, 3)],
    [first, step(block, 0, :write, 0, 2), rest],
    [first, update, update, rest],
    [first, first, update, rest],
    [first, update, rest, step(block, 1, :write, 0, 1)],
  ]

  for steps in wrong { expect not reproduces(block, Hazard { harm, steps }) }

  // The fresh byte has to be one of the value's.
  steps: List<Step> = [first, step(block, 0, :write, 0, 4), step(block, 1, :read, 1, 4)]
  for slot in [SlotId(0), SlotId(1)] {
    outside = Harm.torn_read(TornRead { ..torn, fresh: Byte { slot, address: 3 } })
    expect not reproduces(block, Hazard { harm: outside, steps })
  }
}

test "two writers' fields are only torn if the block never held what was read" {
  text = """
    participant a width 1
    participant b width 1
    participant reader width 1
    field x at 0 size 1 writer a
    field y at 1 size 1 writer b
    group pair fields x y
    """

  block = syntax.parse(text)
  (write_x, write_y) = (step(block, 0, :write, 0, 1), step(block, 1, :write, 1, 2))
  (read_x, read_y) = (step(block, 2, :read, 0, 1), step(block, 2, :read, 1, 2))
  harm = Harm.torn_read(TornRead {
    value: ValueId.at(block.values, 0),
    reader: read_x.who,
    stale: Byte { slot: SlotId.at(block.slots, 0), address: 0 },
    fresh: Byte { slot: SlotId.at(block.slots, 1), address: 1 },
  })

  hazard = Hazard { harm, steps: [read_x, write_x, write_y, read_y] }
  expect reproduces(block, hazard)
  expect not reproduces(syntax.parse(text + "\ncounter n at 2 size 1 writer a guards pair"), hazard)

  wrong: List<List<Step>> = [
    [read_x, write_y, write_x, read_y],
    [read_x, read_y, write_x, write_y],
    [write_x, write_y, read_x, read_y],
    [read_x, write_x, write_y, read_y, read_x],
    [read_x, write_y, read_y],
  ]

  for steps in wrong { expect not reproduces(block, Hazard { harm, steps }) }
}
