import ./syntax

fn step(block: Layout, who: Int, action: Action, start: Int, end: Int) -> Step {
  Step { who: ParticipantId.at(block.participants, who), action, bytes: Span { start, end } }
}

test "an update is only lost if it comes between a read and its write-back" {
  block = syntax.parse("""
    participant wide width 4
    participant narrow width 1
    field x at 0 size 1 writer wide
    field y at 1 size 1 writer narrow
    """)

  load = step(block, 0, :read, 0, 4)
  update = step(block, 1, :write, 1, 2)
  store = step(block, 0, :write_back, 0, 4)
  undone = Byte { slot: SlotId.at(block.slots, 1), address: 1 }
  harm =
    Harm.lost_update(LostUpdate { rewriter: load.who, beside: SlotId.at(block.slots, 0), undone })
  expect effects(block, [load, update, store], undone) == [:got_old, :updated, :restored]
  expect reproduces(block, Hazard { harm, steps: [load, update, store] })

  wrong: List<List<Step>> = [
    [],
    [update, load, store],
    [load, store, update],
    [load, update, store, update],
    [load, update, step(block, 0, :write, 0, 4)],
    [load, update, step(block, 0, :write_back, 0, 2)],  // It can't write two bytes.
  ]

  for steps in wrong { expect not reproduces(block, Hazard { harm, steps }) }
}
