// Finds the hazards that `fix` isn't allowed to mend.
import ./hazards
import ./layout { Layout, SlotId }
import ./pins { Pins }

pub type Reason =
  // To change `beside`, its writer can undo `victim`.
  | undoes_pinned(beside: SlotId, victim: SlotId)

// Returns the reasons in the order that they're shown.
pub fn find(block: Layout, pinned: Pins) -> List<Reason> { lost_updates(block, pinned) }

// These are the updates that would be lost in a block that had only the pinned slots.
fn lost_updates(block: Layout, pinned: Pins) -> List<Reason> {
  var alone = Layout { participants: block.participants }, ids = List<SlotId>()
  for id: SlotId, slot in block.slots {
    if not pinned[id] { continue }
    alone.slots.push(slot)
    ids.push(id)
  }

  var reasons = List<Reason>()
  for hazard in hazards.find(alone) {
    if hazard.harm is :lost_update(lost) {
      reasons.push(:undoes_pinned(ids[Int(lost.beside)], ids[Int(lost.undone.slot)]))
    }
  }

  reasons
}
