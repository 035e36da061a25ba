import ./model
import ./plan
import ./rules
import ./samples
import ./syntax

fn reasons_for(block: Layout, share: Bool = false) -> List<Reason> {
  _ = plan.propose(block, share) catch :blocked(reasons) { return reasons }
  []
}

// Gives each pinned victim and each writer that can undo it, with that writer's lowest pinned slot.
fn expected_losses(block: Layout) -> List<(Text, Text)> {
  pinned = model.pinned_slots(block)
  var found = Map<(Text, ParticipantId), Text>()
  for own in pinned.sorted_by(slot => slot.bytes.start) {
    for victim in pinned.filter(victim => model.undoes(block, own, victim)) {
      _ = found.get_or_insert((victim.name, own.writer), own.name)
    }
  }

  found.map((key, name) => (key.0, name)).sorted()
}

// Gives the counters that frozen writers would get if they could be reprogrammed. Only a frozen
// reader can be exempt, so a value that one gets torn is added by hand.
fn expected_counters(block: Layout) -> List<(Text, Text)> {
  var thawed = copy block, found = List<(Text, Text)>()
  for id: SlotId, edit slot in thawed.slots {
    slot.has_pin = model.is_pinned(block, id)
    slot.exempt.clear()
  }

  for edit who in thawed.participants { who.is_frozen = false }
  proposal = plan.propose(thawed)
  for at, value in proposal.values {
    exempt = value.counters.flat_map(id => block.slots.get(Int(id))?.exempt else [])
    is_torn =
      exempt.any(id => model.torn_reads(block).has((value.name, block.participants[id].name)))
    for id: ParticipantId, who in block.participants {
      if not who.is_frozen or block.is_guarded(block.values[at], id) { continue }
      if proposal.is_guarded(value, id) or (is_torn and block.writers(value).has(id)) {
        found.push((value.name, who.name))
      }
    }
  }

  found
}

test "fix gives every reason that the model has, once, and no other" {
  set_time_limit(120s)
  var totals = [0, 0, 0]
  for seed in 0..7000 {
    sample = if seed < 5000 { samples.draw_constrained(seed) } else { samples.draw_exempted(seed) }
    block = sample.block
    var losses = List<(Text, Text)>()
    var unkept = List<(Text, Text)>()
    var unchecked = List<(Text, Text)>()
    for reason in reasons_for(block) {
      match reason {
        :undoes_pinned(beside, victim) => {
          expect unkept.is_empty() and unchecked.is_empty()
          losses.push((block.slots[victim].name, block.slots[beside].name))
        }
        :cannot_keep(value, writer) => {
          expect unchecked.is_empty()
          unkept.push((block.values[value].name, block.participants[writer].name))
        }
        :cannot_check(value, reader) =>
          unchecked.push((block.values[value].name, block.participants[reader].name))
      }
    }

    frozen = block.participants.filter(who => who.is_frozen).map(who => who.name)
    expect (seed, losses.sorted()) == (seed, expected_losses(block))
    if losses.is_empty() { expect (seed, unkept) == (seed, expected_counters(block)) }
    if frozen.is_empty() {
      expect unkept.is_empty() and unchecked.is_empty()
    } else {
      torn = model.torn_reads(block).keys()
      expect (seed, unchecked) == (seed, torn.filter(((_, reader)) => frozen.has(reader)))

      // Moves can't help a frozen writer's own value, so this holds even if pinned slots clash.
      for value in block.values {
        [writer] = block.writers(value) else continue
        is_exposed = rules.is_too_wide(block, value) or torn.any(((name, _)) => name == value.name)
        who = block.participants[writer]
        expect unkept.has((value.name, who.name))
          == (who.is_frozen and is_exposed and value.counters.is_empty())
      }
    }

    totals = [totals[0] + losses.size, totals[1] + unkept.size, totals[2] + unchecked.size]
  }

  expect totals.all(total => total > 500)
}

test "sharing doesn't change the order of a group's frozen writers" {
  block = syntax.parse("""
    participant a width 1
    participant b width 1
    field x at 0 size 2 writer b readers b
    field y at 2 size 2 writer b readers b
    field z at 4 size 2 writer a readers b
    group first fields x
    group second fields y z
    freeze a b
    """)

  (a, b) = (ParticipantId(0), ParticipantId(1))
  (first, second) = (ValueId(0), ValueId(1))
  expect reasons_for(block, share: each(false, true)) == [
    :cannot_keep(first, b),
    :cannot_keep(second, a),
    :cannot_keep(second, b),
    :cannot_check(second, b),
  ]
}

test "without a block line, sharing changes no reason" {
  for seed in 0..5000 {
    block = samples.draw_constrained(seed).block
    expect (seed, reasons_for(block, share: true)) == (seed, reasons_for(block))
  }
}
