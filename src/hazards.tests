import ./model
import ./samples
import ./syntax

fn reported_losses(block: Layout) -> List<(Text, Text)> {
  var losses = List<(Text, Text)>()
  for hazard in find(block) {
    if hazard.harm is :lost_update(lost) {
      losses.push((block.slots[lost.undone.slot].name, block.participants[lost.rewriter].name))
    }
  }

  losses.sorted()
}

test "reports each update that the model can lose, once, and no other" {
  var total = 0
  for seed in 0..10_000 {
    block = samples.draw(seed).block
    expected = model.lost_updates(block).keys().sorted()
    expect (seed, reported_losses(block)) == (seed, expected)
    total += expected.size
  }

  expect total > 500  // The samples are crowded enough to test something.
}

// Names each value and its reader, in the order that they're reported.
pub fn reported_tears(block: Layout) -> List<(Text, Text)> {
  var tears = List<(Text, Text)>()
  for hazard in find(block) {
    if hazard.harm is :torn_read(torn) {
      tears.push((block.values[torn.value].name, block.participants[torn.reader].name))
    }
  }

  tears
}

test "reports each read that the model can tear, once, and no other" {
  set_time_limit(120s)
  var total = 0
  for seed in 0..10_000 {
    block = samples.draw(seed).block
    expected = model.torn_reads(block).keys()
    expect (seed, reported_tears(block)) == (seed, expected)
    total += expected.size
  }

  expect total > 500
}

test "an exempt reader's torn reads are the model's, and are shown as if it had no such counters" {
  set_time_limit(120s)
  var exposed = 0
  for seed in 0..10_000 {
    (block, plain) = (samples.draw_exempted(seed).block, samples.draw_constrained(seed).block)
    if block == plain { continue }
    expect (seed, reported_tears(block)) == (seed, model.torn_reads(block).keys())
    expect (seed, reported_losses(block)) == (seed, reported_losses(plain))
    for hazard in find(block) {
      :torn_read(torn) = hazard.harm else continue
      var unguarded = copy plain
      unguarded.values[torn.value].counters.retain(
        id => not block.slots[id].exempt.has(torn.reader)
      )
      expect find(unguarded).has(hazard)
    }

    exposed += find(block).size - find(plain).size
  }

  expect exposed > 300
}

test "a layout has the same hazards at any scale" {
  for seed in 0..1000 {
    block = samples.draw(seed).block
    large = samples.scaled(block, 1 << (1 + seed % 22))
    expect (seed, reported_tears(large)) == (seed, reported_tears(block))
    expect (seed, reported_losses(large)) == (seed, reported_losses(block))
  }
}

test "the example for the largest field has only three steps" {
  block = syntax.parse("""
    participant a width 1
    participant b width 8
    field all at 0 size 0x100000000 writer a
    """)

  expect find(block).map(hazard => hazard.steps.size) == [3]
}
