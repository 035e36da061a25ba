import ./model
import ./samples
import ./syntax

fn reported_losses(block: Layout) -> List<(Text, Text)> {
  var losses = List<(Text, Text)>()
  for hazard in find(block) {
    if hazard.harm is :lost_update(lost) {
      losses.push((block.slots[lost.undone.slot].name, block.participants[lost.rewriter].name))
    }
  }

  losses.sorted()
}

test "reports each update that the model can lose, once, and no other" {
  var total = 0
  for seed in 0..2000 {
    block = syntax.parse(samples.sample(seed))
    expected = model.lost_updates(block).keys().sorted()
    expect (seed, reported_losses(block)) == (seed, expected)
    total += expected.size
  }

  expect total > 500  // The samples are crowded enough to test something.
}
