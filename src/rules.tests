import ./model
import ./samples
import ./syntax

test "writers are separate exactly if the model can't lose an update" {
  for seed in 0..2000 {
    block = samples.draw(seed).block
    expect (seed, separates_writers(block)) == (seed, model.lost_updates(block).is_empty())
  }
}

const pair = """
  participant a read 8 write 4
  participant b read 2 write 8
  field x at 0 size 2 writer a readers a
  field y at 8 size 2 writer a readers a
  group both fields x y

  """

test "slots may touch, but not overlap" {
  var block = syntax.parse(pair)
  block.slots[1].bytes = Span { start: 2, end: 4 }
  expect separates_slots(block)
  block.slots[1].bytes = Span { start: 1, end: 3 }
  expect not separates_slots(block)
}

test "a group needs a guard if it has more bytes than its writer or a reader can access" {
  expect guards_wide_values(syntax.parse(pair))
  for wide in [pair.replace("size 2", "size 3"), pair.replace("readers a", "readers b")] {
    expect not guards_wide_values(syntax.parse(wide))
    expect guards_wide_values(syntax.parse(wide + "counter n at 4 size 1 writer a guards both"))
  }
}
