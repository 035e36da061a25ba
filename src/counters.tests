import ./model
import ./samples
import ./syntax

fn expect_models_pieces(block: Layout) {
  found = measure(block).map(
    counter => (
      block.slots[counter.slot].name,
      counter.shortest_piece,
      counter.is_in_one_piece(block),
    )
  )

  expect found == model.counter_pieces(block).map(
    (name, pieces) => (
      copy name,
      pieces.min() else panic("a counter has a piece"),
      pieces.size == 1,
    )
  )
}

// The counter n is written and read at these widths.
fn lone_counter(start: Int, size: Int, writes: Int, reads: Int) -> Layout {
  syntax.parse("""
    participant writer width {writes}
    participant reader width {reads}
    field x at 64 size 32 writer writer
    counter n at {start} size {size} writer writer guards x
    """)
}

test "a counter of any small size, at any offset, is cut as the model cuts it" {
  (writes, reads) = (each(1, 2, 4, 8, 16), each(1, 2, 4, 8, 16))
  for start in 0..16 {
    for size in 1..=24 {
      expect_models_pieces(lone_counter(start, size, writes, reads))
    }
  }
}

test "the counters of a drawn layout are cut as the model cuts them" {
  for seed in 0..2000 {
    expect_models_pieces(samples.scaled(samples.draw(seed).block, 1 << (seed % 3)))
  }
}

test "a counter may fill nearly all of the largest block" {
  block = syntax.parse("""
    participant writer width 0x80000000
    field x at 0 size 1 writer writer
    counter n at 8 size 0xfffffff8 writer writer guards x
    """)

  expect measure(block).map(counter => counter.shortest_piece) == [0x7ffffff8]
}
