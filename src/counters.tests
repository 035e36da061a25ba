import ./model
import ./samples
import ./syntax

fn expect_models_pieces(block: Layout) {
  found = measure(block).map(
    counter => (
      block.slots[counter.slot].name,
      counter.shortest_piece,
      counter.is_in_one_piece(block),
    )
  )

  expect found == model.counter_pieces(block).map(
    (name, pieces) => (
      copy name,
      pieces.min() else panic("a counter has a piece"),
      pieces.size == 1,
    )
  )
}

// The counter n is written and read at these widths.
fn lone_counter(start: Int, size: Int, writes: Int, reads: Int) -> Layout {
  syntax.parse("""
    participant writer width {writes}
    participant reader width {reads}
    field x at 64 size 32 writer writer
    counter n at {start} size {size} writer writer guards x
    """)
}

test "a counter of any small size, at any offset, is cut as the model cuts it" {
  (writes, reads) = (each(1, 2, 4, 8, 16), each(1, 2, 4, 8, 16))
  for start in 0..16 {
    for size in 1..=24 {
      expect_models_pieces(lone_counter(start, size, writes, reads))
    }
  }
}

test "the counters of a drawn layout are cut as the model cuts them" {
  for seed in 0..2000 {
    expect_models_pieces(samples.scaled(samples.draw(seed).block, 1 << (seed % 3)))
  }
}

test "a counter may fill nearly all of the largest block" {
  block = syntax.parse("""
    participant writer width 0x80000000
    field x at 0 size 1 writer writer
    counter n at 8 size 0xfffffff8 writer writer guards x
    """)

  expect measure(block).map(counter => counter.shortest_piece) == [0x7ffffff8]
}

// The rest of this file races a reader against a counter that carries and wraps. Its bytes have two
// bits, so that every count can be tried, and n of them repeat after 4^n / 2 updates.
const byte_values = 4

// The positions in memory that one access reaches. A value's two halves follow the counter's bytes.
type Access = List<Int>

type Race { size: Int, writes: List<Access>, reads: List<Access>, is_big_endian: Bool }

fn accesses(start: Int, size: Int, width: Int, is_descending: Bool) -> List<Access> {
  units = List.filled_by(size, at => at).group_by(at => (start + at) / width).values()
  if is_descending { units.reversed() } else { units }
}

fn Race.bytes_of(self, count: Int) -> List<Int> {
  bytes = List.filled_by(@size, at => count / byte_values.pow(at) % byte_values)
  if @is_big_endian { bytes.reversed() } else { bytes }
}

// Returns the memory at first, and after each of the writer's accesses. An update flips each half.
fn Race.history(self, first_count: Int, updates: Int) -> List<List<Int>> {
  var memory = @bytes_of(first_count) + [0, 0]
  var history: List<List<Int>> = [memory]
  for count in first_count + 1..=first_count + 2 * updates {
    bytes = @bytes_of(count)
    for access in @writes {
      for at in access { memory[at] = bytes[at] }
      history.push(memory)
    }

    if count % 2 == 0 { continue }
    for half in @size..@size + 2 {
      memory[half] = 1 - memory[half]
      history.push(memory)
    }
  }

  history
}

// Whether the reader would still keep what it has seen, and that can still turn out to be torn.
fn Race.may_keep_torn(self, seen: [Int]) -> Bool {
  if seen.size < @size + 2 { return true }
  lowest = @reads.flat_map(access => access).find(if @is_big_endian { @size - 1 } else { 0 })
  seen[lowest else panic("every byte is read")] % 2 == 0
    and seen[@size] != seen[@size + 1]
    and seen[@size + 2..] == seen[..seen.size - @size - 2]
}

// Tries each of the reader's accesses at each moment, in a read that begins by the end of the first
// update. Of two reads that have seen the same, the earlier can do all that the later can.
fn Race.can_tear(self, updates: Int) -> Bool {
  halves: List<Access> = [[@size], [@size + 1]]
  for first_count in 0..byte_values.pow(@size) by 2 {
    history = @history(first_count, updates)
    var earliest = Map<List<Int>, Int>.of_pairs([([], 0)])
    for step, access in @reads + halves + @reads {
      var next = Map<List<Int>, Int>()
      for before, from in earliest {
        for time in from..if step == 0 { 2 * @writes.size + 3 } else { history.size } {
          seen = before + access.map(at => history[time][at])
          if @may_keep_torn(seen) { next[seen] = min(time, next.get(seen) else time) }
        }
      }

      earliest = next
    }

    if not earliest.is_empty() { return true }
  }

  false
}

test "no torn value gets past a counter in fewer updates than its limit, in any order of bytes" {
  set_time_limit(120s)
  var tried = Set<(Int, Race)>()
  for (writes, reads) in [1, 2, 4].flat_map(writes => [(writes, 1), (writes, 2), (writes, 4)]) {
    for (start, size) in List.filled_by(16, at => (at / 4, 1 + at % 4)) {
      piece = measure(lone_counter(start, size, writes, reads))[0].shortest_piece
      for order in 0..8 {
        tried.add(
          (
            piece,
            Race {
              size,
              writes: accesses(start, size, writes, order % 2 == 1),
              reads: accesses(start, size, reads, order / 2 % 2 == 1),
              is_big_endian: order >= 4,
            },
          )
        )
      }
    }
  }

  for (piece, race) in tried {
    limit = byte_values.pow(piece) / 2
    expect not race.can_tear(limit - 1)
    if piece == race.size { expect race.can_tear(limit) }
  }
}

test "a counter that's read a byte at a time does let a torn value past long before it wraps" {
  race = Race { size: 4, writes: [[0, 1, 2, 3]], reads: [[3], [2], [1], [0]], is_big_endian: false }
  expect race.can_tear(byte_values / 2)
}
