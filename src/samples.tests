// Makes small, crowded layout files for the tests.
import random

// Has three participants and up to six fields. Groups may overlap and have several writers, and
// counters may be misaligned or guard only one writer's part.
pub fn sample(seed: Int) -> Text {
  var rng = random.new(seed), text = "", offset = 0
  for p in 0..3 {
    reads = 1 << rng.below(4)
    writes = if rng.chance(0.6) { reads } else { 1 << rng.below(4) }
    text.add("participant p{p} read {reads} write {writes}\n")
  }

  var writers = List<Int>(), writer = 0
  for f in 0..rng.between(1, 6) {
    if rng.chance(0.4) { writer = rng.below(3) }
    offset = next_offset(edit rng, offset)
    size = if rng.chance(0.6) { rng.between(1, 2) } else { rng.between(1, 5) }
    readers: Text = if rng.chance(0.5) { " readers p{rng.below(3)}" } else { "" }
    text.add("field f{f} at {offset} size {size} writer p{writer}{readers}\n")
    writers.push(writer)
    offset += size
  }

  var values = List<(Text, List<Int>)>()
  for g in 0..rng.below(4) {
    members = rng.sample(List.filled_by(writers.size, f => f), rng.between(1, 3))
    text.add("group g{g} fields {members.map(f => "f{f}").join(" ")}\n")
    values.push(("g{g}", members))
  }

  for f in 0..writers.size {
    if not values.any(((_, members)) => members.has(f)) { values.push(("f{f}", [f])) }
  }

  for (name, members) in values {
    for p in 0..3 {
      if not members.any(f => writers[f] == p) or rng.chance(0.8) { continue }
      offset = next_offset(edit rng, offset)
      size = rng.between(1, 4)
      text.add("counter {name}_p{p} at {offset} size {size} writer p{p} guards {name}\n")
      offset += size
    }
  }

  text
}

fn next_offset(edit rng: random.Rng, offset: Int) -> Int { offset.round_up(1 << rng.below(4)) }
