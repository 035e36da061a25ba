// The parts of a block that `fix` has to work around.
import ./span { Span }

// The spans are in order, and no two overlap.
pub type Obstacles { taken: List<Span> }

pub fn Obstacles.new(reserved: [Span]) -> Obstacles { Obstacles { taken: merged(reserved) } }

// If these bytes can't be used, returns a higher offset below which they can't begin either.
pub fn Obstacles.blocked_until(self, bytes: Span) -> Int? {
  first = try @taken.get(@taken.partition_point(taken => taken.end <= bytes.start))
  if first.overlaps(bytes) { first.end } else { none }
}

fn merged(spans: [Span]) -> List<Span> {
  var runs = List<Span>()
  for bytes in spans.sorted_by(bytes => bytes.start) {
    if edit runs.last() is some(run) and run.overlaps(bytes) {
      run = run.joined(bytes)
    } else {
      runs.push(bytes)
    }
  }

  runs
}
