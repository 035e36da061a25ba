// The parts of a block that `fix` has to work around.
import ./layout { ParticipantId }
import ./space { Tenant }
import ./span { Span, unit_at }

// Bytes that only one writer may use, or that nobody may.
type Zone { bytes: Span, owner: ParticipantId? }

// Each list is in order, and no two of its zones overlap.
pub type Obstacles {
  taken: List<Zone>,      // reserved and pinned bytes
  rewritten: List<Zone>,  // the units that are written to change something that's pinned
}

// Pinned slots may share a unit, which then has room for nobody else.
pub fn Obstacles.new(reserved: [Span], pinned: [Tenant]) -> Obstacles {
  var taken = reserved.map(bytes => Zone { bytes, owner: none }), rewritten = List<Zone>()
  for tenant in pinned {
    taken.push(Zone { bytes: tenant.bytes, owner: none })

    // Only a slot's first and last units have room for a neighbor.
    for address in [tenant.bytes.start, tenant.bytes.end - 1] {
      rewritten.push(Zone { bytes: unit_at(address, tenant.writer.width), owner: tenant.writer.id })
    }
  }

  Obstacles { taken: merged(taken), rewritten: merged(rewritten) }
}

// If the tenant can't be where it is, returns the next offset that's worth trying.
pub fn Obstacles.blocked_until(self, tenant: Tenant) -> Int? {
  (id, width) = (tenant.writer.id, tenant.writer.width)
  if end_of_clash(@taken, tenant.bytes, id) is some(end) { return end }
  end_of_clash(@rewritten, tenant.bytes.units(width), id).map(end => end.round_up(width))
}

// Returns the end of the first zone that has some of these bytes, and isn't the writer's own.
fn end_of_clash(zones: [Zone], bytes: Span, writer: ParticipantId) -> Int? {
  for zone in zones[zones.partition_point(zone => zone.bytes.end <= bytes.start)..] {
    if zone.bytes.start >= bytes.end { break }
    if zone.owner != writer { return zone.bytes.end }
  }

  none
}

fn merged(zones: [Zone]) -> List<Zone> {
  var runs = List<Zone>()
  for zone in zones.sorted_by(zone => zone.bytes.start) {
    if edit runs.last() is some(run) and run.bytes.overlaps(zone.bytes) {
      run.bytes = run.bytes.joined(zone.bytes)
      if run.owner != zone.owner { run.owner = none }
    } else {
      runs.push(zone)
    }
  }

  runs
}
