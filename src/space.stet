// Hands out room in a block, so that no writer's unit holds another writer's bytes.
import sorted { SortedMap }
import ./layout { Layout, ParticipantId, Slot }
import ./obstacles { Obstacles }
import ./span { Span, Width }

pub data Writer { id: ParticipantId, width: Width }

pub data Request { writer: Writer, size: Int, alignment: Int } where size >= 1, alignment >= 1

pub data Tenant { writer: Writer, bytes: Span }

pub fn writer_of(block: Layout, id: ParticipantId) -> Writer {
  Writer { id, width: block.participants[id].write_width }
}

pub fn tenant_of(block: Layout, slot: Slot) -> Tenant {
  Tenant { writer: writer_of(block, slot.writer), bytes: slot.bytes }
}

// Tenants are linked in order of offset, after a first node that has none.
type Node { tenant: Tenant?, next: Size? }

pub type Space {
  obstacles: Obstacles,
  nodes: List<Node> = [Node { tenant: none, next: none }],
  last: Size = 0,

  // Gaps only shrink, so a search goes on from where the last one for the same request ended.
  resume_at: Map<Request, Size> = Map(),
}

pub fn Space.new(take obstacles: Obstacles) -> Space { Space { obstacles } }

// Takes bytes that are past all others, unless that would put two writers in one unit. They
// have to be clear of the obstacles already.
pub fn Space.keep(edit self, tenant: Tenant) -> Bool {
  if not can_follow(@nodes[@last].tenant, tenant) { return false }
  @link(@last, tenant)
  true
}

// Takes the lowest bytes that suit the request, and returns their offset.
pub fn Space.allocate(edit self, request: Request) -> Int {
  claim result % request.alignment == 0

  var at = @resume_at.get(request) else 0, least = 0
  loop {
    start = max(least, first_free(@nodes[at].tenant, request.writer)).round_up(request.alignment)
    tenant = Tenant { writer: request.writer, bytes: Span { start, end: start + request.size } }

    // This is the hottest loop, and calling `can_follow` here slows it by a quarter.
    if @nodes[at].next is some(next)
        and @nodes[next].tenant is some(after)
        and after.bytes.start < first_free(tenant, after.writer) {
      at = next
      continue
    }

    if @obstacles.blocked_until(tenant) is some(end) {
      least = end
      continue
    }

    @link(at, tenant)
    @resume_at[request] = at
    return start
  }
}

// Whether one more tenant can join these, which are keyed by offset and share no unit.
pub fn fits_among(tenants: SortedMap<Int, Tenant>, tenant: Tenant) -> Bool {
  start = tenant.bytes.start
  before = tenants.iter().less_than(start).descending().first()?.value
  if not can_follow(before, tenant) { return false }
  after = tenants.iter().greater_than(start).first()?.value else return true
  can_follow(tenant, after)
}

// Whether a tenant is far enough past another that they put no two writers in one unit.
pub fn can_follow(before: Tenant?, tenant: Tenant) -> Bool {
  tenant.bytes.start >= first_free(before, tenant.writer)
}

// Returns the lowest offset that a writer may use after a tenant. Widths are powers of two, so a
// boundary of the wider unit is also one of the narrower.
fn first_free(before: Tenant?, writer: Writer) -> Int {
  tenant = before else return 0
  if tenant.writer == writer { return tenant.bytes.end }
  tenant.bytes.end.round_up(max(tenant.writer.width, writer.width))
}

fn Space.link(edit self, after: Size, tenant: Tenant) {
  added = @nodes.size
  @nodes.push(Node { tenant, next: @nodes[after].next })
  @nodes[after].next = added
  if after == @last { @last = added }
}
