// Decides which bundles stay where they are, and moves the others to the lowest free bytes.
import sorted { SortedMap }
import ./bundles { Bundle }
import ./layout { Layout, SlotId }
import ./obstacles { Obstacles }
import ./rules
import ./space { Request, Space, Tenant }
import ./span { Span }

// The bundles that may stay, by their positions in the list of them. Those that wait for another
// are in order of precedence.
type Contenders { unopposed: List<Size> = [], waiting: List<Size> = [] }

// A bundle that waits for another, which comes before its slot at `offset` in one unit.
type Rival { bundle: Size, offset: Int }

// Returns the block with its new offsets, and the room that's left in it.
pub fn apply(
  block: Layout,
  gathered: [Bundle],
  obstacles: Obstacles,
  move_all: Bool,
) -> (Layout, Space) {
  claim rules.keeps_layout(block, result.0)
  claim result.0.slots.size == block.slots.size and result.0.values == block.values

  contenders = if move_all { Contenders {} } else { find_contenders(block, gathered, obstacles) }
  staying = choose_staying(block, gathered, contenders)
  var moved = copy block, room = Space(obstacles)
  for tenant in tenants_of(block, gathered, staying).sorted_by(tenant => tenant.bytes.start) {
    if not room.keep(tenant) { panic("the slots that stay share no unit") }
  }

  for at in placing_order(block, gathered, staying) {
    bundle = gathered[at]
    writer = space.writer_of(block, bundle.writer)
    base = room.allocate(Request { writer, size: bundle.size, alignment: bundle.alignment })
    for member in bundle.members {
      start = base + member.offset
      edit bytes = moved.slots[member.slot].bytes
      bytes = Span { start, end: start + bytes.size() }
    }
  }

  (moved, room)
}

// Of two writers in a unit, the one at the higher offset waits for the other, which may yet have to
// leave because of another of its slots.
fn find_contenders(block: Layout, gathered: [Bundle], obstacles: Obstacles) -> Contenders {
  var bundle_of = SideTable<SlotId, Size?>.filled(block.slots, none), candidates = List<Size>()
  for at, bundle in gathered {
    if not may_stay(block, bundle, obstacles) { continue }
    candidates.push(at)
    for member in bundle.members { bundle_of[member.slot] = at }
  }

  var waits = List.filled(gathered.size, false)
  var rivals_of = List.filled(gathered.size, List<Rival>())
  var ahead: (Size, Tenant)? = none
  for id in block.slots_by_offset() {
    at = bundle_of[id] else continue
    if waits[at] { continue }
    tenant = space.tenant_of(block, block.slots[id])
    if ahead is some((holder, before)) and not space.can_follow(before, tenant) {
      waits[at] = true
      rivals_of[holder].push(Rival { bundle: at, offset: tenant.bytes.start })
    } else {
      ahead = (at, tenant)
    }
  }

  unopposed = candidates.filter(at => not waits[at])
  Contenders { waiting: line_up(unopposed, rivals_of), unopposed }
}

// A pinned slot drives other writers out of its unit.
fn may_stay(block: Layout, bundle: Bundle, obstacles: Obstacles) -> Bool {
  not bundle.must_move
    and bundle.members.all(
      member => obstacles.blocked_until(space.tenant_of(block, block.slots[member.slot])) is none
    )
}

// The rivals of the unopposed bundles have to move. This lists their rivals, then the rivals of
// those, and so on, so each comes after the one that it waits for.
fn line_up(unopposed: [Size], rivals_of: [List<Rival>]) -> List<Size> {
  beaten = unopposed.flat_map(at => rivals_of[at])
  var line = List<Size>(), round = beaten.flat_map(rival => rivals_of[rival.bundle])
  while not round.is_empty() {
    round.sort_by(rival => rival.offset)
    for rival in round { line.push(rival.bundle) }
    round = round.flat_map(rival => rivals_of[rival.bundle])
  }

  line
}

// Lists the contenders that stay. One that waits does, unless another that stays is in its way.
fn choose_staying(block: Layout, gathered: [Bundle], contenders: Contenders) -> List<Size> {
  if contenders.waiting.is_empty() { return contenders.unopposed }
  var staying = copy contenders.unopposed, by_offset = SortedMap<Int, Tenant>()
  for tenant in tenants_of(block, gathered, staying) {
    _ = by_offset.put(tenant.bytes.start, tenant)
  }

  for at in contenders.waiting {
    tenants = tenants_of(block, gathered, [at])
    if not tenants.all(tenant => space.fits_among(by_offset, tenant)) { continue }
    staying.push(at)
    for tenant in tenants { _ = by_offset.put(tenant.bytes.start, tenant) }
  }

  staying
}

fn tenants_of(block: Layout, gathered: [Bundle], chosen: [Size]) -> List<Tenant> {
  var tenants = List<Tenant>()
  for at in chosen {
    for member in gathered[at].members {
      tenants.push(space.tenant_of(block, block.slots[member.slot]))
    }
  }

  tenants
}

// Lists the bundles that move. Each writer's go together, so that they fill its units, and wider
// writers go first.
fn placing_order(block: Layout, gathered: [Bundle], staying: [Size]) -> List<Size> {
  var stays = List.filled(gathered.size, false)
  for at in staying { stays[at] = true }
  var moving = List.filled_by(gathered.size, at => Size(at)).filter(at => not stays[at])
  moving.sort_by(at => {
    bundle = gathered[at]
    (-space.writer_of(block, bundle.writer).width, bundle.writer, -bundle.priority, -bundle.size)
  })

  moving
}
