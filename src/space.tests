import ./syntax

type Small = Int where 0 <= it <= 3
type Ask { writer: Small, size: Small, alignment: Small }

// Writer n is 2^n bytes wide.
fn writer(n: Small) -> Writer {
  block = syntax.parse(["a", "b", "c", "d"].map(name => "participant {name} width 1").join("\n"))
  Writer { id: ParticipantId.at(block.participants, n), width: 1 << n }
}

fn is_free(taken: Map<Int, Writer>, who: Writer, start: Int, size: Int) -> Bool {
  for byte in start..start + size {
    for other, owner in taken {
      shares_unit =
        byte / who.width == other / who.width or byte / owner.width == other / owner.width
      if byte == other or (owner != who and shares_unit) { return false }
    }
  }

  true
}

test "keeps and allocates as a search of every byte would" (kept: [Ask; 5], asked: [Ask; 12]) {
  var space = Space(Obstacles([], [])), taken = Map<Int, Writer>(), offset = 0
  for ask in kept {
    who = writer(ask.writer)
    bytes = Span {
      start: offset + 3 * ask.alignment,
      end: offset + 3 * ask.alignment + ask.size + 1,
    }

    offset = bytes.end
    is_kept = space.keep(Tenant { writer: who, bytes })
    expect is_kept == is_free(taken, who, bytes.start, bytes.size())
    if is_kept {
      for byte in bytes.start..bytes.end { taken[byte] = who }
    }
  }

  for ask in asked {
    request = Request {
      writer: writer(ask.writer),
      size: ask.size + 1,
      alignment: 1 << ask.alignment,
    }

    var start = 0
    while not is_free(taken, request.writer, start, request.size) { start += request.alignment }
    expect space.allocate(request) == start
    for byte in start..start + request.size { taken[byte] = request.writer }
  }
}

type Offset = Int where 0 <= it <= 40

test "allocates around reserved and pinned bytes as a search of every byte would" (
  gaps: [(Offset, Small); 6],
  held: List<Ask>,
  asked: [Ask; 12],
) {
  reserved = gaps.map(((start, size)) => Span { start, end: start + 2 * size + 1 })

  // Pinned slots of different writers often share a unit here.
  var pinned = List<Tenant>(), taken = Map<Int, Writer>(), offset = 0
  for ask in held.first_items(6) {
    bytes = Span {
      start: offset + 2 * ask.alignment,
      end: offset + 2 * ask.alignment + 3 * ask.size + 1,
    }

    offset = bytes.end
    pinned.push(Tenant { writer: writer(ask.writer), bytes })
    for byte in bytes.start..bytes.end { taken[byte] = writer(ask.writer) }
  }

  var space = Space(Obstacles(reserved, pinned))
  for ask in asked {
    (who, size, alignment) = (writer(ask.writer), ask.size + 1, 1 << ask.alignment)
    var start = 0
    while not is_free(taken, who, start, size)
        or reserved.any(bytes => bytes.start < start + size and start < bytes.end) {
      start += alignment
    }

    expect space.allocate(Request { writer: who, size, alignment }) == start
    for byte in start..start + size { taken[byte] = who }
  }
}
