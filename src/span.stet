// Ranges of bytes, and the aligned units in which a participant accesses them.

// The most that a number in a layout may be. It keeps all sums of them far from overflow.
pub const max_bytes = 1 << 32

// How many bytes one access moves. An access starts at a multiple of its width.
pub type Width = Int where 1 <= it <= max_bytes and it.is_power_of_two()

// The bytes from `start` up to, but not including, `end`.
pub data Span { start: Int, end: Int } where 0 <= start < end

pub fn Span.size(self) -> Int { @end - @start }

pub fn Span.has(self, byte: Int) -> Bool { @start <= byte < @end }

pub fn Span.overlaps(self, other: Span) -> Bool { @start < other.end and other.start < @end }

// Returns the smallest span that has both.
pub fn Span.joined(self, other: Span) -> Span {
  Span { start: min(@start, other.start), end: max(@end, other.end) }
}

// Returns all the bytes that accesses of this width touch in order to reach these.
pub fn Span.units(self, width: Width) -> Span {
  claim result.start % width == 0 and result.end % width == 0
  claim result.start <= @start < result.start + width
  claim result.end - width < @end <= result.end

  Span { start: @start - @start % width, end: @end.round_up(width) }
}

// Whether a single access of this width reaches all of the bytes.
pub fn Span.is_one_access(self, width: Width) -> Bool { @start / width == (@end - 1) / width }

// Returns the unit of this width that a byte is in.
pub fn unit_at(byte: Int, width: Width) -> Span {
  require byte >= 0
  claim result.has(byte) and result.start % width == 0 and result.end == result.start + width

  start = byte - byte % width
  Span { start, end: start + width }
}

Span is Shown {
  fn text(self) -> Text {
    if @size() == 1 { "byte {@start}" } else { "bytes {@start}-{@end - 1}" }
  }
}

expect Span { start: 3, end: 5 }.units(4) == Span { start: 0, end: 8 }
expect Span { start: 4, end: 8 }.units(4) == Span { start: 4, end: 8 }
expect Span { start: 4, end: 8 }.is_one_access(4)
expect not Span { start: 3, end: 5 }.is_one_access(4)
expect unit_at(7, 2) == Span { start: 6, end: 8 }
expect Span { start: 3, end: 5 }.text() == "bytes 3-4" and unit_at(3, 1).text() == "byte 3"
