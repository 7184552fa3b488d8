// What the arithmetic coder has to do, in numbers of any size. This is never built: coder.stet is
// proved to follow it, and shares none of its code or constants.

// The numbers of `size` bytes from `low` up to, but not including, `low + range`.
pub spec data Interval { low: Int, range: Int, size: Int }
  where 1 << 24 <= range <= 1 << 56 and size >= 7

pub spec fn Interval.whole() -> Interval { Interval { low: 0, range: 1 << 56, size: 7 } }

// The clamp only gives this a value for the chances that never occur.
pub spec fn Interval.zero_part(self, chance: Int) -> Int {
  claim 0 < result < @range

  @range / 65_536 * max(1, min(chance, 65_535))
}

// Keeps a part, and takes in four more bytes if that's narrow.
pub spec fn Interval.part(self, offset: Int, range: Int) -> Interval {
  require 0 < range <= @range

  if range >= 1 << 24 {
    Interval { low: @low + offset, range, size: @size }
  } else {
    Interval { low: (@low + offset) * (1 << 32), range: range * (1 << 32), size: @size + 4 }
  }
}

pub spec fn Interval.after(self, bit: Int, chance: Int) -> Interval {
  zeros = @zero_part(chance)
  if bit == 0 { @part(0, zeros) } else { @part(zeros, @range - zeros) }
}

// Returns how far above the lower end the bytes' beginning is.
pub spec fn Interval.offset_of(self, bytes: [u8]) -> Int {
  require @size <= bytes.size

  big_endian(bytes[..@size]) - @low
}

pub spec fn Interval.holds(self, bytes: [u8]) -> Bool {
  @size <= bytes.size and 0 <= @offset_of(bytes) < @range
}

pub spec fn Interval.is_written_as(self, bytes: [u8]) -> Bool {
  bytes.size == @size and big_endian(bytes) == @low
}

// A bit's interval lies inside the one before it, and on that bit's side. So the bytes tell the
// bit.
pub proof fn bytes_tell_the_bit(interval: Interval, bit: Int, chance: Int, bytes: [u8]) {
  require interval.after(bit, chance).holds(bytes)

  claim interval.holds(bytes)
  claim (interval.offset_of(bytes) < interval.zero_part(chance)) == (bit == 0)
}
