// A binary arithmetic coder.
//
// The coded bytes are one big-endian number. Each bit narrows the interval in which that number
// lies: a 0 keeps the lower part, in proportion to its chance, and a 1 keeps the rest. Only 56 bits
// of the interval are held. Once it's narrower than 24 bits, 32 are shifted out at a time, so that
// the branch is seldom taken. The number that's written is the last interval's lower end.
import ./interval { Interval }
import ./machine { Bit, Chance, chance_bits }

const held_bytes = 7
const full_range = 1 << (8 * held_bytes)
const min_range = full_range >> 32

type Range = Int where min_range <= it <= full_range

// Returns how much of the range stands for a 0.
fn zero_part(range: Range, chance_of_zero: Chance) -> Int {
  claim 0 < result < range  // Either bit can always be coded.

  (range >> chance_bits) * Int(chance_of_zero)
}

// `low` may have one bit above the 56, which is a carry into the output.
pub type Encoder { output: List<u8>, low: Int, range: Range }
  // There's never more than one carry, and the output always has room for it.
  claim 0 <= @low and @low + @range <= 2 * full_range
  claim @low + @range <= full_range or big_endian(@output) + 1 < pow256(@output.size)

pub spec fn Encoder.interval(self) -> Interval {
  Interval {
    low: big_endian(@output) * full_range + @low,
    range: @range,
    size: @output.size + held_bytes,
  }
}

pub fn Encoder.new() -> Encoder {
  claim result.interval() == Interval.whole()

  Encoder { output: [], low: 0, range: full_range }
}

pub inline fn Encoder.encode(edit self, bit: Bit, chance_of_zero: Chance) {
  claim never panics
  claim @interval() == (old self).interval().after(bit, chance_of_zero)

  zeros = zero_part(@range, chance_of_zero)
  @low += Int(bit) * zeros
  range = if bit == 0 { zeros } else { @range - zeros }
  if range >= min_range {
    @range = range
  } else {
    @low = shift_out(edit @output, @low)
    @range = range << 32
  }
}

pub fn Encoder.finish(take self) -> List<u8> {
  claim never panics
  claim (old self).interval().is_written_as(result)

  var output = take @output
  low = shift_out(edit output, @low)
  output.extend(u64(low).be_bytes()[1..4])
  output
}

// Moves the upper 32 bits of `low`, and any carry, to the output. Returns the rest, shifted up.
inline fn shift_out(edit output: List<u8>, low: Int) -> Int {
  proved require 0 <= low < 2 * full_range
  proved require low < full_range or big_endian(output) + 1 < pow256(output.size)

  claim never panics
  claim output.size == old output.size + 4 and result == low % min_range * (1 << 32)
  claim big_endian(output) == big_endian(old output) * (1 << 32) + low / min_range
  claim pow256(output.size) == pow256(old output.size) * (1 << 32)

  if low >= full_range { add_carry(edit output) }
  output.put_be32(u32.wrap(low / min_range))
  (low % min_range) << 32
}

// Adds one to a big-endian number.
fn add_carry(edit number: [u8]) {
  proved require big_endian(number) + 1 < pow256(number.size)

  claim never panics
  claim big_endian(number) == big_endian(old number) + 1

  for index in reverse 0..number.size {
    // The carry has run through bytes that were all ones.
    invariant every at in index..number.size { number[at] == 0 and (old number)[at] == 255 }

    number[index] = number[index] +% 1
    if number[index] != 0 {
      proof carry_stops(old number, number, index)
      return
    }
  }

  proof all_ones_is_largest(old number)
  panic("the interval never leaves the one that it started as")
}

proof fn carry_stops(before: [u8], after: [u8], index: Int) {
  require 0 <= index < before.size and after.size == before.size
  require after[..index] == before[..index] and after[index] == before[index] + 1
  require every at in index + 1..before.size { after[at] == 0 and before[at] == 255 }
  decreases before.size

  claim big_endian(after) == big_endian(before) + 1

  last = before.size - 1
  if index < last { carry_stops(before[..last], after[..last], index) }
}

proof fn all_ones_is_largest(number: [u8]) {
  require every byte in number { byte == 255 }

  claim big_endian(number) + 1 == pow256(number.size)
}

// An encoder for bits that are all 0. The interval's lower end stays at 0, so all that there is to
// find out is how many words are shifted out.
pub type ZerosEncoder { output: List<u8>, range: Range }
  claim @output.size >= held_bytes and every byte in @output { byte == 0 }

pub spec fn ZerosEncoder.interval(self) -> Interval {
  Interval { low: 0, range: @range, size: @output.size }
}

pub fn ZerosEncoder.new() -> ZerosEncoder {
  claim result.interval() == Interval.whole()

  ZerosEncoder { output: List.filled(held_bytes, u8(0)), range: full_range }
}

pub inline fn ZerosEncoder.encode(edit self, chance_of_zero: Chance) {
  claim @interval() == (old self).interval().after(0, chance_of_zero)

  range = zero_part(@range, chance_of_zero)
  if range >= min_range {
    @range = range
  } else {
    @output.put_be32(0)
    @range = range << 32
  }
}

pub fn ZerosEncoder.finish(take self) -> List<u8> {
  claim (old self).interval().is_written_as(result)

  proof zeros_are_zero(@output)
  take @output
}

pub proof fn zeros_are_zero(bytes: [u8]) {
  claim (big_endian(bytes) == 0) == every byte in bytes { byte == 0 }
}

// `offset` is how far the number is above the interval's lower end.
pub type Decoder { pub readonly input: [u8], position: Size, offset: Int, range: Range }
  claim 0 <= @offset < @range and held_bytes <= @position <= @input.size

pub spec fn Decoder.interval(self) -> Interval {
  Interval { low: big_endian(@input[..@position]) - @offset, range: @range, size: @position }
}

pub type Exhausted {}

pub fn Decoder.new(input: [u8]) -> Decoder fails Exhausted {
  claim never panics
  claim succeeds == Interval.whole().holds(input)
  claim if succeeds {
    result.input == input and result.interval() == Interval.whole()
  }

  if input.size < held_bytes { fail Exhausted {} }
  offset = Int(input.load_be32(0)) * min_range + Int(input.load_be32(3)) % min_range
  Decoder { input, position: held_bytes, offset, range: full_range }
}

// This branches on the bit on purpose. The processor then guesses it, and starts to load the states
// that follow, which is faster than waiting to be sure.
pub inline fn Decoder.decode(edit self, chance_of_zero: Chance, on_bit: fn(Bit)) fails Exhausted {
  spec before = (old self).interval()
  spec bit = Int(before.offset_of(old @input) >= before.zero_part(chance_of_zero))
  claim @input == old @input and succeeds == before.after(bit, chance_of_zero).holds(@input)
  claim if succeeds { @interval() == before.after(bit, chance_of_zero) }

  zeros = zero_part(@range, chance_of_zero)
  if @offset < zeros {
    @narrow(@offset, zeros)
    on_bit(0)
  } else {
    @narrow(@offset - zeros, @range - zeros)
    on_bit(1)
  }
}

inline fn Decoder.narrow(edit self, offset: Int, range: Int) fails Exhausted {
  proved require 0 <= offset < range <= @range

  spec part = (old self).interval().part(old @offset - offset, range)
  claim @input == old @input and succeeds == part.holds(@input)
  claim if succeeds { @interval() == part }

  if range >= min_range {
    (@offset, @range) = (offset, range)
  } else {
    word = @input.be32(@position) else fail Exhausted {}
    @position += 4
    (@offset, @range) = ((offset << 32) + Int(word), range << 32)
  }
}

// Whether the input is exactly what an encoder writes for the bits that were decoded.
pub fn Decoder.is_at_end(self) -> Bool {
  claim result == @interval().is_written_as(@input)

  @position == @input.size and @offset == 0
}
