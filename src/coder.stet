// A binary arithmetic coder.
//
// The coded bytes are one big-endian number. Each bit narrows the interval in which that number
// lies: a 0 keeps the lower part, in proportion to its chance, and a 1 keeps the rest. Only 56 bits
// of the interval are held. Once it's narrower than 24 bits, 32 are shifted out at a time, so that
// the branch is seldom taken. The number that's written is the last interval's lower end.
import ./machine { Bit, Chance, chance_bits }

const held_bytes = 7
const full_range = 1 << (8 * held_bytes)
const min_range = full_range >> 32

type Range = Int where min_range <= it <= full_range

// Returns how much of the range stands for a 0.
fn zero_part(range: Range, chance_of_zero: Chance) -> Int {
  claim 0 < result < range  // Either bit can always be coded.

  (range >> chance_bits) * Int(chance_of_zero)
}

// `low` may have one bit above the 56, which is a carry into the output.
pub type Encoder { output: List<u8>, low: Int, range: Range }

pub fn Encoder.new() -> Encoder { Encoder { output: [], low: 0, range: full_range } }

pub inline fn Encoder.encode(edit self, bit: Bit, chance_of_zero: Chance) {
  zeros = zero_part(@range, chance_of_zero)
  @low += Int(bit) * zeros
  range = if bit == 0 { zeros } else { @range - zeros }
  if range >= min_range {
    @range = range
  } else {
    @shift_out()
    @range = range << 32
  }
}

pub fn Encoder.finish(take self) -> List<u8> {
  @shift_out()
  @output.extend(u64(@low).be_bytes()[1..4])
  take @output
}

inline fn Encoder.shift_out(edit self) {
  if @low >= full_range { add_carry(edit @output) }
  @output.put_be32(u32.wrap(@low / min_range))
  @low = (@low % min_range) << 32
}

// Adds one to a big-endian number.
fn add_carry(edit number: [u8]) {
  for index in reverse 0..number.size {
    number[index] = number[index] +% 1
    if number[index] != 0 { return }
  }

  panic("the interval never leaves the one that it started as")
}

// An encoder for bits that are all 0. The interval's lower end stays at 0, so all that there is to
// find out is how many words are shifted out.
pub type ZerosEncoder { output: List<u8>, range: Range }

pub fn ZerosEncoder.new() -> ZerosEncoder {
  ZerosEncoder { output: List.filled(held_bytes, u8(0)), range: full_range }
}

pub inline fn ZerosEncoder.encode(edit self, chance_of_zero: Chance) {
  range = zero_part(@range, chance_of_zero)
  if range >= min_range {
    @range = range
  } else {
    @output.put_be32(0)
    @range = range << 32
  }
}

pub fn ZerosEncoder.finish(take self) -> List<u8> { take @output }

// `offset` is how far the number is above the interval's lower end.
pub type Decoder { input: [u8], position: Size, offset: Int, range: Range }
  claim 0 <= @offset < @range

pub type Exhausted {}

pub fn Decoder.new(input: [u8]) -> Decoder fails Exhausted {
  claim never panics

  if input.size < held_bytes { fail Exhausted {} }
  offset = Int(input.load_be32(0)) * min_range + Int(input.load_be32(3)) % min_range
  Decoder { input, position: held_bytes, offset, range: full_range }
}

// This branches on the bit on purpose. The processor then guesses it, and starts to load the states
// that follow, which is faster than waiting to be sure.
pub inline fn Decoder.decode(edit self, chance_of_zero: Chance, on_bit: fn(Bit)) fails Exhausted {
  zeros = zero_part(@range, chance_of_zero)
  if @offset < zeros {
    @narrow(@offset, zeros)
    on_bit(0)
  } else {
    @narrow(@offset - zeros, @range - zeros)
    on_bit(1)
  }
}

inline fn Decoder.narrow(edit self, offset: Int, range: Int) fails Exhausted {
  proved require 0 <= offset < range <= full_range

  if range >= min_range {
    (@offset, @range) = (offset, range)
  } else {
    word = @input.be32(@position) else fail Exhausted {}
    @position += 4
    (@offset, @range) = ((offset << 32) + Int(word), range << 32)
  }
}

// Whether the input is exactly what an encoder writes for the bits that were decoded.
pub fn Decoder.is_at_end(self) -> Bool { @position == @input.size and @offset == 0 }
