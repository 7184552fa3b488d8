// What coding one window has to do: the model and the interval, taken through its bits together.
// This is never built.
import ./interval { Interval, bytes_tell_the_bit }
import ./model { Model }

// A byte's highest bit comes first.
pub spec fn bit_of(byte: u8, place: Int) -> Int {
  require 0 <= place < 8

  claim 0 <= result <= 1

  (byte >> (7 - place)) & 1
}

// Returns the number that a byte's first bits make.
pub spec fn first_bits(byte: u8, count: Int) -> Int {
  opaque

  require 0 <= count <= 8

  claim 0 <= result < 1 << count
  claim if count == 8 { result == byte }

  Int(byte) >> (8 - count)
}

pub proof fn one_more_bit(byte: u8, count: Int) {
  require 0 <= count < 8

  claim first_bits(byte, count + 1) == 2 * first_bits(byte, count) + bit_of(byte, count)
}

pub spec fn bit_at(bytes: [u8], position: Int) -> Int {
  claim 0 <= result <= 1

  if 0 <= position < 8 * bytes.size { bit_of(bytes[position / 8], position % 8) } else { 0 }
}

pub spec fn model_after(start: Model, bytes: [u8], bits: Int) -> Model {
  decreases bits

  // The settings never change, and a full machine stays full.
  claim result == Model { ..start, nodes: result.nodes, current: result.current }
  claim result.nodes.size >= start.nodes.size

  if bits <= 0 {
    start
  } else {
    model_after(start, bytes, bits - 1).after(bit_at(bytes, bits - 1))
  }
}

pub spec fn interval_after(start: Model, bytes: [u8], bits: Int) -> Interval {
  decreases bits

  if bits <= 0 { return Interval.whole() }
  chance = model_after(start, bytes, bits - 1).predict()
  interval_after(start, bytes, bits - 1).after(bit_at(bytes, bits - 1), chance)
}

// Returns the model once it has seen the whole window.
pub spec fn learned(start: Model, bytes: [u8]) -> Model {
  model_after(start, bytes, 8 * bytes.size)
}

pub spec fn is_coded_as(start: Model, bytes: [u8], coded: [u8]) -> Bool {
  interval_after(start, bytes, 8 * bytes.size).is_written_as(coded)
}

pub proof fn zeros_are_zero_bits(start: Model, bytes: [u8], bits: Int) {
  require every byte in bytes { byte == 0 }

  claim model_after(start, bytes, bits) == start.after_zeros(bits)
}

// The coded bytes lie in the interval of every bit on the way, so they tell each of them.
pub proof fn every_interval_holds(start: Model, bytes: [u8], coded: [u8], bits: Int) {
  require is_coded_as(start, bytes, coded) and 0 <= bits <= 8 * bytes.size
  decreases 8 * bytes.size - bits

  claim interval_after(start, bytes, bits).holds(coded)

  if bits < 8 * bytes.size {
    every_interval_holds(start, bytes, coded, bits + 1)
    chance = model_after(start, bytes, bits).predict()
    bytes_tell_the_bit(interval_after(start, bytes, bits), bit_at(bytes, bits), chance, coded)
  }
}

// The number 0 is in the lower part of every interval, so it can only stand for zeros.
pub proof fn only_zeros_are_coded_as_zero(start: Model, bytes: [u8], coded: [u8]) {
  require is_coded_as(start, bytes, coded) and big_endian(coded) == 0

  claim bytes == repeated_byte(0, bytes.size)

  a_one_raises_the_interval(start, bytes, 8 * bytes.size)
  prove every index in 0..bytes.size { bytes[index] == 0 }
}

proof fn a_one_raises_the_interval(start: Model, bytes: [u8], bits: Int) {
  decreases bits

  claim interval_after(start, bytes, bits).low >= 0
  claim interval_after(start, bytes, bits).low > 0 or every at in 0..bits { bit_at(bytes, at) == 0 }

  if bits > 0 { a_one_raises_the_interval(start, bytes, bits - 1) }
}
