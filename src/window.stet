// What coding one window has to do: the model and the interval, taken through its bits together.
// This is never built.
import ./interval { Interval, bytes_tell_the_bit }
import ./model { Model }

// A byte's highest bit comes first.
pub spec fn bit_of(byte: u8, place: Int) -> Int {
  require 0 <= place < 8

  claim 0 <= result <= 1

  (byte >> (7 - place)) & 1
}

pub spec fn bit_at(bytes: [u8], position: Int) -> Int {
  claim 0 <= result <= 1

  if 0 <= position < 8 * bytes.size { bit_of(bytes[position / 8], position % 8) } else { 0 }
}

pub spec fn model_after(start: Model, bytes: [u8], bits: Int) -> Model {
  decreases bits

  if bits <= 0 {
    start
  } else {
    model_after(start, bytes, bits - 1).after(bit_at(bytes, bits - 1))
  }
}

pub spec fn interval_after(start: Model, bytes: [u8], bits: Int) -> Interval {
  decreases bits

  if bits <= 0 { return Interval.whole() }
  chance = model_after(start, bytes, bits - 1).predict()
  interval_after(start, bytes, bits - 1).after(bit_at(bytes, bits - 1), chance)
}

// Returns the model once it has seen the whole window.
pub spec fn learned(start: Model, bytes: [u8]) -> Model {
  model_after(start, bytes, 8 * bytes.size)
}

pub spec fn is_coded_as(start: Model, bytes: [u8], coded: [u8]) -> Bool {
  interval_after(start, bytes, 8 * bytes.size).is_written_as(coded)
}

pub proof fn zeros_are_zero_bits(start: Model, bytes: [u8], bits: Int) {
  require every byte in bytes { byte == 0 }

  claim model_after(start, bytes, bits) == start.after_zeros(bits)
}
