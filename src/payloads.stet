// Turns one window into a block's payload and back, and takes the machine through it.
import ./coder { Decoder, Encoder, ZerosEncoder }
import ./format { Block, Damaged }
import ./interval { bytes_tell_the_bit }
import ./machine { Machine }
import ./model { Model }
import ./scouts { Scouts }
import ./window {
  bit_at, every_interval_holds, first_bits, interval_after, is_coded_as, learned, model_after,
  one_more_bit, only_zeros_are_coded_as_zero, zeros_are_zero_bits,
}

// Whether a block holds this window, for a machine that begins it as `start`.
pub spec fn holds(block: Block, start: Model, original: [u8]) -> Bool {
  block.size == original.size
    and if block.is_stored() {
      block.payload == original
    } else {
      is_coded_as(start, original, block.payload)
    }
}

pub fn original_of(edit machine: Machine, edit scouts: Scouts, block: Block) -> List<u8>
    fails Damaged {
  claim never panics
  claim if succeeds { result.size == block.size }

  spec start = (old machine).model()
  claim every meant: List<u8> {
    if holds(block, start, meant) {
      succeeds and result == meant and machine.model() == learned(start, meant)
    }
  }

  if block.is_stored() {
    learn(edit machine, edit scouts, block.payload)
    return block.payload
  }

  var original = List.filled(block.size, u8(0))

  // The number 0 is in the lower part of every interval, so it can only stand for zeros.
  is_exact = if is_zeros(block.payload) {
    coded = encode_zeros(edit machine, block.size)
    prove every meant: List<u8> {
      if holds(block, start, meant) {
        meant == original and meant == repeated_byte(0, block.size) and coded == block.payload
      }
    } by {
      coder.zeros_are_zero(block.payload)
      only_zeros_are_coded_as_zero(start, meant, block.payload)
      big_endian_order(coded, block.payload)
    }

    coded == block.payload
  } else {
    decode(edit machine, block.payload, edit original) catch _ { false }
  }

  if not is_exact { fail Damaged.bad_block }
  original
}

simd fn learn(edit machine: Machine, edit scouts: Scouts, original: [u8]) {
  claim machine.model() == learned((old machine).model(), original)

  scouts.guide(edit machine, original, (_, _, _) => {})
}

pub simd fn encode(edit machine: Machine, edit scouts: Scouts, original: [u8]) -> List<u8> {
  claim machine.model() == learned((old machine).model(), original)
  claim is_coded_as((old machine).model(), original, result)

  if is_zeros(original) { return encode_zeros(edit machine, original.size) }
  var encoder = Encoder.new()
  spec start = machine.model()
  scouts.guide(edit machine, original, (done, bit, chance) => {
    invariant encoder.interval() == interval_after(start, original, done)

    encoder.encode(bit, chance)
  })

  encoder.finish()
}

fn is_zeros(bytes: [u8]) -> Bool { bytes.all(byte => byte == 0) }

// Zeros go round a few states that stay in the cache, so they need no scouts.
simd fn encode_zeros(edit machine: Machine, size: Size) -> List<u8> {
  spec start = (old machine).model()
  spec zeros = repeated_byte(0, size)
  claim machine.model() == learned(start, zeros)
  claim is_coded_as(start, zeros, result)

  var encoder = ZerosEncoder.new()
  prove every bits in 0..8 * size + 1 {
    model_after(start, zeros, bits) == start.after_zeros(bits)
  } by {
    zeros_are_zero_bits(start, zeros, bits)
  }

  machine.step_zeros(8 * Int(size), (done, chance) => {
    invariant encoder.interval() == interval_after(start, zeros, done)

    encoder.encode(chance)
  })

  encoder.finish()
}

// Returns whether the bytes took up exactly the coded input.
simd fn decode(edit machine: Machine, coded: [u8], edit original: [u8]) -> Bool
    fails coder.Exhausted {
  spec start = (old machine).model()
  spec size = old original.size
  claim every meant: List<u8> {
    if meant.size == size and is_coded_as(start, meant, coded) {
      succeeds and result and original == meant and machine.model() == learned(start, meant)
    }
  }

  prove every meant: List<u8> {
    if is_coded_as(start, meant, coded) { interval_after(start, meant, 0).holds(coded) }
  } by {
    every_interval_holds(start, meant, coded, 0)
  }

  var decoder = Decoder.new(coded)
  for index in 0..original.size {
    invariant decoder.input == coded and original.size == size
    invariant every meant: List<u8> {
      if meant.size == size and is_coded_as(start, meant, coded) {
        original[..index] == meant[..index]
          and is_in_step(machine, decoder, start, meant, 8 * index)
      }
    }

    var bits = u8(0)
    for place in 0..8 {
      invariant decoder.input == coded
      invariant every meant: List<u8> {
        if meant.size == size and is_coded_as(start, meant, coded) {
          bits == first_bits(meant[index], place)
            and is_in_step(machine, decoder, start, meant, 8 * index + place)
        }
      }

      spec done = 8 * index + place
      prove every meant: List<u8> {
        if meant.size == size and is_coded_as(start, meant, coded) {
          decoder.interval().after(bit_at(meant, done), machine.predict()).holds(coded)
            and (decoder.interval().offset_of(coded)
                < decoder.interval().zero_part(machine.predict()))
              == (bit_at(meant, done) == 0)
            and first_bits(meant[index], place + 1) == 2 * bits + bit_at(meant, done)
        }
      } by {
        one_more_bit(meant[index], place)
        every_interval_holds(start, meant, coded, done + 1)
        bytes_tell_the_bit(decoder.interval(), bit_at(meant, done), machine.predict(), coded)
      }

      decoder.decode(machine.predict(), bit => {
        machine.prefetch_beyond(bit)
        machine.step(bit)
        bits = (bits <<% 1) | bit
      })
    }

    original[index] = bits
  }

  decoder.is_at_end()
}

// Whether the machine and the decoder are where the encoder's were, this many bits into a window.
spec fn is_in_step(
  machine: Machine,
  decoder: Decoder,
  start: Model,
  meant: [u8],
  bits: Int,
) -> Bool {
  machine.model() == model_after(start, meant, bits)
    and decoder.interval() == interval_after(start, meant, bits)
}
