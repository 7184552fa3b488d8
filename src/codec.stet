// Compresses and decompresses a stream, one window at a time. The machine carries over from each
// window to the next, and the arithmetic coder starts afresh.
//
// `read(n)` returns the next n bytes, or fewer if the input ends first.
import ./coder { Decoder, Encoder, ZerosEncoder }
import ./format { Block, Damaged, Settings }
import ./machine { Capacity, Machine, restarted, starting_model }
import ./scouts { Scouts }
import ./watch { Watch }
import ./interval { bytes_tell_the_bit }
import ./model { Model }
import ./window {
  every_interval_holds, first_bits, one_more_bit, only_zeros_are_coded_as_zero, bit_at,
  interval_after, is_coded_as, learned, model_after, zeros_are_zero_bits,
}

pub fn compress<E>(
  settings: Settings,
  read: fn(Size) -> List<u8> fails E,
  write: fn([u8]) fails E,
) {
  write(settings.header())
  each_block(settings, read, (block, _) => write(block.bytes()))
}

// Compresses the input, and calls `visit` with each block and the number of states after it.
pub fn each_block<E>(
  settings: Settings,
  read: fn(Size) -> List<u8> fails E,
  visit: fn(Block, Capacity) fails E,
) {
  claim before Machine.reset(_) { last Watch.calls_for_reset returned true }
  claim before Machine.reset(target) { target.is_full() }

  var compressor = Compressor.new(settings)
  loop {
    block = compressor.pack(read(settings.window))
    visit(block, compressor.machine.size)
    if block.size < settings.window { return }
  }
}

pub type Compressor {
  pub readonly machine: Machine,
  pub readonly checksum: u32,
  scouts: Scouts,
  watch: Watch,
  is_reset_due: Bool,

  // The payload size of each window since the machine filled, counting the one that filled it.
  pub readonly costs: ProofOnly<List<Int>>,
}
  claim @is_reset_due == has_worsened(@costs, @watch.window)
  claim @costs.size == 0 or @machine.model().is_full()
  claim if not @is_reset_due {
    match @watch.best {
      some(best) => @costs.has(best) and every cost in @costs { best <= cost }
      none => @costs.size == 0
    }
  }
  claim if @is_reset_due { @watch.best is none }

pub spec fn Compressor.window(self) -> Int { @watch.window }

// The last window cost over a quarter more than an earlier one, and over an eighth of a bit per
// byte more.
pub spec fn has_worsened(costs: [Int], window: Int) -> Bool {
  last = costs.last() else return false
  any earlier in costs { 4 * last > 5 * earlier and 64 * (last - earlier) > window }
}

pub fn Compressor.new(settings: Settings) -> Compressor {
  claim result.machine.model() == starting_model(settings.capacity, settings.thresholds)
  claim result.checksum == 0 and result.costs.size == 0 and result.window() == settings.window

  Compressor {
    machine: Machine.new(settings.capacity, settings.thresholds),
    checksum: 0,
    scouts: Scouts.new(),
    watch: Watch.new(settings.window),
    is_reset_due: false,
    costs: proof_only([]),
  }
}

// Returns the block for the next window.
pub fn Compressor.pack(edit self, take original: List<u8>) -> Block {
  require original.size <= 65_535

  spec before = (old self).machine.model()
  spec bytes = old original
  claim never panics

  // The rule: there's a reset exactly when compression has worsened, and there's more to compress.
  claim result.is_reset == (bytes.size > 0 and has_worsened(old @costs, @window()))
  claim if bytes.size > 0 {
    @costs
      == (if result.is_reset { [] } else { old @costs })
        + if @machine.model().is_full() { [Int(result.payload.size)] } else { [] }
  }

  // The harm: a machine that has room is never thrown away.
  claim if result.is_reset { before.is_full() }

  // The block says all that happened to the machine.
  claim holds(result, model_for(result, before), bytes)
  claim @machine.model() == learned(model_for(result, before), bytes)
  claim result.checksum == format.next_checksum(old @checksum, result.is_reset, bytes)
  claim @checksum == result.checksum and @window() == (old self).window()

  is_reset = @is_reset_due and not original.is_empty()
  if is_reset { @machine.reset() }
  @checksum = format.next_checksum(@checksum, is_reset, original)

  // A window that coding doesn't shrink is stored, but the machine has still learned from it.
  coded = encode(edit @machine, edit @scouts, original)
  size = u16(original.size)
  payload = if coded.size < size { coded } else { original }
  if size > 0 {
    is_full = @machine.is_full()
    @is_reset_due = @watch.calls_for_reset(payload.size, is_full)
    @costs = proof_only(
      (if is_reset { [] } else { @costs }) + if is_full { [Int(payload.size)] } else { [] }
    )
  }

  Block { is_reset, size, checksum: @checksum, payload }
}

// Returns the machine with which a block begins, given the one that the last block left.
pub spec fn model_for(block: Block, before: Model) -> Model {
  if block.is_reset { restarted(before) } else { before }
}

// No window is written until its checksum has passed.
pub fn decompress<E>(read: fn(Size) -> List<u8> fails E, write: fn([u8]) fails E)
    fails E | Damaged {
  settings = format.read_header(read)
  var decompressor = Decompressor.new(settings, none)
  loop {
    block = format.read_block(settings.window, read)
    write(decompressor.restore(block))
    if block.size < settings.window { break }
  }

  if not read(1).is_empty() { fail Damaged.trailing_bytes }
}

pub type Decompressor {
  pub readonly machine: Machine,
  pub readonly checksum: u32,
  scouts: Scouts,
  pub readonly is_joining: Bool,
}

// A decompressor can join a file at a block that has a reset, given the checksum before that block.
// It's then for the caller to check that the machine which was reset was full.
pub fn Decompressor.new(settings: Settings, joins_after: u32?) -> Decompressor {
  claim result.machine.model() == starting_model(settings.capacity, settings.thresholds)
  claim result.checksum == (joins_after else 0) and result.is_joining == (joins_after is not none)

  Decompressor {
    machine: Machine.new(settings.capacity, settings.thresholds),
    checksum: joins_after else 0,
    scouts: Scouts.new(),
    is_joining: joins_after is not none,
  }
}

// Returns the next block's original bytes, if they pass its checksum.
pub fn Decompressor.restore(edit self, block: Block) -> List<u8> fails Damaged {
  claim never panics
  claim if succeeds { result.size == block.size }

  spec before = (old self).machine.model()
  spec is_reset = block.is_reset and not old @is_joining
  spec start = if is_reset { restarted(before) } else { before }

  // Whatever is returned has passed its checksum, and a reset is only believed of a full machine.
  claim if succeeds {
    block.checksum == format.next_checksum(old @checksum, block.is_reset, result)
      and @checksum == block.checksum
      and not @is_joining
      and (before.is_full() or not is_reset)
  }

  // A good block is never refused.
  claim every meant: List<u8> {
    if holds(block, start, meant)
        and (before.is_full() or not is_reset)
        and block.checksum == format.next_checksum(old @checksum, block.is_reset, meant) {
      succeeds and result == meant and @machine.model() == learned(start, meant)
    }
  }

  if block.is_reset and not @is_joining {
    if not @machine.is_full() { fail Damaged.bad_block }
    @machine.reset()
  }

  @is_joining = false
  original = original_of(edit @machine, edit @scouts, block)
  @checksum = format.next_checksum(@checksum, block.is_reset, original)
  if @checksum != block.checksum { fail Damaged.bad_block }
  original
}

// Whether a block holds this window, for a machine that begins it as `start`.
pub spec fn holds(block: Block, start: Model, original: [u8]) -> Bool {
  block.size == original.size
    and if block.is_stored() {
      block.payload == original
    } else {
      is_coded_as(start, original, block.payload)
    }
}

fn original_of(edit machine: Machine, edit scouts: Scouts, block: Block) -> List<u8> fails Damaged {
  claim never panics
  claim if succeeds { result.size == block.size }

  spec start = (old machine).model()
  claim every meant: List<u8> {
    if holds(block, start, meant) {
      succeeds and result == meant and machine.model() == learned(start, meant)
    }
  }

  if block.is_stored() {
    learn(edit machine, edit scouts, block.payload)
    return block.payload
  }

  var original = List.filled(block.size, u8(0))

  // The number 0 is in the lower part of every interval, so it can only stand for zeros.
  is_exact = if is_zeros(block.payload) {
    coded = encode_zeros(edit machine, block.size)
    prove every meant: List<u8> {
      if holds(block, start, meant) {
        meant == original and meant == repeated_byte(0, block.size) and coded == block.payload
      }
    } by {
      coder.zeros_are_zero(block.payload)
      only_zeros_are_coded_as_zero(start, meant, block.payload)
      big_endian_order(coded, block.payload)
    }

    coded == block.payload
  } else {
    decode(edit machine, block.payload, edit original) catch _ { false }
  }

  if not is_exact { fail Damaged.bad_block }
  original
}

simd fn learn(edit machine: Machine, edit scouts: Scouts, original: [u8]) {
  claim machine.model() == learned((old machine).model(), original)

  scouts.guide(edit machine, original, (_, _, _) => {})
}

simd fn encode(edit machine: Machine, edit scouts: Scouts, original: [u8]) -> List<u8> {
  claim machine.model() == learned((old machine).model(), original)
  claim is_coded_as((old machine).model(), original, result)

  if is_zeros(original) { return encode_zeros(edit machine, original.size) }
  var encoder = Encoder.new()
  spec start = machine.model()
  scouts.guide(edit machine, original, (done, bit, chance) => {
    invariant encoder.interval() == interval_after(start, original, done)

    encoder.encode(bit, chance)
  })

  encoder.finish()
}

fn is_zeros(bytes: [u8]) -> Bool { bytes.all(byte => byte == 0) }

// Zeros go round a few states that stay in the cache, so they need no scouts.
simd fn encode_zeros(edit machine: Machine, size: Size) -> List<u8> {
  spec start = (old machine).model()
  spec zeros = repeated_byte(0, size)
  claim machine.model() == learned(start, zeros)
  claim is_coded_as(start, zeros, result)

  var encoder = ZerosEncoder.new()
  prove every bits in 0..8 * size + 1 {
    model_after(start, zeros, bits) == start.after_zeros(bits)
  } by {
    zeros_are_zero_bits(start, zeros, bits)
  }

  machine.step_zeros(8 * Int(size), (done, chance) => {
    invariant encoder.interval() == interval_after(start, zeros, done)

    encoder.encode(chance)
  })

  encoder.finish()
}

// Returns whether the bytes took up exactly the coded input.
simd fn decode(edit machine: Machine, coded: [u8], edit original: [u8]) -> Bool
    fails coder.Exhausted {
  spec start = (old machine).model()
  spec size = old original.size
  claim every meant: List<u8> {
    if meant.size == size and is_coded_as(start, meant, coded) {
      succeeds and result and original == meant and machine.model() == learned(start, meant)
    }
  }

  prove every meant: List<u8> {
    if is_coded_as(start, meant, coded) { interval_after(start, meant, 0).holds(coded) }
  } by {
    every_interval_holds(start, meant, coded, 0)
  }

  var decoder = Decoder.new(coded)
  for index in 0..original.size {
    invariant decoder.input == coded and original.size == size
    invariant every meant: List<u8> {
      if meant.size == size and is_coded_as(start, meant, coded) {
        original[..index] == meant[..index]
          and is_in_step(machine, decoder, start, meant, 8 * index)
      }
    }

    var bits = u8(0)
    for place in 0..8 {
      invariant decoder.input == coded
      invariant every meant: List<u8> {
        if meant.size == size and is_coded_as(start, meant, coded) {
          bits == first_bits(meant[index], place)
            and is_in_step(machine, decoder, start, meant, 8 * index + place)
        }
      }

      spec done = 8 * index + place
      prove every meant: List<u8> {
        if meant.size == size and is_coded_as(start, meant, coded) {
          decoder.interval().after(bit_at(meant, done), machine.predict()).holds(coded)
            and (decoder.interval().offset_of(coded)
                < decoder.interval().zero_part(machine.predict()))
              == (bit_at(meant, done) == 0)
            and first_bits(meant[index], place + 1) == 2 * bits + bit_at(meant, done)
        }
      } by {
        one_more_bit(meant[index], place)
        every_interval_holds(start, meant, coded, done + 1)
        bytes_tell_the_bit(decoder.interval(), bit_at(meant, done), machine.predict(), coded)
      }

      decoder.decode(machine.predict(), bit => {
        machine.prefetch_beyond(bit)
        machine.step(bit)
        bits = (bits <<% 1) | bit
      })
    }

    original[index] = bits
  }

  decoder.is_at_end()
}

// Whether the machine and the decoder are where the encoder's were, this many bits into a window.
spec fn is_in_step(
  machine: Machine,
  decoder: Decoder,
  start: Model,
  meant: [u8],
  bits: Int,
) -> Bool {
  machine.model() == model_after(start, meant, bits)
    and decoder.interval() == interval_after(start, meant, bits)
}
