// Steps a machine through known bytes, with few waits for memory. Nothing here changes a result.
//
// The bytes are cut into legs. While the machine walks one leg, scouts walk separate stretches of
// the next, side by side, so that their waits overlap each other and the machine's work. Each scout
// starts in the wrong state, but a state depends mostly on the last few bytes, so it soon joins the
// path that the machine will take. A leg's states don't fit the nearest cache, so the scouts also
// leave a trail, by which each is loaded again just before it's needed.
import ./machine { Bit, Chance, Machine, first_state_after }
import ./window { bit_at, bit_of, learned, model_after }

const scout_count = 32
const stretch_size = 65  // With a power of two, all the scouts would compete for one cache set.
const leg_size = scout_count * stretch_size
const leg_bits = 8 * leg_size
const min_scouted_size = leg_size / 8
const lead = 16  // how many bits ahead of the machine the trail is read

type Leg {
  bits: [Bit; leg_bits] = [0; leg_bits],
  trail: [u32; leg_bits + lead] = [0; leg_bits + lead],  // the likely state at each bit
}

// This is only scratch space, for the leg that's being walked and the one after it.
pub type Scouts { leg: Box<Leg>, next: Box<Leg> }

pub fn Scouts.new() -> Scouts { Scouts { leg: Box.of(Leg {}), next: Box.of(Leg {}) } }

// Steps through the bytes, highest bit first, and passes on each bit's position, the bit and the
// chance of a 0 there.
pub inline fn Scouts.guide(
  edit self,
  edit machine: Machine,
  bytes: [u8],
  visit: fn(Int, Bit, Chance),
) {
  spec model = (old machine).model()
  claim machine.model() == learned(model, bytes)

  @leg.start(bytes)
  if bytes.size >= min_scouted_size { @leg.scout_all(machine) }

  for start in 0..bytes.size by leg_size {
    invariant @leg.begins(bytes[start..])

    size = min(bytes.size - start, leg_size)
    has_next = start + size < bytes.size
    if has_next { @next.start(bytes[start + size..]) }

    for turn in 0..8 * size {
      invariant machine.model() == model_after(model, bytes, 8 * start + turn)

      if has_next { @next.scout(machine, turn) }
      machine.prefetch(@leg.trail[turn + lead])
      bit = @leg.bits[turn]
      prove bit == bit_at(bytes, 8 * start + turn)
      visit(8 * start + turn, bit, machine.predict())
      machine.step(bit)
    }

    swap(edit @leg, edit @next)
  }
}

type BitTable { by_byte: List<[Bit; 8]> }
  claim @by_byte.size == 256
  claim every byte in 0..256 { are_bits_of(@by_byte[byte], u8(byte)) }

fn BitTable.new() -> BitTable {
  BitTable { by_byte: List.filled_by(256, byte => bits_of(u8(byte))) }
}

const bit_table = BitTable.new()

spec fn are_bits_of(bits: [Bit; 8], byte: u8) -> Bool {
  every place in 0..8 { bits[place] == bit_of(byte, place) }
}

fn bits_of(byte: u8) -> [Bit; 8] {
  claim are_bits_of(result, byte)

  var bits: [Bit; 8] = [0; 8]
  for place in 0..8 { bits[place] = (byte >> (7 - place)) & 1 }
  bits
}

// Whether the leg has the first bits of these bytes, as many as fit.
spec fn Leg.begins(self, bytes: [u8]) -> Bool {
  every position in 0..min(8 * bytes.size, leg_bits) { @bits[position] == bit_at(bytes, position) }
}

// If there are too few bytes for a leg, the last scouts walk what was there before.
fn Leg.start(edit self, ahead: [u8]) {
  claim @begins(ahead)

  bytes = ahead.first_items(leg_size)
  for index, byte in bytes {
    @bits[8 * index..8 * index + 8].copy_from(bit_table.by_byte[byte])
  }

  for index in stretch_size..bytes.size by stretch_size {
    @trail[8 * index] = first_state_after(bytes[index - 1])
  }
}

fn Leg.scout_all(edit self, machine: Machine) {
  for turn in 0..leg_bits { @scout(machine, turn) }
}

// The scout whose turn it is takes one bit.
inline fn Leg.scout(edit self, machine: Machine, turn: Int) {
  require 0 <= turn < leg_bits

  position = turn % scout_count * 8 * stretch_size + turn / scout_count
  state = machine.exit(@trail[position], @bits[position])
  @trail[position + 1] = state
  machine.prefetch(state)
  machine.prefetch(Int(state) + 1)  // The state may end in the next cache line.
}
