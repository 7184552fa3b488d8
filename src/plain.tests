// A slow and obvious compressor, for the real one to be compared with. It shares no code with it,
// and numbers its states differently.
import crc
import xxh

pub data Options { states: Int, route: Int, others: Int, window: Int }

data Exit { to: Int, count: Int }

// A starting state is numbered 256 times the previous byte, plus a 1 followed by this byte's bits.
// It's only put in the map once it's used. Clones are numbered from 65,536.
data Model { states: Map<Int, List<Exit>> = Map(), clones: Int = 0, current: Int = 1 }

fn Model.exits(self, state: Int) -> List<Exit> {
  if @states.get(state) is some(exits) { return exits }
  List.filled_by(2, bit => {
    bits = state % 256 * 2 + bit
    Exit {
      to: if bits < 256 { state / 256 * 256 + bits } else { (bits - 256) * 256 + 1 },
      count: 100,
    }
  })
}

fn Model.is_full(self, options: Options) -> Bool { 256 * 255 + @clones == options.states }

fn Model.see(edit self, bit: Int, options: Options) {
  var here = @exits(@current), there = @exits(here[bit].to)
  uses = here[bit].count
  visits = there[0].count + there[1].count
  if uses >= 256 * options.route
      and visits - uses >= 256 * options.others
      and not @is_full(options) {
    clone = there.map(exit => Exit { to: exit.to, count: exit.count * uses / visits })
    for side in 0..2 { there[side].count -= clone[side].count }
    @states[here[bit].to] = there
    here[bit].to = 65_536 + @clones
    @states[here[bit].to] = clone
    @clones += 1
  }

  here[bit].count += 256
  if here[bit].count > 64 * 256 {
    for edit exit in here { exit.count /= 2 }
  }

  @states[@current] = copy here
  @current = here[bit].to
}

// The interval's lower end is kept whole, as digits in base 256, and added to as on paper.
fn Model.code(edit self, bytes: [u8], options: Options) -> List<u8> {
  var low = List.filled(7, u8(0)), width = 2.pow(56)
  for position in 0..8 * bytes.size {
    bit = Int(bytes[position / 8]) / 2.pow(7 - position % 8) % 2
    exits = @exits(@current)
    zeros = width / 65_536 * ((exits[0].count + 3) * 65_536 / (exits[0].count + exits[1].count + 6))
    var carry = bit * zeros, digit = low.size
    while carry > 0 {
      digit -= 1
      carry += Int(low[digit])
      low[digit] = u8(carry % 256)
      carry /= 256
    }

    width = if bit == 0 { zeros } else { width - zeros }
    if width < 2.pow(24) {
      width *= 2.pow(32)
      low.grow_by(4, 0)
    }

    @see(bit, options)
  }

  low
}

fn digits(number: Int, count: Int) -> List<u8> {
  List.filled_by(count, place => u8(number / 256.pow(place) % 256))
}

pub fn compress(options: Options, original: [u8]) -> List<u8> {
  var file = concat([
    "DMC",
    [3],
    digits(options.states, 4),
    [u8(options.route), u8(options.others)],
    digits(options.window, 2),
  ])
  file += digits(crc.crc32(0, file), 4)

  var hash = xxh.xxh64(file, 0)
  var model = Model {}, costs_when_full = List<Int>(), checked = List<u8>()
  for start in 0..=original.size by options.window {
    bytes = original[start..].first_items(options.window)
    latest = costs_when_full.last() else 0
    best = costs_when_full.min() else 0
    is_reset = not bytes.is_empty()
      and F64(latest) > 1.25 * F64(best)
      and F64(8 * (latest - best)) / F64(options.window) > 0.125
    if is_reset { (model, costs_when_full) = (Model {}, []) }

    coded = model.code(bytes, options)
    payload = if coded.size < bytes.size { coded } else { copy bytes }
    if model.is_full(options) { costs_when_full.push(payload.size) }
    checked += concat([[u8(is_reset)], bytes])
    checksum = crc.crc32(0, checked)
    key = xxh.xxh64(payload, xxh.xxh64(concat([[u8(is_reset)], digits(bytes.size, 2)]), hash))
    hash = xxh.xxh64(digits(checksum, 4), key)
    file += concat([
      [u8(is_reset)],
      digits(bytes.size, 2),
      digits(payload.size, 2),
      digits(checksum ^ u32(key % (1 << 32)), 4),
      payload,
    ])
  }

  file
}
