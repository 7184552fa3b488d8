import random

data Event { bit: Bit, chance: Chance }

fn encode_all(events: [Event]) -> List<u8> {
  var encoder = Encoder.new()
  for event in events { encoder.encode(event.bit, event.chance) }
  encoder.finish()
}

fn expect_round_trip(events: [Event]) {
  bytes = encode_all(events)
  var decoder = Decoder.new(bytes), bits = List<Bit>()
  for event in events { decoder.decode(event.chance, bit => bits.push(bit)) }
  expect bits == events.map(event => event.bit)
  expect decoder.is_at_end()
}

test "the coded number, worked by hand" {
  expect encode_all([]) == [0, 0, 0, 0, 0, 0, 0]

  // The upper half, and then the upper three quarters of that, begin at 5/8.
  expect encode_all([Event { bit: 1, chance: 32768 }, Event { bit: 1, chance: 16384 }])
    == [0xa0, 0, 0, 0, 0, 0, 0]
}

test "decoding undoes encoding" (events: List<Event>) { expect_round_trip(events) }

test "the encoder for zeros writes what the general one does" (chances: List<Chance>) {
  var encoder = ZerosEncoder.new()
  for chance in chances { encoder.encode(chance) }
  expect encoder.finish() == encode_all(chances.map(chance => Event { bit: 0, chance }))
}

test "long runs of the likeliest and the least likely bits" {
  event = Event { bit: each(0, 1), chance: each(1, 65535) }
  expect_round_trip(List.filled(3000, event))
}

// Decoding 0x80000… gives bits whose interval straddles one half for as long as the zeros last. The
// encoder writes 0x7ffff… for them, and has to carry through all of it at the end.
test "a carry runs back through many words" {
  number = concat([[0x80], List.filled(200, u8(0))])
  var rng = random.new(each(0..20)), decoder = Decoder.new(number), events = List<Event>()
  while decoder.position < 100 {
    chance: Chance = u32(1 + rng.below(65535))
    decoder.decode(chance, bit => events.push(Event { bit, chance }))
  }

  expect encode_all(events)[..4] == [0x7f, 0xff, 0xff, 0xff]
  expect_round_trip(events)
  events.append(List.filled(64, Event { bit: 1, chance: 32768 }))
  expect encode_all(events)[..4] == [0x80, 0, 0, 0]
  expect_round_trip(events)
}

test "the size is within eight bytes of the information in the bits" {
  var rng = random.new(7), events = List<Event>(), information = 0.0
  for _ in 0..20_000 {
    chance = 1 + rng.below(65535)
    is_zero = rng.below(65536) < chance
    events.push(Event { bit: u8(not is_zero), chance: u32(chance) })
    information -= (F64(if is_zero { chance } else { 65536 - chance }) / 65536.0).log2() / 8.0
  }

  expect information <= F64(encode_all(events).size) <= information + 8.0
}

test "a decoder fails when its input runs out" {
  expect Decoder.new([0, 0, 0, 0, 0, 0]) fails Exhausted {}
  bytes = List.filled(10, u8(0))
  var decoder = Decoder.new(bytes)
  for _ in 0..2 {
    decoder.decode(1, _ => {})
  }

  expect decoder.decode(1, _ => {}) fails Exhausted {}
}
