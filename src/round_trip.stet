// Proofs that what's written reads back. Each function runs the real code on any input, and claims
// how that ends. The program never calls them.
import ./codec { Compressor, Decompressor }
import ./format { Block, Damaged, Place, Settings, Version }
import ./machine { restarted, starting_model }
import ./reader { Reader, Step }

// Every window comes back bit for bit, through any number of resets. Wherever `joins` says so, a
// block with a reset goes to a new decompressor, as it does at the start of a part. A segment
// begins at each of the `cuts`, and may go to a new decompressor too.
pub fn windows_come_back(
  settings: Settings,
  windows: [List<u8>],
  joins: Set<Int>,
  cuts: Set<Int>,
) -> Bool fails Damaged {
  require every window in windows { window.size <= settings.window }

  claim never panics
  claim terminates
  claim succeeds and result

  var compressor = Compressor.new(settings), decompressor = Decompressor.new(settings, none)
  for index, window in windows {
    invariant decompressor.machine.model() == compressor.machine.model()
    invariant decompressor.checksum == compressor.checksum and not decompressor.is_joining

    // This is why a new decompressor can take over at a reset.
    invariant restarted(compressor.machine.model())
      == starting_model(settings.capacity, settings.thresholds)

    if cuts.has(index) {
      compressor = Compressor.new(settings)
      if joins.has(index) { decompressor = Decompressor.new(settings, none) }
      decompressor.start_segment()
    }

    block = compressor.pack(window)
    if block.is_reset and joins.has(index) {
      decompressor = Decompressor.new(settings, decompressor.checksum)
    }

    start = Place { version: :whole, settings }.after_header()
    if not block_reads_back(start, block, []) { return false }
    if decompressor.restore(block) != window { return false }
  }

  true
}

// The bytes of a file that haven't been read yet.
type Tape { rest: [u8] }

fn Tape.read(edit self, size: Size) -> List<u8> {
  piece = copy @rest.first_items(size)
  @rest = @rest[piece.size..]
  piece
}

// A header is read as the settings that it was written for, whatever follows it.
pub fn header_reads_back(version: Version, settings: Settings, rest: [u8]) -> Bool fails Damaged {
  require not version.has_segments

  claim succeeds and result

  place = Place { version, settings }
  file = place.header() + rest
  var tape = Tape { rest: file }
  start = format.open(size => tape.read(size))
  start == place.after_header()
    and start.settings == settings
    and not start.version.has_segments
    and tape.rest == rest
}

// And so is a block, anywhere in the first 32 PiB. The reader is then at the same place as the
// writer.
pub fn block_reads_back(start: Place, block: Block, rest: [u8]) -> Bool fails Damaged {
  require not start.version.has_segments and block.size <= start.settings.window
  require max(start.position, start.original_position) < 1 << 55

  claim never panics
  claim succeeds and result

  var place = copy start, reader = Reader.new(start)
  spec key = format.key_of(place.hash_before_checksum(block))
  sealed = place.seal(block)
  file = sealed.bytes() + rest
  prove file.load_le32(5) == sealed.checksum
  prove file[9..][..block.payload.size] == block.payload
  var tape = Tape { rest: file }
  prove (block.checksum ^ key) ^ key == block.checksum by bits
  found = reader.next(size => tape.read(size))
  found == Step { block, begins_segment: false, start }
    and tape.rest == rest
    and reader.place == place
}

// A segment's header is read as the place that it was written for, wherever it's found.
pub fn segment_header_reads_back(place: Place) -> Bool fails Damaged {
  require place.version.has_segments

  claim succeeds and result

  format.parse_header(place.header()) == place
}

// A block that's sealed is unsealed as it was. The reader is then at the same place as the writer,
// so that goes for the next block too.
pub fn seal_comes_off(start: Place, block: Block) -> Bool fails Damaged {
  claim succeeds and result

  var writing = copy start, reading = copy start
  sealed = writing.seal(block)
  reading.unseal(sealed) == block and reading == writing
}

// No file, however damaged, can crash the decompressor or keep it going forever.
pub fn any_file_is_safe(file: [u8]) fails Damaged {
  claim never panics
  claim terminates

  var tape = Tape { rest: file }
  codec.decompress(size => tape.read(size), _ => {})
}
