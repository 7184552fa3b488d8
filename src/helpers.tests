import random
import ./codec
import ./format { Block, Damaged, Place, Settings, Window }
import ./machine { Thresholds, starting_states }
import ./ranges { BeyondTheEnd, Range }
import ./reader { Reader }
import ./segments { Length }
import ./stretches

// Stands in for a file that's being read.
pub data Source { bytes: [u8] }

pub fn Source.read(edit self, size: Size) -> List<u8> {
  piece = copy @bytes.first_items(size)
  @bytes = @bytes[piece.size..]
  piece
}

pub fn read_at(bytes: [u8], at: Size, size: Size) -> List<u8> {
  copy bytes[min(at, bytes.size)..].first_items(size)
}

pub data Shrunk {}

// Reads as a crew requires, and as the real input does: if the file has fewer bytes than its course
// was planned for, that's a failure and not its end. `stet test --thorough` tries such bytes.
pub fn read_planned(bytes: [u8], planned_size: Int, at: Size, size: Size) -> List<u8> {
  piece = read_at(bytes, at, size)
  if piece.size < min(size, planned_size - at) { fail Shrunk {} }
  piece
}

// Returns settings under which a few hundred bytes can fill the machine.
pub fn tiny(spare_states: Int, window: Window) -> Settings {
  Settings {
    capacity: starting_states + spare_states,
    thresholds: Thresholds { route: 1, others: 1 },
    window,
  }
}

pub fn noise(size: Size) -> List<u8> {
  var rng = random.new(1)
  List.filled_by(size, _ => u8(rng.below(256)))
}

// Returns stretches of 256 bytes, each of which repeats a phrase that's unlike the last one's.
pub fn shifting(stretches: Size) -> List<u8> {
  phrases = noise(8 * stretches)
  List.filled_by(256 * stretches, index => phrases[index / 256 * 8 + index % 8])
}

// With `tiny(1, 16)`, this has two coded blocks, a stored one and then a reset. So does any start
// of it that's over 48 bytes, unless a segment ends before the reset.
pub const sample = concat(["ab".repeat(16), noise(16), "ab".repeat(24), noise(16)])

pub fn compressed(settings: Settings, original: [u8]) -> List<u8> {
  segmented(settings, none, original)
}

pub fn segmented(settings: Settings, length: Length?, original: [u8]) -> List<u8> {
  var source = Source { bytes: original }, all = List<Block>()
  codec.each_block_of_segments(
    settings,
    length,
    size => source.read(size),
    (block, _) => all.push(block),
  )
  file_of(settings, all, length)
}

// Returns the file that has these blocks, in segments if they have a length.
pub fn file_of(settings: Settings, all: [Block], length: Length? = none) -> List<u8> {
  var file = List<u8>()
  format.write_file(
    settings,
    length,
    visit => for block in all { visit(block, starting_states) },
    bytes => file.extend(bytes),
  ) catch _ {
    panic("a list can always be written")
  }

  file
}

// Returns a good block that stores the text, and follows a block with this checksum.
pub fn stored(text: Str, previous: u32 = 0, is_reset: Bool = false) -> Block {
  checksum = format.next_checksum(previous, is_reset, text)
  Block { is_reset, size: u16(text.size), checksum, payload: copy text.bytes }
}

// Only restoring a block would show that its checksum is made up.
pub fn dummy(text: Str) -> Block {
  Block { is_reset: false, size: u16(text.size), checksum: 7, payload: copy text.bytes }
}

// Cuts a file before each of its segments' headers.
pub fn segments_of(file: [u8]) -> List<List<u8>> {
  var all = List<List<u8>>(), position = 0
  while position < file.size {
    if file[position] == 'D' { all.push([]) }
    size = if file[position] == 'D' { 40 } else { 9 + Int(file.load_le16(position + 3)) }
    all[all.size - 1].extend(file[position..position + size])
    position += size
  }

  all
}

pub fn decompressed(file: [u8]) -> List<u8> {
  var source = Source { bytes: file }, output = List<u8>()
  codec.decompress(size => source.read(size), bytes => output.extend(bytes))
  output
}

// Returns the damage for which `run` refuses a file, if it does.
pub fn damage_found(run: fn() -> List<u8> fails Damaged | BeyondTheEnd) -> Damaged? {
  _ = run() catch Damaged(damage) { return damage }
  none
}

// The ways in which one core can read a file for a range.
pub type Reading = in_order | at_random

pub fn Reading.restore_into(self, edit output: List<u8>, range: Range, file: [u8]) {
  var source = Source { bytes: file }
  match self {
    :in_order => ranges.decompress(range, size => source.read(size), bytes => output.extend(bytes))
    :at_random => stretches.decompress(
      range,
      (at, size) => read_at(file, at, size),
      bytes => output.extend(bytes),
    )
  }
}

pub fn Reading.restored(self, range: Range, file: [u8]) -> List<u8> {
  var output = List<u8>()
  @restore_into(edit output, range, file)
  output
}

// What a range should give, in the plainest way.
pub fn plain_range(original: [u8], range: Range) -> List<u8> {
  var bytes = List<u8>()
  for offset, byte in original {
    if offset >= range.from and bytes.size != range.length { bytes.push(byte) }
  }

  bytes
}

pub fn blocks(settings: Settings, original: [u8]) -> List<Block> {
  var source = Source { bytes: original }, all = List<Block>()
  codec.each_block(settings, size => source.read(size), (block, _) => all.push(block))
  all
}

// Returns the file as it is, and in another run of the test, as an earlier build would have made
// it.
pub fn new_or_old(file: [u8]) -> List<u8> {
  if each(true, false) { copy file } else { as_old(file) }
}

pub fn as_old(file: [u8]) -> List<u8> {
  var source = Source { bytes: file }
  start = format.open(size => source.read(size))
  version: format.Version = if start.version.has_segments { :old_segmented } else { :old_whole }
  var place = Place { version, settings: start.settings }, older = place.write_header()
  var reader = Reader.new(start)
  while reader.next(size => source.read(size)) is some(step) {
    if step.begins_segment { older.extend(place.write_header()) }
    older.extend(place.seal(step.block).bytes())
  }

  older
}
