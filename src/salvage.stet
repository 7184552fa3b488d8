// Restores what it can of a damaged file, in one pass. It follows the blocks as the decompressor
// does, and after damage it searches for the next segment's header.
//
// `read(n)` returns the next n bytes, or fewer if the input ends first.
import ./codec { Decompressor }
import ./format { Damaged, Place }
import ./reader { Reader }

const chunk_size = 16_384

pub type Outcome =
  | intact
  | nothing_lost          // though there's damage
  | holes                 // but the end was restored
  | lost_from(end: Size)  // and there may be holes before that

pub data NothingSalvaged {}

// Writes the original in order, and lists each hole before it's filled. If it fails with
// NothingSalvaged, it has done neither.
pub fn restore<E>(read: fn(Size) -> List<u8> fails E, write: fn([u8]) fails E) -> Outcome
    fails E | NothingSalvaged {
  claim if succeeds and result is :holes { list_loss called }
  claim if succeeds and result is :intact | :nothing_lost { list_loss never called }

  var tape = Tape {}, rescued = Rescued {}, may_have_segments = true
  {
    start = format.open(size => tape.read(size, read))

    // Any header in a file that has no segments belongs to a file that the original holds.
    may_have_segments = start.version.has_segments
    _ = follow(start, edit tape, edit rescued, read, write)
    if tape.read(1, read).is_empty() { return :intact }
    return rescued.outcome(rescued.size)
  } catch Damaged(_) {}

  while may_have_segments and tape.find_segment(rescued.size, read) is some(place) {
    invariant rescued.has_holes == (list_loss called)

    {
      end = follow(place.after_header(), edit tape, edit rescued, read, write)
      return rescued.outcome(end)
    } catch Damaged(_) {}
  }

  rescued.outcome(none)
}

// Restores windows from the start of a segment on, and returns where the original ends, whatever
// follows that. If it meets damage, the tape's mark is just after the last good block or header.
fn follow<E>(
  start: Place,
  edit tape: Tape,
  edit rescued: Rescued,
  read: fn(Size) -> List<u8> fails E,
  write: fn([u8]) fails E,
) -> Size fails E | Damaged {
  proved require start.original_position >= rescued.size

  // Every window that's written has just passed its checksum.
  claim before Rescued.add(_, _, window, _) {
    last Decompressor.restore returned checked and checked == window
  }

  claim rescued.has_holes == (old rescued.has_holes or list_loss called)
  claim if start.original_position == old rescued.size { list_loss never called }

  var reader = Reader.new(start), decompressor = Decompressor.new(start.settings, none)
  while not reader.has_read_last_block() {
    invariant reader.place.original_position >= rescued.size
    invariant if start.original_position == old rescued.size {
      reader.place.original_position == rescued.size and list_loss never called
    }

    tape.set_mark()
    step = reader.step(size => tape.read(size, read))
    rescued.add(step.start.original_position, decompressor.restore_step(step), write)
  }

  reader.place.original_position
}

// What has been written.
type Rescued {
  size: Size = 0,
  has_holes: Bool = false,
  bytes: ProofOnly<List<u8>> = proof_only([]),
}
  claim @bytes.size == @size

// Writes a window that belongs at `at`, after any hole that's before it.
fn Rescued.add<E>(edit self, at: Size, window: [u8], write: fn([u8]) fails E) {
  proved require at >= @size

  spec start = old @size
  claim if succeeds and window.size > 0 {
    @bytes == old @bytes + repeated_byte(0, at - start) + window
  }

  claim if window.size == 0 { @bytes == old @bytes }
  claim (list_loss called) == (window.size > 0 and at > start)
  claim before list_loss(from, size) { from == start and from + size == at }
  claim @has_holes == (old @has_holes or list_loss called)

  if window.is_empty() { return }
  if at > @size {
    list_loss(@size, at - @size)
    @has_holes = true
  }

  while @size < at {
    @append(List.filled(min(at - @size, chunk_size), u8(0)), write)
  }

  @append(window, write)
}

fn Rescued.append<E>(edit self, bytes: [u8], write: fn([u8]) fails E) {
  write(bytes)
  @size += bytes.size
  @bytes = proof_only(@bytes + bytes)
}

pub fn list_loss(at: Size, size: Size) { Log.line("dmc: lost {size} bytes at {at}") }

// Sums up a damaged file, given the original's size if that's known.
fn Rescued.outcome(self, end: Size?) -> Outcome fails NothingSalvaged {
  if @size == 0 { fail NothingSalvaged {} }
  if end != @size { :lost_from(@size) } else if @has_holes { :holes } else { :nothing_lost }
}

// The input, which can be read again from a mark, since a block whose size is damaged may take in
// the segments that follow it.
type Tape { buffer: List<u8> = [], buffer_start: Size = 0, mark: Size = 0, used: Size = 0 }

fn Tape.set_mark(edit self) { @mark = @used }

fn Tape.read<E>(edit self, size: Size, read: fn(Size) -> List<u8> fails E) -> List<u8> {
  if @buffer.size - @used < size {
    @buffer.remove_range(0, @mark)
    @buffer_start += @mark
    @used -= @mark
    @mark = 0
    @buffer.extend(read(max(size - (@buffer.size - @used), chunk_size)))
  }

  bytes = copy @buffer[@used..].first_items(size)
  @used += bytes.size
  bytes
}

// Searches from the mark for a segment that comes after what's been written, and reads its header.
fn Tape.find_segment<E>(edit self, written: Size, read: fn(Size) -> List<u8> fails E) -> Place? {
  claim if succeeds and result is some(place) { place.original_position >= written }

  loop {
    @used = @mark
    position = @buffer_start + @mark
    header = @read(format.max_header_size, read)
    if header.size < format.max_header_size { return none }
    if segment_of(header) is some(place) and can_resume(place, position, written) {
      @set_mark()
      return place
    }

    @mark += 1 + header[1..].find_or_end(format.magic[0])
  }
}

// Returns none unless the bytes are a segment's header with no damage.
fn segment_of(header: [u8]) -> Place? {
  if format.begins_segment(header) {
    format.parse_header(header) catch _ { none }
  } else {
    none
  }
}

// A header that isn't where it says is a stray copy, or part of a file that the original holds. And
// each window before it takes a block, which limits the zeros that a forged one can ask for.
fn can_resume(place: Place, position: Size, written: Size) -> Bool {
  place.position == position
    and place.original_position >= written
    and place.original_position / place.settings.window <= position / format.block_header_size
}
