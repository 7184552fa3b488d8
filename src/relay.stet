// Compresses a file's segments on several cores. Each runner takes the next segment that nobody
// has, and its blocks wait in a backlog until the output has had all those before them. Positions
// here count windows.
//
// It takes far longer to hand something to another core than to compress a tiny window, so windows
// are read and handed over in batches.
import tasks { Notify }
import ./canceling { Canceled }
import ./codec { Compressor }
import ./crews { Crew }
import ./format { Block, Settings }
import ./machine { Capacity }
import ./segments { Length }

// A file in /sys says that it has a page of bytes, so it can only be read in order.
const max_page_size = 1 << 16

// These are the bytes of backlog for each runner.
const min_room = 1 << 20
const max_room = 1 << 27

const entry_overhead = 200  // roughly the bytes that a block takes in memory, besides its payload

// A batch has about this many bytes of the original, unless that takes too many windows.
const batch_size = 1 << 15
const max_batch_length = 4096

pub data Course {
  length: Size,  // how many blocks the file has
  segment: Length,
  segments: Size,
  batch: Length,  // how many blocks a batch has, unless its segment ends first
  runners: Size,
  room: Size,  // Runners that are ahead wait while the backlog has this many bytes.
}

// Returns none if there's no work for a second core.
pub fn course_for(
  settings: Settings,
  segment: Length,
  file_size: Size,
  core_count: Size,
) -> Course? {
  claim if result is some(course) {
    course.runners <= 8 and machine.fit_together(course.runners, settings.capacity)
  }

  count = file_size.ceil_div(settings.window).ceil_div(segment)
  runners = min(count, min(core_count, machine.most_at_once(settings.capacity)))
  if runners < 2 or file_size <= max_page_size { return none }

  // With room for two segments each, one slow segment seldom holds up the others.
  room = runners
    * (2 * min(segment, max_room) * (settings.window + entry_overhead)).clamp(min_room, max_room)
  batch = min(batch_size.ceil_div(settings.window), max_batch_length)
  Course { length: file_size / settings.window + 1, segment, segments: count, batch, runners, room }
}

// A block, and the number of states after it.
data Entry { block: Block, states: Capacity }

fn weight_of(batch: [Entry]) -> Int {
  batch.sum(entry => entry.block.payload.size + entry_overhead)
}

// The runners and the output share one of these.
pub port type Shared {
  course: Course,
  begun: Size = 0,                          // how many segments runners have taken
  taken: Size = 0,                          // how many blocks the output has
  backlog: Map<Size, List<Entry>> = Map(),  // batches, by where they start
  weight: Int = 0,
  changed: Notify,
}

pub locked port Relay = Shared

pub fn new(course: Course) -> Shared { Shared { course, changed: Notify.new() } }

internal fn Shared.notify(self) -> Notify { @changed }

// Returns where the next segment starts and ends. The last one has the file's end mark too.
internal fn Shared.begin_segment(edit self) -> (Size, Size)? {
  if @begun == @course.segments { return none }
  start = @begun * @course.segment
  @begun += 1
  (start, if @begun == @course.segments { @course.length } else { start + @course.segment })
}

// There's always room for the batch that the output needs, or they would all wait forever.
internal fn Shared.has_room_for(self, position: Size) -> Bool {
  @weight < @course.room or position == @taken
}

internal fn Shared.post(edit self, position: Size, take batch: List<Entry>) {
  @weight += weight_of(batch)
  @backlog[position] = batch
  @changed.wake_all()
}

internal fn Shared.take_ready(edit self) -> List<Entry>? {
  batch = try @backlog.swap_remove(@taken)
  @taken += batch.size
  @weight -= weight_of(batch)
  @changed.wake_all()
  batch
}

pub data Runners { settings: Settings, course: Course }

pub Runners is Crew {
  fn core_count(self) -> Size { @course.runners }

  fn work<E>(self, _number: Int, read_at: fn(Size, Size) -> List<u8> fails E) fails E | Canceled {
    while Relay.begin_segment() is some((start, end)) {
      var compressor = Compressor.new(@settings)
      for position in start..end by @course.batch {
        length = min(@course.batch, end - position)
        original = read_at(position * @settings.window, length * @settings.window)
        var batch = List<Entry>()
        for index in 0..length {
          block =
            compressor.pack(copy original[index * @settings.window..].first_items(@settings.window))
          batch.push(Entry { block, states: compressor.machine.size })
        }

        if not Relay.notify().wait_until(forever, () => Relay.has_room_for(position)) {
          fail Canceled {}
        }

        Relay.post(position, batch)
      }
    }
  }

  fn each_block<E>(self, check_input: fn() fails E, visit: fn(Block, Capacity) fails E)
      fails E | Canceled {
    loop {
      :ok(batch) = Relay.notify().wait_for_item(() => Relay.take_ready()) else fail Canceled {}
      for entry in batch {
        is_last = entry.block.size < @settings.window
        if is_last { check_input() }
        visit(entry.block, entry.states)
        if is_last { return }
      }
    }
  }
}
