// Compresses a file on several cores, to the very bytes that one core would make.
//
// Where the machine is reset depends on all that came before, so a file can't be cut up in advance.
// But resets tend to fall where the data changes, so two machines that start in different places
// are soon reset at the same one, and from then on they agree. So one racer starts at the
// beginning, and others at guesses further on. When a racer comes to a reset that another has
// already had, it leaves the rest to that one, and is sent somewhere else.
import tasks { Notify }
import ./board { Board, Course, Entry }
import ./canceling { Canceled }
import ./codec
import ./crews { Crew }
import ./format { Block, Settings }
import ./machine { Capacity }

const horizon = 4096  // in windows
const min_gap_bytes = 1 << 20
const max_quiet_bytes = 1 << 15

// Returns none if a race isn't worth running.
pub fn course_for(settings: Settings, file_size: Size, core_count: Size) -> Course? {
  claim if result is some(course) {
    course.racers <= 8 and machine.fit_together(course.racers, settings.capacity)
  }

  // A guess is of no use until its machine has filled, which takes about a byte for each state.
  min_gap = max(2 * settings.capacity, min_gap_bytes) / settings.window
  length = file_size / settings.window + 1
  racers = min(core_count, machine.most_at_once(settings.capacity))
  if racers < 2 or min(length, horizon) < min_gap { return none }
  Course { length, racers, min_gap, horizon }
}

// The racers and the output share one of these.
pub port type Shared {
  board: Board,
  changed: Notify,
  horizon: Size,
  quiet_posts: Size = 0,  // how many have woken nobody, since the last that did
}

pub locked port Race = Shared

pub fn new(course: Course) -> Shared {
  Shared { board: Board.new(course), changed: Notify.new(), horizon: course.horizon }
}

internal fn Shared.notify(self) -> Notify { @changed }

internal fn Shared.is_settled(self) -> Bool { @board.is_settled() }

internal fn Shared.limit(self) -> Int { @board.limit() }

internal fn Shared.send(edit self, number: Int) -> Size? { @board.send(number) }

// Waking the other cores takes longer than compressing a small window, so not every post does. One
// always has by the time that the true racer comes to the horizon, or they would all wait forever.
internal fn Shared.post(edit self, number: Int, take entry: Entry) -> Bool {
  @quiet_posts += 1
  is_due = @quiet_posts >= @horizon or @quiet_posts * entry.block.size >= max_quiet_bytes
  goes_on = @board.post(number, entry)
  if is_due or not goes_on {
    @changed.wake_all()
    @quiet_posts = 0
  }

  goes_on
}

internal fn Shared.take_ready(edit self) -> Entry? {
  entry = try @board.take_ready()
  @changed.wake_all()
  entry
}

type Retired {}

pub data Racers { settings: Settings, course: Course }

pub Racers is Crew {
  fn core_count(self) -> Size { @course.racers }

  fn work<E>(self, number: Int, read_at: fn(Size, Size) -> List<u8> fails E) fails E | Canceled {
    loop {
      var start: Size? = none
      wait_until(() => {
        start = Race.send(number)
        start is not none or Race.is_settled()
      })

      var position = start else return
      var checksum_before = u32(0)
      codec.each_block(
        @settings,
        size => {
          wait_until(() => position < Race.limit())
          position += 1
          read_at((position - 1) * @settings.window, size)
        },
        (block, states) => {
          if not Race.post(number, Entry { block, checksum_before, states }) { fail Retired {} }
          checksum_before = block.checksum
        },
      ) catch Retired(_) {}
    }
  }

  fn each_block<E>(self, check_input: fn() fails E, visit: fn(Block, Capacity) fails E)
      fails E | Canceled {
    var checksum = u32(0)
    loop {
      :ok(entry) = Race.notify().wait_for_item(() => Race.take_ready()) else fail Canceled {}
      checksum = entry.block.checksum_after(checksum, instead_of: entry.checksum_before)
      is_last = entry.block.size < @settings.window
      if is_last { check_input() }
      visit(Block { ..entry.block, checksum }, entry.states)
      if is_last { return }
    }
  }
}

fn wait_until(is_ready: nonblocking fn() -> Bool) fails Canceled {
  if not Race.notify().wait_until(forever, is_ready) { fail Canceled {} }
}
