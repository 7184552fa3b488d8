// Keeps the score in a race to compress one file. See race.stet for the idea. Positions here count
// windows.
import ./format { Block }
import ./machine { Capacity }

// A block as a racer made it, with that racer's checksum before it and machine's size after it.
pub data Entry { block: Block, checksum_before: u32, states: Capacity }

// The blocks from one reset up to the next. They're the same whoever makes them.
type Run { entries: Deque<Entry> = Deque(), is_over: Bool = false }

type Racer {
  position: Size,  // of the block that it's making
  run: Size?,      // where its run starts, unless its blocks are known to be of no use
}

pub data Course {
  length: Size,  // how many blocks the file has
  racers: Size,
  min_gap: Size,  // No racer is sent into a shorter stretch than this.
  horizon: Size,  // No racer gets further than this ahead of the output, which limits the memory.
} where length > 0 and racers > 0 and horizon > 0

pub type Board {
  course: Course,
  racers: Map<Int, Racer> = Map(),  // those that are running, by their numbers
  starts: List<Size> = [],          // where racers have been sent, from `settled` on
  runs: Map<Size, Run> = Map(),     // those that are or may yet be true, by their starts
  true_run: Size = 0,
  settled: Size = 0,              // how many of the file's blocks are known
  ready: Deque<Entry> = Deque(),  // the last of those, which haven't been taken
}

pub fn Board.new(course: Course) -> Board { Board { course } }

pub fn Board.is_settled(self) -> Bool { @settled == @course.length }

// Returns the file's next block, if it's known yet.
pub fn Board.take_ready(edit self) -> Entry? { @ready.pop_front() }

// Returns the first position that no racer may work on yet.
pub fn Board.limit(self) -> Int { @settled - @ready.size + @course.horizon }

// Returns where an idle racer should start a new machine, if there's anywhere worth it for now.
pub fn Board.send(edit self, number: Int) -> Size? {
  is_first = @runs.is_empty()
  start = if is_first { 0 } else { try @best_start() }
  if is_first { @runs[0] = Run {} }
  @racers[number] = Racer { position: start, run: if is_first { 0 } else { none } }
  @starts.push(start)
  start
}

// The idle racers share the longest stretch that a racer has to itself.
fn Board.best_start(self) -> Size? {
  if @is_steady() { return none }
  (gap, position) =
    try @racers.map((_, racer) => (@gap_after(racer.position), racer.position)).max()
  if gap < max(@course.min_gap, 2) { return none }
  position + gap.ceil_div(@course.racers - @racers.size + 1)
}

fn Board.gap_after(self, position: Size) -> Int {
  var end = min(@course.length, @limit())
  for start in @starts + @runs.keys() {
    if start > position { end = min(end, start) }
  }

  end - position
}

// Data that has gone so long without a reset isn't worth guessing at, until it has another.
fn Board.is_steady(self) -> Bool { @settled - @true_run > @course.horizon }

// Records a racer's next block, and returns whether it should go on. If not, it's now idle.
pub fn Board.post(edit self, number: Int, take entry: Entry) -> Bool {
  var racer = @racers.swap_remove(number) else panic("only a racer that was sent posts")
  if entry.block.is_reset {
    if racer.run is some(start) and edit @runs.get(start) is some(run) { run.is_over = true }
    if racer.position < @settled or @runs.has(racer.position) {
      @settle()
      return false
    }

    @runs[racer.position] = Run {}
    racer.run = racer.position
  }

  if racer.run is some(start) and edit @runs.get(start) is some(run) {
    run.entries.push_back(entry)
  } else {
    racer.run = none
  }

  racer.position += 1
  @settle()
  goes_on = @settled <= racer.position < @course.length and not (racer.run is none and @is_steady())
  if goes_on { @racers[number] = racer }
  goes_on
}

// The run at 0 is true, and so is one that starts where a true one ends. Any that they pass isn't.
fn Board.settle(edit self) {
  loop {
    edit run = @runs.get(@true_run) else panic("a run only ends where another starts")
    while run.entries.pop_front() is some(entry) {
      @ready.push_back(entry)
      @settled += 1
    }

    if not run.is_over { break }
    @true_run = @settled
  }

  @runs.retain((start, _) => start == @true_run or start >= @settled)
  @starts.retain(start => start >= @settled)
}
