// Keeps the score in a race to compress one file. See race.stet for the idea. Positions here count
// windows.
import ./format { Block }
import ./machine { Capacity }

// A block as a racer made it, with that racer's checksum before it and machine's size after it.
pub data Entry { block: Block, checksum_before: u32, states: Capacity }

// The blocks from one reset up to the next. They're the same whoever makes them.
type Run { racer: Int, entries: Deque<Entry> = Deque(), is_over: Bool = false }

type Racer {
  position: Size,       // of the block that it's making
  run: Size?,           // where its run starts, unless its blocks are known to be of no use
  machine_start: Size,  // where it was sent, or last had a reset
}

// A racer made this entry at this position, with a machine that was new at `machine_start`.
spec data Made { machine_start: Int, position: Int, entry: Entry }

// A machine that was new at `machine_start` was reset at this position.
spec data Reset { machine_start: Int, position: Int }

pub data Course {
  length: Size,  // how many blocks the file has
  racers: Size,
  min_gap: Size,  // No racer is sent into a shorter stretch than this.
  horizon: Size,  // No racer gets further than this ahead of the output, which limits the memory.
} where length > 0 and racers > 0 and horizon > 0

pub type Board {
  course: Course,
  racers: Map<Int, Racer> = Map(),  // those that are running, by their numbers
  starts: List<Size> = [],          // where racers have been sent, from `settled` on
  runs: Map<Size, Run> = Map(),     // those that are or may yet be true, by their starts
  true_run: Size = 0,
  settled: Size = 0,              // how many of the file's blocks are known
  ready: Deque<Entry> = Deque(),  // the last of those, which haven't been taken

  made: ProofOnly<List<Made>> = proof_only([]),     // all that racers have posted
  resets: ProofOnly<List<Reset>> = proof_only([]),  // and all their resets
  known: ProofOnly<List<Made>> = proof_only([]),    // the blocks that are settled
}
  // The settled blocks are those that one machine would make by itself.
  claim @known.size == @settled <= @course.length
  claim every position in 0..@known.size { is_true_block(@known, position, @made, @resets) }

  // They're taken once each and in order, and at most `horizon` of them wait for that.
  claim @ready.items().size <= min(@settled, @course.horizon)
  claim every index, entry in @ready.items() { entry == @known[@taken() + index].entry }

  // The rest says how the runs and the racers fit together.
  claim @true_run <= @settled and @true_run == start_before(@known, @settled)
  claim @runs.has(@true_run) or (@runs.size == 0 and @racers.size == 0 and @settled == 0)
  claim every start, run in @runs { @has_run(start, run) and @is_looked_after(start, run) }
  claim every number, racer in @racers { @has_racer(number, racer) }

// Returns where the true machine was new, as of the block before this position.
spec fn start_before(known: [Made], position: Int) -> Int {
  if 0 < position <= known.size { known[position - 1].machine_start } else { 0 }
}

// A racer really made this block here. Either it had the machine of the block before, or that
// machine was reset here, and so was the racer's.
spec fn is_true_block(known: [Made], position: Int, made: [Made], resets: [Reset]) -> Bool {
  require 0 <= position < known.size

  block = known[position]
  machine_start = start_before(known, position)
  made.has(block)
    and block.position == position
    and if block.entry.block.is_reset {
      block.machine_start == position and resets.has(Reset { machine_start, position })
    } else {
      block.machine_start == machine_start
    }
}

spec fn Board.taken(self) -> Int { @settled - @ready.items().size }

// The race hasn't stalled: either every block is known, or a racer is at work on the next.
spec fn Board.is_moving(self) -> Bool {
  @settled == @course.length
    or any _, racer in @racers { racer.run == @true_run and racer.position == @settled }
}

pub fn Board.new(course: Course) -> Board { Board { course } }

pub fn Board.is_settled(self) -> Bool { @settled == @course.length }

// Returns the file's next block, if it's known yet.
pub fn Board.take_ready(edit self) -> Entry? {
  spec next = (old self).taken()
  claim result == @known.get(next)?.entry
  claim @taken() == next + Int(result is not none) and @known == old @known

  @ready.pop_front()
}

// Returns the first position that no racer may work on yet.
pub fn Board.limit(self) -> Int {
  claim result == @taken() + @course.horizon

  @settled - @ready.size + @course.horizon
}

// Returns where an idle racer should start a new machine, if there's anywhere worth it for now.
pub fn Board.send(edit self, number: Int) -> Size? {
  require not @racers.has(number)

  claim if result is some(start) {
    @racers.get(number) is some(racer) and racer.position == start and racer.machine_start == start
  }

  claim if result is some(start) and old @racers.size < @course.racers {
    start < min(@course.length, @limit())
  }

  claim if old @runs.is_empty() or (old self).is_moving() { @is_moving() }

  is_first = @runs.is_empty()
  start = if is_first { 0 } else { try @best_start() }
  if is_first { @runs[0] = Run { racer: number } }
  @racers[number] = Racer {
    position: start,
    run: if is_first { 0 } else { none },
    machine_start: start,
  }

  @starts.push(start)
  start
}

// The idle racers share the longest stretch that a racer has to itself.
fn Board.best_start(self) -> Size? {
  claim if result is some(start) and @racers.size < @course.racers {
    start < min(@course.length, @limit())
  }

  if @is_steady() or @is_crowded() { return none }
  (gap, position) =
    try @racers.map((_, racer) => (@gap_after(racer.position), racer.position)).max()
  if gap < max(@course.min_gap, 2) { return none }
  position + gap.ceil_div(@course.racers - @racers.size + 1)
}

fn Board.gap_after(self, position: Size) -> Int {
  claim position + result <= min(@course.length, @limit())

  var end = min(@course.length, @limit())
  for start in @starts + @runs.keys() {
    if start > position { end = min(end, start) }
  }

  end - position
}

// A guess's runs are kept after its racer has been sent elsewhere, so they could pile up. Once no
// more are sent, the racers can only add as many blocks again.
fn Board.is_crowded(self) -> Bool {
  held = @ready.size + @runs.map((_, run) => run.entries.size).sum()
  held / @course.racers >= @course.horizon
}

// Data that has gone so long without a reset isn't worth guessing at, until it has another.
fn Board.is_steady(self) -> Bool { @settled - @true_run > @course.horizon }

// A racer has to have been sent, and to keep within the limit. A new machine is never reset.
fn Board.may_post(self, number: Int, entry: Entry) -> Bool {
  racer = @racers.get(number) else return false
  racer.position < min(@course.length, @limit())
    and (racer.position > racer.machine_start or not entry.block.is_reset)
}

// Records a racer's next block, and returns whether it should go on. If not, it's now idle.
pub fn Board.post(edit self, number: Int, take entry: Entry) -> Bool {
  require @may_post(number, entry)

  spec was = (old @racers)[number]
  spec machine_start = if (old entry).block.is_reset { was.position } else { was.machine_start }
  claim never panics
  claim @is_moving()
  claim @made == old @made + [Made { machine_start, position: was.position, entry: old entry }]
  claim @resets
    == old @resets
      + if (old entry).block.is_reset {
        [Reset { machine_start: was.machine_start, position: was.position }]
      } else {
        []
      }

  claim result == @racers.has(number)
  claim if @racers.get(number) is some(racer) {
    racer.position == was.position + 1 and racer.machine_start == machine_start
  }

  claim (old @known).is_prefix_of(@known) and @taken() == (old self).taken()

  @record(number, entry)
  @settle()
  racer = @racers.get(number) else return false
  goes_on = @settled <= racer.position < @course.length and not (racer.run is none and @is_steady())
  if not goes_on { @racers.swap_remove(number) }
  goes_on
}

// Adds a block to its racer's run. A racer that has come to a known reset is taken off the board.
fn Board.record(edit self, number: Int, take entry: Entry) {
  proved require @may_post(number, entry)

  spec was = (old @racers)[number]
  spec machine_start = if (old entry).block.is_reset { was.position } else { was.machine_start }
  claim @made == old @made + [Made { machine_start, position: was.position, entry: old entry }]
  claim @resets
    == old @resets
      + if (old entry).block.is_reset {
        [Reset { machine_start: was.machine_start, position: was.position }]
      } else {
        []
      }

  claim if @racers.get(number) is some(racer) {
    racer.position == was.position + 1 and racer.machine_start == machine_start
  }

  claim @runs.has(@true_run)

  var racer = @racers.swap_remove(number) else panic("only a racer that was sent posts")
  @made = proof_only(@made + [Made { machine_start, position: racer.position, entry }])
  if entry.block.is_reset {
    @resets =
      proof_only(@resets + [Reset { machine_start: racer.machine_start, position: racer.position }])
    if racer.run is some(start) and edit @runs.get(start) is some(run) { run.is_over = true }
    if racer.position < @settled or @runs.has(racer.position) { return }
    @runs[racer.position] = Run { racer: number }
    racer.run = racer.position
    racer.machine_start = racer.position
  }

  if racer.run is some(start) and edit @runs.get(start) is some(run) {
    run.entries.push_back(entry)
  } else {
    racer.run = none
  }

  racer.position += 1
  @racers[number] = racer
}

// The run at 0 is true, and so is one that starts where a true one ends. Any that they pass isn't.
fn Board.settle(edit self) {
  proved require @runs.has(@true_run)

  claim never panics
  claim @runs.get(@true_run) is some(run) and not run.is_over and run.entries.items().size == 0
  claim (old @known).is_prefix_of(@known) and @taken() == (old self).taken()

  loop {
    run = @runs.get(@true_run) else panic("a run only ends where another starts")
    if not run.entries.is_empty() {
      @settle_one(@true_run)
    } else if run.is_over {
      @settle_one(@settled)
    } else {
      break
    }
  }

  @starts.retain(start => start >= @settled)
}

// Settles the next block, which is the first that's left in the run at `start`.
fn Board.settle_one(edit self, start: Size) {
  proved require @runs.get(@true_run) is some(run)
    and if run.entries.items().size > 0 {
      start == @true_run
    } else {
      run.is_over and start == @settled
    }

  claim never panics
  claim @runs.has(@true_run) and @settled == old @settled + 1
  claim (old @known).is_prefix_of(@known) and @taken() == (old self).taken()

  edit run = @runs.get(start) else panic("a run only ends where another starts")
  entry = run.entries.pop_front() else panic("a run starts with a block")
  @known = proof_only(@known + [Made { machine_start: start, position: @settled, entry }])
  @ready.push_back(entry)
  @true_run = start
  @settled += 1
  @runs.retain((other, _) => other == start or other >= @settled)
  prove every other, kept in @runs {
    (old @runs).get(other) is some(had)
      and (old self).is_looked_after(other, had)
      and kept.is_over == had.is_over
      and kept.racer == had.racer
      and @end_of(other, kept) == (old self).end_of(other, had)
      and @end_of(other, kept) >= @settled
  }

  prove every other, _ in old @runs { other < @settled or @runs.has(other) }
}

// Returns the position after a run's last entry. The true run's earlier ones have been settled.
spec fn Board.end_of(self, start: Int, run: Run) -> Int {
  run.entries.items().size + if start == @true_run { @settled } else { start }
}

spec fn Board.has_run(self, start: Int, run: Run) -> Bool {
  first = if start == @true_run { @settled } else { start }
  @settled <= first
    and @end_of(start, run) <= min(@course.length, @taken() + @course.horizon)
    and (start == @true_run or run.entries.items().size > 0)
    and every index, entry in run.entries.items() {
      @made.has(Made { machine_start: start, position: first + index, entry })
        and entry.block.is_reset == (start != @true_run and index == 0)
    }
}

// A run leads to another, or to the file's end, or else a racer is still at work on it.
spec fn Board.is_looked_after(self, start: Int, run: Run) -> Bool {
  end = @end_of(start, run)
  if run.is_over {
    end > start and @runs.has(end) and @resets.has(Reset { machine_start: start, position: end })
  } else {
    end == @course.length or (@racers.get(run.racer) is some(racer) and racer.run == start)
  }
}

spec fn Board.has_racer(self, number: Int, racer: Racer) -> Bool {
  start = racer.run else return true
  start == racer.machine_start and match @runs.get(start) {
    some(run) => run.racer == number and not run.is_over and @end_of(start, run) == racer.position
    none => start < @settled
  }
}
