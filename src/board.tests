import random
import ./machine { starting_states }

// This stands in for a compressor. A machine that starts at position p lasts for `lives[p]` blocks,
// and each block's checksum says where its machine started.
data Fake { start: Size, position: Size }

type Life = Int where 1 <= it <= 12

fn Fake.next(edit self, lives: [Life]) -> Entry {
  is_reset = @position == @start + lives[@start]
  if is_reset { @start = @position }
  @position += 1
  Entry {
    block: Block { is_reset, size: 0, checksum: u32(@start), payload: [] },
    checksum_before: u32(@position),
    states: starting_states,
  }
}

// Returns the file's blocks, and how many turns they took. `whose` picks a racer for each turn, or
// with any other number, the output.
fn race(course: Course, lives: [Life], whose: fn(Int) -> Int) -> (List<Entry>, Int) {
  var board = Board.new(course), fakes = Map<Int, Fake>(), taken = List<Entry>(), turns = 0
  while taken.size < lives.size {
    number = whose(turns)
    turns += 1
    if number >= course.racers {
      while board.take_ready() is some(entry) { taken.push(entry) }
    } else if edit fakes.get(number) is some(fake) {
      if fake.position < board.limit() and not board.post(number, fake.next(lives)) {
        fakes.swap_remove(number)
      }
    } else if board.send(number) is some(start) {
      fakes[number] = Fake { start, position: start }
    }
  }

  expect board.is_settled() and board.take_ready() is none
  (taken, turns)
}

fn alone(lives: [Life]) -> List<Entry> {
  var fake = Fake { start: 0, position: 0 }
  List.filled_by(lives.size, _ => fake.next(lives))
}

test "in any order of turns, the blocks are those of one racer alone" (
  seed: u32,
  length: u8,
  racers: Life,
  longest_life: Life,
  min_gap: Life,
  horizon: u8,
) {
  var rng = random.new(seed)
  lives: List<Life> = List.filled_by(Int(length) + 1, _ => 1 + rng.below(longest_life))
  course = Course { length: lives.size, racers, min_gap: min_gap - 1, horizon: Int(horizon) + 1 }
  expect race(course, lives, _ => rng.below(racers + 1)).0 == alone(lives)
}

test "four racers take about a quarter of the time, if their machines are reset at the same places" {
  lives: List<Life> = List.filled_by(400, position => 7 - position % 7)
  course = Course { length: 400, racers: 4, min_gap: 20, horizon: 1000 }
  (taken, turns) = race(course, lives, turn => turn % 5)
  expect taken == alone(lives) and turns / 5 <= 110
}

test "guesses stop in data that's never reset" {
  lives: List<Life> = List.filled(100, 12)
  var board = Board.new(Course { length: 100, racers: 2, min_gap: 0, horizon: 8 })
  var first = Fake { start: 0, position: 0 }
  expect board.send(0) == 0
  for _ in 0..9 {
    expect board.best_start() is not none
    expect board.post(0, first.next(lives)) and board.take_ready() is not none
  }

  expect board.send(1) is none
}

test "a racer may not post at the limit, until a block has been taken" {
  lives: List<Life> = List.filled(100, 12)
  var board = Board.new(Course { length: 100, racers: 2, min_gap: 0, horizon: 3 })
  var first = Fake { start: 0, position: 0 }
  expect board.send(0) == 0
  for _ in 0..3 { expect board.post(0, first.next(lives)) }
  entry = first.next(lives)
  expect not board.may_post(0, entry)
  expect board.take_ready() is not none and board.may_post(0, entry)
}

// Each guess is soon reset at a place of its own, and meets the others only near the horizon. So
// every guess leaves a long run behind, and frees its racer for another.
test "guesses don't pile up while the true racer is held up" {
  course = Course { length: 600, racers: each(3, 4, 8), min_gap: 0, horizon: 512 }
  var board = Board.new(course), fakes = Map<Int, Fake>()
  expect board.send(0) == 0
  for turn in 0..30_000 {
    number = 1 + turn % (course.racers - 1)
    if edit fakes.get(number) is some(fake) {
      if fake.position >= board.limit() { continue }
      is_reset =
        fake.position > fake.start and (fake.position == fake.start + 2 or fake.position == 500)
      fake.position += 1
      block = Block { is_reset, size: 0, checksum: 0, payload: [] }
      entry = Entry { block, checksum_before: 0, states: starting_states }
      if not board.post(number, entry) { fakes.swap_remove(number) }
    } else if board.send(number) is some(start) {
      fakes[number] = Fake { start, position: start }
    }
  }

  held = board.runs.map((_, run) => run.entries.size).sum()
  expect course.horizon < held <= 2 * course.racers * course.horizon
}
