import ./helpers { Source, noise, read_planned, shifting, tiny }

fn expect_same_as_one_core(settings: Settings, original: [u8], racers: Size, reach: Size) {
  var source = Source { bytes: original }, expected = List<(Block, Capacity)>()
  codec.each_block(
    settings,
    size => source.read(size),
    (block, states) => expected.push((block, states)),
  )

  course = Course { length: expected.size, racers, min_gap: 4, horizon: reach }
  crew = Racers { settings, course }
  with Race = new(course) {
    crews.run(
      crew,
      (at, size) => {
        _ = tasks.sleep(1ms)  // This makes the racers take turns.
        read_planned(original, 64 * (course.length - 1), at, size)
      },
      () => {
        var seen = List<(Block, Capacity)>()
        crew.each_block(() => {}, (block, states) => seen.push((block, states)))
        expect seen == expected
      },
    )
  }
}

test "a race gives one core's blocks" {
  (racers, reach) = each((1, 1), (4, 1), (3, 12), (4, 100))
  original = concat([shifting(6), noise(200), List.filled(300, u8(0)), shifting(4)])
  expect_same_as_one_core(tiny(each(0, 20), 64), original, racers, reach)
}

test "a race may end with an empty block, even where a reset is due" {
  original = shifting(4)[..each(0, 768, 768 + 64, 768 + 65)]
  expect_same_as_one_core(tiny(0, 64), original, 3, 100)
}

test "the racers may go in any order" {
  simulate(only: [], () => expect_same_as_one_core(tiny(0, 64), shifting(3), 3, 8))
}

type Fault = unreadable | unwritable

test "a race ends with the failure of any one read or write" {
  settings = tiny(0, 64)
  original = shifting(3)
  course = Course { length: 13, racers: 3, min_gap: 2, horizon: 8 }
  (fault, faulty_block) = (each(Fault.all), each(0..13))
  crew = Racers { settings, course }
  with Race = new(course) {
    expect crews.run(
      crew,
      (at, size) => {
        _ = tasks.sleep(1ms)
        if fault is :unreadable and at == 64 * faulty_block { fail fault }
        read_planned(original, 64 * (course.length - 1), at, size)
      },
      () => {
        var written = 0
        crew.each_block(
          () => {},
          (_, _) => {
            if fault is :unwritable and written == faulty_block { fail fault }
            written += 1
          },
        )
      },
    ) fails Fault(_)
  }
}

type Reads { ends: List<Size> = [] }

locked port Input = Reads { note, end, has }

fn Reads.note(edit self, end: Size) { @ends.push(end) }

fn Reads.end(self) -> Size? { @ends.max() }

fn Reads.has(self, end: Size) -> Bool { @ends.has(end) }

test "the input is checked after every window has been read, and before the last block" {
  settings = tiny(0, 64)
  original = shifting(4)[..each(768, 800)]
  course = Course { length: 13, racers: each(1, 3), min_gap: 2, horizon: 100 }
  crew = Racers { settings, course }
  with Race = new(course), Input = Reads {} {
    expect crews.run(
      crew,
      (at, size) => {
        _ = tasks.sleep(1ms)
        Input.note(at + size)
        read_planned(original, 64 * (course.length - 1), at, size)
      },
      () => {
        crew.each_block(
          () => {
            for window in 1..=course.length { expect Input.has(64 * window) }
            fail Fault.unreadable
          },
          (block, _) => { expect block.size == 64 },
        )
      },
    ) fails Fault(_)
  }
}

test "however slow the output is, the racers read just as far ahead of it as the horizon" {
  settings = tiny(0, 64)
  original = shifting(10)
  course = Course { length: 41, racers: each(1, 4), min_gap: 2, horizon: each(1, 12) }
  crew = Racers { settings, course }
  with Race = new(course), Input = Reads {} {
    crews.run(
      crew,
      (at, size) => {
        Input.note(at + size)
        read_planned(original, 64 * (course.length - 1), at, size)
      },
      () => {
        var taken = 0
        crew.each_block(
          () => {},
          (_, _) => {
            taken += 1
            _ = tasks.sleep(1h)
            expect Input.end() == 64 * min(taken + course.horizon, course.length)
          },
        )
      },
    )
  }
}

test "there's no race on one core, or with a small file, tiny windows or a huge machine" {
  usual = Settings { ..tiny(0, 32_768), capacity: 1 << 22 }
  expect course_for(usual, 1 << 27, 4) == Course { length: 4097, racers: 4, min_gap: 256, horizon }
  expect course_for(usual, 1 << 27, 64)?.racers == 8
  expect course_for(usual, 1 << 27, 1) is none
  expect course_for(usual, 1 << 22, 4) is none
  expect course_for(Settings { ..usual, window: 100 }, 1 << 27, 4) is none
  expect course_for(Settings { ..usual, capacity: 1 << 28 }, 1 << 40, 4) is none
}
