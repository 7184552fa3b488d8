import ./codec
import ./helpers { Source, noise, read_planned, shifting, tiny }

const settings = tiny(5, 64)

fn course_of(
  original: [u8],
  segment: Length,
  runners: Size,
  room: Size,
  batch: Length = 1,
) -> Course {
  count = original.chunks(64 * segment).count()
  Course { length: original.size / 64 + 1, segment, segments: count, batch, runners, room }
}

fn expect_same_as_one_core(
  original: [u8],
  segment: Length,
  runners: Size,
  room: Size,
  batch: Length,
) {
  var source = Source { bytes: original }, expected = List<(Block, Capacity)>()
  codec.each_block_of_segments(
    settings,
    segment,
    size => source.read(size),
    (block, states) => expected.push((block, states)),
  )

  course = course_of(original, segment, runners, room, batch)
  crew = Runners { settings, course }
  with Relay = new(course) {
    crews.run(
      crew,
      (at, size) => {
        _ = tasks.sleep(1ms)  // This makes the runners take turns.
        read_planned(original, 64 * (course.length - 1), at, size)
      },
      () => {
        var seen = List<(Block, Capacity)>()
        crew.each_block(() => {}, (block, states) => seen.push((block, states)))
        expect seen == expected
      },
    )
  }
}

test "a relay gives one core's blocks, wherever the file ends and however little room there is" {
  (runners, room) = each((2, 0), (4, 700), (3, 99_000))
  expect_same_as_one_core(
    shifting(5)[..each(1088, 1151, 1152, 1153)],
    each(1, 9),
    runners,
    room,
    each(1, 2, 9, 99),
  )
}

test "the runners may go in any order" {
  (segment, batch) = each((2, 1), (3, 2))
  simulate(only: [], () => expect_same_as_one_core(shifting(2), segment, 3, 500, batch))
}

type Fault = unreadable | unwritable | changed

test "a relay ends with the failure of any one read or write, or of the check of its input" {
  original = shifting(2)
  course = course_of(original, 2, 3, 500, each(1, 2))
  (fault, faulty_block) = (each(Fault.all), each(0..9))
  crew = Runners { settings, course }
  with Relay = new(course) {
    expect crews.run(
      crew,
      (at, size) => {
        _ = tasks.sleep(1ms)
        if fault is :unreadable and at <= 64 * faulty_block < at + size { fail fault }
        read_planned(original, 64 * (course.length - 1), at, size)
      },
      () => {
        var written = 0
        crew.each_block(
          () => if fault is :changed { fail fault },
          (block, _) => {
            if fault is :unwritable and written == faulty_block { fail fault }
            expect block.size == 64  // The output is never finished.
            written += 1
          },
        )
      },
    ) fails Fault(_)
  }
}

type Tally { count: Int = 0 }

locked port Reads = Tally { add, total }

fn Tally.add(edit self) { @count += 1 }

fn Tally.total(self) -> Int { @count }

test "however slow the output is, the runners fill the backlog and then wait" {
  original = noise(64 * 40)
  course = course_of(original, each(1, 10), 4, 6 * (64 + entry_overhead))
  crew = Runners { settings, course }
  with Relay = new(course), Reads = Tally {} {
    crews.run(
      crew,
      (at, size) => {
        Reads.add()
        read_planned(original, 64 * (course.length - 1), at, size)
      },
      () => {
        var taken = 0
        crew.each_block(
          () => { expect Reads.total() == course.length },
          (_, _) => {
            taken += 1
            _ = tasks.sleep(1h)

            // Besides those six, there's the next block, and one in each runner's hands.
            expect min(taken + 6, course.length) <= Reads.total() <= taken + 6 + 1 + 4
          },
        )
      },
    )
  }
}

test "a batch has 32 KiB, or 4,096 tiny windows" {
  (window, batch) = each((1, 4096), (16, 2048), (32_768, 1), (65_535, 1))
  expect course_for(tiny(0, window), 1, 1 << 20, 4)?.batch == batch
}

test "there's no relay on one core, or with one segment, a tiny file or a huge machine" {
  usual = Settings { ..tiny(0, 32_768), capacity: 1 << 22 }
  course = course_for(usual, 128, 1 << 27, 4) else panic("there are 32 segments")
  expect (course.length, course.segments, course.runners) == (4097, 32, 4)
  expect course_for(usual, 128, (1 << 22) + 1, 4)?.runners == 2
  expect course_for(usual, 1 << 30, 1 << 56, 64)?.room == 8 * max_room
  expect course_for(usual, 128, 1 << 27, 1) is none
  expect course_for(usual, each(128, Int.max_value()), 1 << 22, 4) is none
  expect course_for(tiny(0, 4), 1, 4096, 4) is none
  expect course_for(Settings { ..usual, capacity: 1 << 28 }, 128, 1 << 40, 4) is none
}
