// Compresses the input on as many cores as will help, for a file or for a report.
import cores
import io
import ./codec
import ./crews { Crew }
import ./format { Block, Settings }
import ./input { Input, RandomInput }
import ./machine { Capacity }
import ./output { Output }
import ./race { Race, Racers }
import ./relay { Relay, Runners }
import ./report
import ./segments { Length }

pub data Job { settings: Settings, segment: Length?, product: Product, output: Output }

// What the blocks are made into.
pub type Product = file | report(row_size: Int)

pub fn Job.run(self, input: Input, edit reader: io.Reader) {
  if input.at_random() is some(file) and @crew_for(file.size, cores.count()) is some(choice) {
    match choice {
      :race(crew) => with Race = race.new(crew.course) { @share(crew, input, file) }
      :relay(crew) => with Relay = relay.new(crew.course) { @share(crew, input, file) }
    }
  } else {
    @write(input, visit => {
      codec.each_block_of_segments(
        @settings,
        @segment,
        size => input.read_window(edit reader, size),
        visit,
      )
    })
  }
}

type Choice = race(Racers) | relay(Runners)

// Returns none if one core is to do it all. A race needs the whole file to be one segment.
fn Job.crew_for(self, file_size: Size, core_count: Size) -> Choice? {
  settings = @settings
  if @segment is some(length) and length < file_size.ceil_div(settings.window) {
    :relay(Runners {
      settings,
      course: try relay.course_for(settings, length, file_size, core_count),
    })
  } else {
    :race(Racers { settings, course: try race.course_for(settings, file_size, core_count) })
  }
}

fn Job.share(self, crew: any Crew, input: Input, file: RandomInput) {
  crews.run(
    crew,
    (at, size) => input.explain_shrinking(() => file.read(at, size)),
    () => @write(input, visit => crew.each_block(() => input.check_size(), visit)),
  )
}

fn Job.write<E>(
  self,
  input: Input,
  each_block: fn(fn(Block, Capacity) fails io.Error) fails E | io.Error,
) {
  @output.write(input, write => match @product {
    :file => format.write_file(@settings, @segment, each_block, write)
    :report(row_size) =>
      report.trace(@settings, @segment, row_size, each_block, line => write("{line}\n"))
  })
}
