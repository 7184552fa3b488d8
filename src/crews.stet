// What the two ways of compressing a file on several cores have in common. They're race.stet and
// relay.stet, and each needs its own port to be provided.
import cores
import tasks
import ./canceling { Canceled }
import ./format { Block }
import ./machine { Capacity }

pub trait Crew {
  core_count(self) -> Size

  // Does one core's share. `read_at(position, n)` returns n bytes, or fewer for the file's last
  // block. If the file ends before that, it has to fail.
  work<E>(self, number: Int, read_at: fn(Size, Size) -> List<u8> fails E) fails E | Canceled

  // Gives `visit` what `codec.each_block_of_segments` would. `check_input` is called once all of
  // the file has been read, and before the last block is given, so that its failure leaves the
  // output unfinished.
  each_block<E>(self, check_input: fn() fails E, visit: fn(Block, Capacity) fails E)
    fails E | Canceled
}

// Runs the crew, and beside it `output`, which has to call its `each_block`.
pub fn run<E: Copy>(
  crew: any Crew,
  read_at: concurrent fn(Size, Size) -> List<u8> fails E,
  output: concurrent fn() fails E | Canceled,
) fails E | Canceled {
  _ = tasks.all(() => cores.each(crew.core_count(), number => crew.work(number, read_at)), output)
}
