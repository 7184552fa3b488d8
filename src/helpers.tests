import random
import ./format { Settings, Window }
import ./machine { Thresholds, starting_states }

// Stands in for a file that's being read.
pub data Source { bytes: [u8] }

pub fn Source.read(edit self, size: Size) -> List<u8> {
  piece = copy @bytes.first_items(size)
  @bytes = @bytes[piece.size..]
  piece
}

// Returns settings under which a few hundred bytes can fill the machine.
pub fn tiny(spare_states: Int, window: Window) -> Settings {
  Settings {
    capacity: starting_states + spare_states,
    thresholds: Thresholds { route: 1, others: 1 },
    window,
  }
}

pub fn noise(size: Size) -> List<u8> {
  var rng = random.new(1)
  List.filled_by(size, _ => u8(rng.below(256)))
}

// Returns stretches of 256 bytes, each of which repeats a phrase that's unlike the last one's.
pub fn shifting(stretches: Size) -> List<u8> {
  phrases = noise(8 * stretches)
  List.filled_by(256 * stretches, index => phrases[index / 256 * 8 + index % 8])
}
