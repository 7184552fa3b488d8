// Compresses and decompresses a stream, one window at a time. The machine carries over from each
// window to the next, and the arithmetic coder starts afresh.
//
// `read(n)` returns the next n bytes, or fewer if the input ends first.
import ./format { Block, Damaged, Place, Settings }
import ./machine { Capacity, Machine, restarted, starting_model }
import ./model { Model }
import ./payloads
import ./reader { Reader, Step }
import ./scouts { Scouts }
import ./segments { Length }
import ./watch { Watch }
import ./window { learned }

// Compresses the input, and calls `visit` with each block and the number of states after it.
pub fn each_block<E>(
  settings: Settings,
  read: fn(Size) -> List<u8> fails E,
  visit: fn(Block, Capacity) fails E,
) {
  claim before Machine.reset(_) { last Watch.calls_for_reset returned true }
  claim before Machine.reset(target) { target.is_full() }

  var compressor = Compressor.new(settings)
  loop {
    block = compressor.pack(read(settings.window))
    visit(block, compressor.machine.size)
    if block.size < settings.window { return }
  }
}

// Does the same with a new machine for each segment, if there are any.
pub fn each_block_of_segments<E>(
  settings: Settings,
  segment: Length?,
  read: fn(Size) -> List<u8> fails E,
  visit: fn(Block, Capacity) fails E,
) {
  length = segment else return each_block(settings, read, visit)
  var original = read(settings.window), index = 0
  loop {
    var compressor = Compressor.new(settings)
    loop {
      block = compressor.pack(original)
      visit(block, compressor.machine.size)
      if block.size < settings.window { return }
      original = read(settings.window)
      index += 1
      if segments.is_cut(length, index, original.size) { break }
    }
  }
}

pub type Compressor {
  pub readonly machine: Machine,
  pub readonly checksum: u32,
  scouts: Scouts,
  watch: Watch,
  is_reset_due: Bool,

  // The payload size of each window since the machine filled, counting the one that filled it.
  pub readonly costs: ProofOnly<List<Int>>,
}
  claim @is_reset_due == has_worsened(@costs, @watch.window)
  claim @costs.size == 0 or @machine.model().is_full()
  claim if not @is_reset_due {
    match @watch.best {
      some(best) => @costs.has(best) and every cost in @costs { best <= cost }
      none => @costs.size == 0
    }
  }
  claim if @is_reset_due { @watch.best is none }

pub spec fn Compressor.window(self) -> Int { @watch.window }

// The last window cost over a quarter more than an earlier one, and over an eighth of a bit per
// byte more.
pub spec fn has_worsened(costs: [Int], window: Int) -> Bool {
  last = costs.last() else return false
  any earlier in costs { 4 * last > 5 * earlier and 64 * (last - earlier) > window }
}

pub fn Compressor.new(settings: Settings) -> Compressor {
  claim result.machine.model() == starting_model(settings.capacity, settings.thresholds)
  claim result.checksum == 0 and result.costs.size == 0 and result.window() == settings.window

  Compressor {
    machine: Machine.new(settings.capacity, settings.thresholds),
    checksum: 0,
    scouts: Scouts.new(),
    watch: Watch.new(settings.window),
    is_reset_due: false,
    costs: proof_only([]),
  }
}

// Returns the block for the next window.
pub fn Compressor.pack(edit self, take original: List<u8>) -> Block {
  require original.size <= 65_535

  spec before = (old self).machine.model()
  spec bytes = old original
  claim never panics

  // The rule: there's a reset exactly when compression has worsened, and there's more to compress.
  claim result.is_reset == (bytes.size > 0 and has_worsened(old @costs, @window()))
  claim if bytes.size > 0 {
    @costs
      == (if result.is_reset { [] } else { old @costs })
        + if @machine.model().is_full() { [Int(result.payload.size)] } else { [] }
  }

  // The harm: a machine that has room is never thrown away.
  claim if result.is_reset { before.is_full() }

  // The block says all that happened to the machine.
  claim payloads.holds(result, model_for(result, before), bytes)
  claim @machine.model() == learned(model_for(result, before), bytes)
  claim result.checksum == format.next_checksum(old @checksum, result.is_reset, bytes)
  claim @checksum == result.checksum and @window() == (old self).window()

  is_reset = @is_reset_due and not original.is_empty()
  if is_reset { @machine.reset() }
  @checksum = format.next_checksum(@checksum, is_reset, original)

  // A window that coding doesn't shrink is stored, but the machine has still learned from it.
  coded = payloads.encode(edit @machine, edit @scouts, original)
  size = u16(original.size)
  payload = if coded.size < size { coded } else { original }
  if size > 0 {
    is_full = @machine.is_full()
    @is_reset_due = @watch.calls_for_reset(payload.size, is_full)
    @costs = proof_only(
      (if is_reset { [] } else { @costs }) + if is_full { [Int(payload.size)] } else { [] }
    )
  }

  Block { is_reset, size, checksum: @checksum, payload }
}

// Returns the machine with which a block begins, given the one that the last block left.
pub spec fn model_for(block: Block, before: Model) -> Model {
  if block.is_reset { restarted(before) } else { before }
}

// Restores a whole file. No window is written until its checksum has passed.
pub fn decompress<E>(read: fn(Size) -> List<u8> fails E, write: fn([u8]) fails E)
    fails E | Damaged {
  _ = each_window(format.open(read), none, read, (_, window) => write(window))
}

// Restores the blocks of a walk from the start of a segment. Passes on each window with its offset
// in the original, and returns where the last one ends.
pub fn each_window<E>(
  start: Place,
  until: Size?,
  read: fn(Size) -> List<u8> fails E,
  visit: fn(Size, [u8]) fails E,
) -> Size fails E | Damaged {
  var reader = Reader.new(start, until), decompressor = Decompressor.new(start.settings, none)
  while reader.next(read) is some(step) {
    visit(step.start.original_position, decompressor.restore_step(step))
  }

  reader.place.original_position
}

pub type Decompressor {
  pub readonly machine: Machine,
  pub readonly checksum: u32,
  scouts: Scouts,
  pub readonly is_joining: Bool,
}

// A decompressor can join a file at a block that has a reset, given the checksum before that block.
// It's then for the caller to check that the machine which was reset was full.
pub fn Decompressor.new(settings: Settings, joins_after: u32?) -> Decompressor {
  claim result.machine.model() == starting_model(settings.capacity, settings.thresholds)
  claim result.checksum == (joins_after else 0) and result.is_joining == (joins_after is not none)

  Decompressor {
    machine: Machine.new(settings.capacity, settings.thresholds),
    checksum: joins_after else 0,
    scouts: Scouts.new(),
    is_joining: joins_after is not none,
  }
}

// Makes it as new, without holding two machines at once.
pub fn Decompressor.start_segment(edit self) {
  claim @machine.model() == restarted((old self).machine.model())
  claim @checksum == 0 and not @is_joining

  @machine.reset()
  @checksum = 0
  @is_joining = false
}

// Restores the block of a walk's next step, with a new machine if it begins a segment.
pub fn Decompressor.restore_step(edit self, step: Step) -> List<u8> fails Damaged {
  claim if succeeds { result.size == step.block.size }

  if step.begins_segment { @start_segment() }
  @restore(step.block)
}

// Returns the next block's original bytes, if they pass its checksum.
pub fn Decompressor.restore(edit self, block: Block) -> List<u8> fails Damaged {
  claim never panics
  claim if succeeds { result.size == block.size }

  spec before = (old self).machine.model()
  spec is_reset = block.is_reset and not old @is_joining
  spec start = if is_reset { restarted(before) } else { before }

  // Whatever is returned has passed its checksum, and a reset is only believed of a full machine.
  claim if succeeds {
    block.checksum == format.next_checksum(old @checksum, block.is_reset, result)
      and @checksum == block.checksum
      and not @is_joining
      and (before.is_full() or not is_reset)
  }

  // A good block is never refused.
  claim every meant: List<u8> {
    if payloads.holds(block, start, meant)
        and (before.is_full() or not is_reset)
        and block.checksum == format.next_checksum(old @checksum, block.is_reset, meant) {
      succeeds and result == meant and @machine.model() == learned(start, meant)
    }
  }

  if block.is_reset and not @is_joining {
    if not @machine.is_full() { fail Damaged.bad_block }
    @machine.reset()
  }

  @is_joining = false
  original = payloads.original_of(edit @machine, edit @scouts, block)
  @checksum = format.next_checksum(@checksum, block.is_reset, original)
  if @checksum != block.checksum { fail Damaged.bad_block }
  original
}
