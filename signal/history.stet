// Remembers a bar's last few blocks, to notice samples that are handed in again. A live coil's
// noise never repeats, so those come from a frozen ADC or a buffer that wasn't refilled.
import ./samples { BarSamples, CoilSamples, block_size }

const remembered_blocks = 8

// A ring, which fills from its first slot.
pub type History {
  slots: [BarSamples; remembered_blocks] = [[[0; block_size]; 3]; remembered_blocks],
  filled: Int where 0 <= it <= remembered_blocks = 0,
  next: Int where 0 <= it < remembered_blocks = 0,
}

pub fn History.new() -> History { History {} }

// Takes in the bar's next block. Returns whether any coil's samples are all the same as that coil's
// in one of the eight blocks before.
pub fn History.add(edit self, bar: BarSamples) -> Bool {
  is_stale = @slots[..@filled].any(earlier => shares_a_coil(bar, earlier))
  @slots[@next] = bar
  @filled = min(@filled + 1, remembered_blocks)
  @next = (@next + 1) % remembered_blocks
  is_stale
}

fn shares_a_coil(a: BarSamples, b: BarSamples) -> Bool {
  are_equal(a[0], b[0]) or are_equal(a[1], b[1]) or are_equal(a[2], b[2])
}

// The first sample nearly always settles it, and is much quicker to compare.
fn are_equal(a: CoilSamples, b: CoilSamples) -> Bool { a[0] == b[0] and a == b }
