// Remembers a bar's last few blocks, to notice samples that are handed in again. A live coil's
// noise never repeats, so those come from a frozen ADC or a buffer that wasn't refilled.
import ./samples { BarSamples, CoilSamples, block_size }

const remembered_blocks = 8

// A ring, which fills from its first slot.
pub type History {
  slots: [BarSamples; remembered_blocks] = [[[0; block_size]; 3]; remembered_blocks],
  filled: Int where 0 <= it <= remembered_blocks = 0,
  next: Int where 0 <= it < remembered_blocks = 0,
  pub readonly added: ProofOnly<List<BarSamples>> = proof_only([]),  // All of them, oldest first.
}
  claim @filled == min(@added.size, remembered_blocks) and @next == @added.size % remembered_blocks
  claim every at in @added.size - @filled..@added.size {
    @slots[at % remembered_blocks] == @added[at]
  }

pub fn History.new() -> History { History {} }

// All of one coil's samples equal that coil's in one of the last eight earlier blocks.
pub spec fn has_stale_coil(bar: BarSamples, earlier: [BarSamples]) -> Bool {
  any at in max(earlier.size - 8, 0)..earlier.size {
    earlier[at][0] == bar[0] or earlier[at][1] == bar[1] or earlier[at][2] == bar[2]
  }
}

// Takes in the bar's next block, and returns whether it has a stale coil.
pub fn History.add(edit self, bar: BarSamples) -> Bool {
  claim result == has_stale_coil(bar, old @added)
  claim @added == old @added + [bar]

  // Every filled slot holds one of the last eight blocks.
  prove every slot in 0..@filled {
    @slots[slot]
      == @added[@added.size - @next + slot - if slot < @next { 0 } else { remembered_blocks }]
  }

  is_stale = @slots[..@filled].any(earlier => shares_a_coil(bar, earlier))
  @slots[@next] = bar
  @filled = min(@filled + 1, remembered_blocks)
  @next = (@next + 1) % remembered_blocks
  @added = proof_only(@added + [bar])
  is_stale
}

fn shares_a_coil(a: BarSamples, b: BarSamples) -> Bool {
  are_equal(a[0], b[0]) or are_equal(a[1], b[1]) or are_equal(a[2], b[2])
}

// The first sample nearly always settles it, and is much quicker to compare.
fn are_equal(a: CoilSamples, b: CoilSamples) -> Bool { a[0] == b[0] and a == b }
