// Finds copies by where their sources end, which is where they join the parallel builder's groups.
import parallel
import ./branches { counts_to_starts }
import ./copies { Copied }
import ./library { WordId }
import ./packed_text { PackedText }

// A copy of the words source..source_end ends at `end`, where the word is `next`.
pub data Ending { source: u32, source_end: u32, end: u32, next: WordId }

const block_bits = 16
pub const block_size = 1 << block_bits

// Each block of the text has the copies whose sources end in it.
pub type Endings { blocks: List<Block> }

pub fn Endings.of(text: PackedText, copied: [Copied]) -> Endings {
  var by_block = List.filled(text.size / block_size + 1, List<u32>())
  for i, one in copied { by_block[one.source_end() / block_size].push(u32(i)) }
  Endings { blocks: parallel.map(by_block, chosen => Block.of(text, copied, chosen)) }
}

// Returns a block's endings from this position's stretch on, in order.
pub inline fn Endings.rest_of_block(self, position: Int) -> [Ending] {
  block = @blocks[position / block_size]
  block.sorted[block.stretch_starts[(position % block_size) >> block.stretch_bits]..]
}

// Visits the copies whose sources end from `low` to `high`, and perhaps a few before them.
pub inline fn Endings.each<E>(self, low: Int, high: Int, visit: fn(Ending) fails E) {
  for number in low / block_size..=high / block_size {
    for ending in @rest_of_block(max(low, number * block_size)) {
      if ending.source_end > high { break }
      visit(ending)
    }
  }
}

// Loads what `each` will read first.
pub inline fn Endings.prefetch(self, low: Int) {
  rest = @rest_of_block(low)
  for i in [0, 4, 8, 12] { rest.prefetch(i) }
}

// A block is divided into stretches that have a few endings each.
data Block { sorted: List<Ending>, stretch_bits: Int, stretch_starts: List<u32> }

fn Block.of(text: PackedText, copied: [Copied], chosen: [u32]) -> Block {
  var sorted = chosen.map(i => {
    Ending {
      source: copied[i].source,
      source_end: copied[i].source_end(),
      end: copied[i].end,
      next: 0,
    }
  })

  // In a loop of their own, these cache misses overlap.
  for edit ending in sorted { ending.next = text.word_at(ending.end) }
  sorted.sort_by_int(ending => ending.source_end)
  stretch_bits = block_bits - min(u32(sorted.size / 4).bit_width(), block_bits)
  var stretch_starts = List.filled(block_size >> stretch_bits, u32(0))
  for ending in sorted {
    stretch_starts[(ending.source_end % block_size) >> stretch_bits] += 1
  }

  _ = counts_to_starts(edit stretch_starts)
  Block { sorted, stretch_bits, stretch_starts }
}
