// The places of a text that the parallel builder starts from, and the copies that join them later.
//
// Places are dealt into buckets by their first two words, so that a bucket's work fits in a core's
// cache. A place is left out if one copy has those two words and the one before them.
import parallel
import ./branches { counts_to_starts }
import ./copies { Copied }
import ./library { WordId }
import ./packed_text { PackedText }

// A place where a run starts, and the word before it.
pub data Member { place: u32, before: WordId = 0, hints: Hints = Hints {} }

pub data Hints {
  copies_from: u8 = 0,       // No copy of the run ends in fewer words. It's 0 if there's no copy.
  is_repeated: Bool = true,  // It's likely to be compared for a long way.
}

// A copy of the words source..source_end ends at `end`, where the word is `next`.
pub data Ending { source: u32, source_end: u32, end: u32, next: WordId }

// Places are dealt a block at a time, so that they take less room.
const block_bits = 16
const block_size = 1 << block_bits

data Dealt { offset: u16, hints: Hints = Hints {} }

// `dealt` is sorted by bucket. `endings` has the copies whose sources end in the block.
data Block { dealt: List<Dealt>, bucket_starts: List<u32>, endings: Endings }

pub type Places { blocks: List<Block> }

pub fn Places.of(text: PackedText, copied: [Copied], bucket_bits: Int) -> Places {
  var by_block = List.filled(text.size / block_size + 1, List<u32>())
  for i, one in copied { by_block[one.source_end() / block_size].push(u32(i)) }
  Places {
    blocks: parallel.filled_by(
      by_block.size,
      i => Block.of(
        text,
        copied,
        Endings.of(text, copied, by_block[i]),
        i * block_size,
        bucket_bits,
      ),
    ),
  }
}

simd fn Block.of(
  text: PackedText,
  copied: [Copied],
  take endings: Endings,
  start: Int,
  bucket_bits: Int,
) -> Block {
  end = min(start + block_size, text.size)
  var next = List.filled((1 << bucket_bits) + 1, u32(0)), unsorted = List<(u16, Dealt)>()
  var coming = endings.sorted[..]
  each_start(copied, start, end, (place, starts_copy) => {
    bucket = u16(((text.pair_at(place) *% 0xd6e8_feb8_6659_fd93) >> 48) >> (16 - bucket_bits))
    next[bucket] += 1
    while coming.first() is some(ending) and ending.source_end <= place { coming = coming[1..] }
    hints = if coming.first() is some(ending) {
      Hints {
        copies_from: u8(min(ending.source_end - place, 0xff)),
        is_repeated: starts_copy or ending.source <= place,
      }
    } else {
      Hints { copies_from: u8(min(end - place, 0xff)), is_repeated: starts_copy }
    }

    unsorted.push((bucket, Dealt { offset: u16(place - start), hints }))
  })

  var dealt = List.filled(counts_to_starts(edit next), Dealt { offset: 0 })
  bucket_starts = copy next
  for (bucket, one) in unsorted {
    dealt[next[bucket]] = one
    next[bucket] += 1
  }

  Block { dealt, bucket_starts, endings }
}

// Visits the places start..end that aren't left out, and says which of them start a copy.
inline fn each_start(copied: [Copied], start: Int, end: Int, visit: fn(Int, Bool)) {
  var from = start, next = copied.partition_point(one => one.end <= start)
  while from < end {
    (last, resume) = if copied.get(next) is some(one) {
      (Int(one.start), Int(one.end) - 1)
    } else {
      (end, end)
    }

    for place in from..min(last + 1, end) { visit(place, place == last) }
    (from, next) = (resume, next + 1)
  }
}

// Lists a bucket's places, without the words before them.
pub fn Places.gather(self, bucket: Int, edit members: List<Member>) {
  members.clear()
  for block in @blocks { block.bucket_starts.prefetch(bucket) }
  for number, block in @blocks {
    if @blocks.get(number + 8) is some(later) {
      later.dealt.prefetch(later.bucket_starts[bucket])
      later.dealt.prefetch(later.bucket_starts[bucket + 1])
    }

    for one in block.dealt[block.bucket_starts[bucket]..block.bucket_starts[bucket + 1]] {
      members.push(Member { place: u32(number * block_size + one.offset), hints: one.hints })
    }
  }
}

// Visits the copies whose sources end from `low` to `high`, and perhaps a few before them.
pub inline fn Places.each_ending<E>(self, low: Int, high: Int, visit: fn(Ending) fails E) {
  for number in low / block_size..=high / block_size {
    for ending in @blocks[number].endings.from(max(low, number * block_size)) {
      if ending.source_end > high { break }
      visit(ending)
    }
  }
}

// Loads what `each_ending` will read first.
pub inline fn Places.prefetch_endings(self, low: Int) {
  endings = @blocks[low / block_size].endings.from(low)
  for i in [0, 4, 8, 12] { endings.prefetch(i) }
}

// A block is divided into stretches that have a few endings each.
data Endings { sorted: List<Ending>, stretch_bits: Int, stretch_starts: List<u32> }

fn Endings.of(text: PackedText, copied: [Copied], chosen: [u32]) -> Endings {
  var sorted = chosen.map(i => {
    Ending {
      source: copied[i].source,
      source_end: copied[i].source_end(),
      end: copied[i].end,
      next: 0,
    }
  })

  for edit ending in sorted { ending.next = text.word_at(ending.end) }
  sorted.sort_by_int(ending => ending.source_end)
  stretch_bits = block_bits - min(u32(sorted.size / 4).bit_width(), block_bits)
  var stretch_starts = List.filled(block_size >> stretch_bits, u32(0))
  for ending in sorted {
    stretch_starts[(ending.source_end % block_size) >> stretch_bits] += 1
  }

  _ = counts_to_starts(edit stretch_starts)
  Endings { sorted, stretch_bits, stretch_starts }
}

// Returns the endings from this position's stretch on.
inline fn Endings.from(self, position: Int) -> [Ending] {
  @sorted[@stretch_starts[(position % block_size) >> @stretch_bits]..]
}
