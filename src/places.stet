// The places of a text that the parallel builder starts from, and the copies that join them later.
//
// Places are dealt into buckets by their first two words, so that a bucket's work fits in a core's
// cache. A place is left out if one copy has those two words and the one before them.
import parallel
import ./branches { counts_to_starts }
import ./copies { Copied }
import ./library { WordId }
import ./packed_text { PackedText }

// A place where a run starts, and the word before it. No copy of the run ends until it has
// `copies_from` words.
pub data Member { place: u32, before: WordId = 0, copies_from: u32 = 0xffff_ffff }

// A copy of the words source..source_end ends at `end`, where the word is `next`.
pub data Ending { source: u32, source_end: u32, end: u32, next: WordId }

// Places are dealt a block at a time, so that they take less room.
const block_size = 1 << 16
const stretch_size = 64

data Dealt { offset: u16, copies_from: u8 }

data Block {
  dealt: List<Dealt>,  // sorted by bucket
  bucket_starts: List<u32>,
  endings: List<Ending>,      // those whose source ends in this block, sorted by that
  stretch_starts: List<u32>,  // how many of those end before each stretch of the block
}

pub type Places { blocks: List<Block> }

pub fn Places.of(text: PackedText, copied: [Copied], bucket_bits: Int) -> Places {
  var by_block = List.filled(text.size.ceil_div(block_size), List<u32>())
  for i, one in copied { by_block[one.source_end() / block_size].push(u32(i)) }
  Places {
    blocks: parallel.filled_by(
      by_block.size,
      i => Block.of(text, copied, by_block[i], i * block_size, bucket_bits),
    ),
  }
}

simd fn Block.of(
  text: PackedText,
  copied: [Copied],
  ending_here: [u32],
  start: Int,
  bucket_bits: Int,
) -> Block {
  end = min(start + block_size, text.size)
  var endings = ending_here.map(i => {
    one = copied[i]
    Ending {
      source: one.source,
      source_end: one.source_end(),
      end: one.end,
      next: text.word_at(one.end),
    }
  })

  endings.sort_by_int(ending => ending.source_end)
  var stretch_starts = List.filled((end + 1 - start) / stretch_size + 2, u32(0))
  for ending in endings {
    stretch_starts[(ending.source_end - start) / stretch_size] += 1
  }

  _ = counts_to_starts(edit stretch_starts)

  var next = List.filled((1 << bucket_bits) + 1, u32(0))
  var unsorted = List<(u16, Dealt)>()
  var passed = 0
  each_start(copied, start, end, place => {
    bucket = u16(((text.pair_at(place) *% 0xd6e8_feb8_6659_fd93) >> 48) >> (16 - bucket_bits))
    next[bucket] += 1
    while passed < endings.size and endings[passed].source_end <= place { passed += 1 }
    clear_until = if passed < endings.size { Int(endings[passed].source_end) } else { end }
    unsorted.push(
      (
        bucket,
        Dealt { offset: u16(place - start), copies_from: u8(min(clear_until - place, 0xff)) },
      )
    )
  })

  var dealt = List.filled(counts_to_starts(edit next), Dealt { offset: 0, copies_from: 0 })
  bucket_starts = copy next
  for (bucket, one) in unsorted {
    dealt[next[bucket]] = one
    next[bucket] += 1
  }

  Block { dealt, bucket_starts, endings, stretch_starts }
}

// Visits the places start..end that aren't left out.
inline fn each_start(copied: [Copied], start: Int, end: Int, visit: fn(Int)) {
  var from = start, next = copied.partition_point(one => one.end <= start)
  while from < end {
    (last, resume) = if copied.get(next) is some(one) {
      (Int(one.start), Int(one.end) - 1)
    } else {
      (end, end)
    }

    for place in from..min(last + 1, end) { visit(place) }
    (from, next) = (resume, next + 1)
  }
}

// Lists a bucket's places, without the words before them.
pub fn Places.gather(self, bucket: Int, edit members: List<Member>) {
  members.clear()
  for number, block in @blocks {
    if @blocks.get(number + 8) is some(later) {
      later.dealt.prefetch(later.bucket_starts[bucket + 1])
    }

    for one in block.dealt[block.bucket_starts[bucket]..block.bucket_starts[bucket + 1]] {
      members.push(Member {
        place: u32(number * block_size + one.offset),
        copies_from: one.copies_from,
      })
    }
  }
}

// Visits the copies whose sources end from `low` to `high`, some at a time.
pub inline fn Places.endings_in<E>(self, low: Int, high: Int, visit: fn([Ending]) fails E) {
  for number in low / block_size..=high / block_size {
    block = @blocks[number]
    start = if low > number * block_size { block.endings_before(low) } else { 0 }
    end = if high + 1 < (number + 1) * block_size {
      block.endings_before(high + 1)
    } else {
      block.endings.size
    }

    visit(block.endings[start..end])
  }
}

fn Block.endings_before(self, position: Int) -> Int {
  stretch = position % block_size / stretch_size
  (start, end) = (@stretch_starts[stretch], @stretch_starts[stretch + 1])
  start + @endings[start..end].partition_point(ending => ending.source_end < position)
}
