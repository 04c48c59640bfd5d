// The places of a text that the parallel builder starts from.
//
// They're dealt into buckets by their first two words, so that a bucket's work fits in a core's
// cache. A place is left out if one copy has those two words and the one before them.
import parallel
import ./branches { counts_to_starts }
import ./copies { Copied }
import ./endings { Endings }
import ./hashing
import ./library { WordId }
import ./packed_text { PackedText }

// A place where a run starts, and the word before it.
pub data Member {
  place: u32,
  before: WordId = 0,
  copies_from: u8 = 0,       // No copy of the run ends in fewer words. It's 0 if there's no copy.
  is_repeated: Bool = true,  // It's likely to be compared for a long way.
}

pub const far: u8 = 0xff

// One core deals this many places at a time. From its highest bit, a dealt place has its offset in
// the span, `is_repeated` and `copies_from`.
const span_size = 1 << 19
const buckets_per_job = 8

// One span's places in one job's buckets.
data Hand { dealt: List<u32>, bucket_starts: List<u32> }

// A job owns its places, so that their memory is freed as the branches fill it.
pub type Job { pub readonly bucket_count: Int, hands: List<Hand> = [] }

pub fn deal(text: PackedText, copied: [Copied], ends: Endings, bucket_bits: Int) -> List<Job> {
  bucket_count = min(1 << bucket_bits, buckets_per_job)
  var jobs = List.filled((1 << bucket_bits) / bucket_count, Job { bucket_count })
  spans = parallel.filled_by(text.size.ceil_div(span_size), i => {
    deal_span(text, copied, ends, i * span_size, bucket_bits)
  })

  for hands in take spans {
    for i, hand in take hands { jobs[i].hands.push(hand) }
  }

  jobs
}

simd fn deal_span(
  text: PackedText,
  copied: [Copied],
  ends: Endings,
  span_start: Int,
  bucket_bits: Int,
) -> List<Hand> {
  var next = List.filled((1 << bucket_bits) + 1, u32(0))
  var buckets = List<u16>()
  var unsorted = List<u32>()
  for start in span_start..min(span_start + span_size, text.size) by endings.block_size {
    end = min(start + endings.block_size, text.size)
    var coming = ends.rest_of_block(start)
    each_start(copied, start, end, (place, starts_copy) => {
      bucket = u16(((text.pair_at(place) *% hashing.scrambler) >> 48) >> (16 - bucket_bits))
      next[bucket] += 1
      buckets.push(bucket)

      while coming.first() is some(ending) and ending.source_end <= place { coming = coming[1..] }
      copies_from = min((coming.first()?.source_end else u32(end)) - place, far)
      is_repeated = starts_copy or (coming.first() is some(ending) and ending.source <= place)
      unsorted.push(u32(((place - span_start) << 9) | (Int(is_repeated) << 8) | copies_from))
    })
  }

  var sorted = List.filled(counts_to_starts(edit next), u32(0))
  starts = copy next
  for i, bucket in buckets {
    sorted[next[bucket]] = unsorted[i]
    next[bucket] += 1
  }

  List.filled_by((1 << bucket_bits).ceil_div(buckets_per_job), job => {
    own = starts[job * buckets_per_job..].first_items(buckets_per_job + 1)
    Hand { dealt: sorted[own[0]..own[own.size - 1]], bucket_starts: own.map(at => at - own[0]) }
  })
}

// Visits the places start..end that aren't left out, and says which of them start a copy.
inline fn each_start(copied: [Copied], start: Int, end: Int, visit: fn(Int, Bool)) {
  var from = start, next = copied.partition_point(one => one.end <= start)
  while from < end {
    (last, resume) = if copied.get(next) is some(one) {
      (Int(one.start), Int(one.end) - 1)
    } else {
      (end, end)
    }

    for place in from..min(last + 1, end) { visit(place, place == last) }
    (from, next) = (resume, next + 1)
  }
}

// Lists a bucket's places, without the words before them.
pub fn Job.gather(self, bucket: Int, edit members: List<Member>) {
  members.clear()
  for span, hand in @hands {
    for dealt in hand.dealt[hand.bucket_starts[bucket]..hand.bucket_starts[bucket + 1]] {
      place = u32(span * span_size) + (dealt >> 9)
      members.push(Member { place, copies_from: u8.wrap(dealt), is_repeated: dealt & 0x100 != 0 })
    }
  }
}
