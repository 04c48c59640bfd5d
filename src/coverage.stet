// Counts how many of a draft's words each document covers. A word is covered just if it's in a
// window, which is a run of exactly `min_words` draft words, that the document has.
import ./library { Library, WordId }
import ./matcher { Match, Matcher, NodeId }
import ./passages { MinWords }

// A document is read this many words at a time.
const chunk_words = 1 << 14

// Has a bit for each of the draft's 64 words from `64 * block` on.
data Places { block: Int, bits: u64 }

// Equal windows have the same tail, and `starts` says where each tail's windows start. As bits,
// they're quick to mark even if a draft repeats a window thousands of times.
type Windows { wording: Matcher, size: MinWords, tails: List<NodeId>, starts: List<List<Places>> }

pub fn by_document(approved: Library, draft: [WordId], min_words: MinWords) -> List<Int> {
  windows = Windows.of(draft, min_words)
  bounds = library.divide(approved.document_count(), 1)
  parts = approved.map_parts(bounds, (own, first, end) => {
    var counts = List<Int>(), found = List.filled(draft.size.ceil_div(64), u64(0))
    var last_seen_in = List.filled(windows.tails.size, -1)
    for document in first..end {
      windows.each_in(own, document, tail => {
        if replace(edit last_seen_in[tail], document) != document {
          for places in windows.starts[tail] { found[places.block] |= places.bits }
        }
      })

      counts.push(count_covered(found, min_words))
      found.fill(0)
    }

    counts
  })

  library.join_parts(parts, bounds)
}

fn Windows.of(draft: [WordId], size: MinWords) -> Windows {
  wording = Matcher.of(draft)
  tails = wording.tails(size)
  var starts = tails.map(_ => List<Places>())
  for start in 0..=draft.size - size {
    edit places = starts[tails[wording.prefixes[start + size]]]
    if places.last()?.block != start / 64 { places.push(Places { block: start / 64, bits: 0 }) }
    places[places.size - 1].bits |= u64(1) << (start % 64)
  }

  Windows { wording, size, tails, starts }
}

// Passes `visit` the tail of each window that the document has.
inline fn Windows.each_in(self, approved: Library, document: Int, visit: fn(NodeId)) {
  span = approved.span_of(document)
  var found = Match {}
  for start in span.start..span.end by chunk_words {
    for word in approved.excerpt(start, min(start + chunk_words, span.end)).words {
      found = @wording.step(found, word)
      if found.length >= @size { visit(@tails[found.node]) }
    }
  }
}

// Counts the words that are in any window, given a bit for each window's start.
fn count_covered(starts: [u64], size: MinWords) -> Int {
  var count = 0, reached = 0
  for block, bits in starts {
    if bits == 0 { continue }

    // This spreads each start over the rest of its window, as far as the block goes.
    var covered = bits, spread = 1
    while spread < min(size, 64) {
      shift = min(spread, size - spread)
      covered |= covered <<% shift
      spread += shift
    }

    // The words before `reached` have been counted, and the last window may go past the block.
    (first, end) = (64 * block, 64 * block + bits.bit_width() - 1 + size)
    if reached < first + 64 { count += (covered >> max(reached - first, 0)).count_ones() }
    count += max(end - max(reached, first + 64), 0)
    reached = end
  }

  count
}
