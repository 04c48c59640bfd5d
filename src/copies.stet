// Finds stretches of a text that repeat earlier ones, so that neither the builder nor the saved
// text has to go through a stock clause again. It's quick and may miss some, which only costs time
// and room.
//
// The words outside every copy are originals, and a copy's source is always among those.
import parallel
import ./hashing
import ./packed_text { PackedText }

// The words start..end are the same as those from `source` on.
pub data Copied { start: u32, end: u32, source: u32 }

pub inline fn Copied.source_end(self) -> u32 { @source + (@end - @start) }

pub inline fn Copied.back(self) -> u32 { @start - @source }

pub spec fn are_true(copied: [Copied], text: PackedText) -> Bool {
  every one in copied { is_true(one, text) }
}

pub spec fn is_true(one: Copied, text: PackedText) -> Bool {
  opaque

  every at in Int(one.start)..one.end { text.word(at) == text.word(one.source + (at - one.start)) }
}

const min_length = 5
const default_block_size = 1 << 16

// About one place in this many is an anchor, as chosen by the words there.
const anchor_spacing = 16

// An anchor among originals, with how many more of them come before it and after it.
data Anchor { place: u32 = 0, after: u16 = 0, before: u8 = 0, tag: u8 = 0 }
data Probe { slot: u32, anchor: Anchor }

// Returns copies in the text's order. The blocks of a round are searched at once, for the anchors
// of earlier rounds.
pub fn find(
  text: PackedText,
  block_size: Int = default_block_size,
  spacing: u64 = anchor_spacing,
) -> List<Copied> {
  // So a changed word is never inside a copy.
  claim are_true(result, text)

  var anchors = List.filled(text.size / Int(2 * spacing) + 1, Anchor {})
  var found = List<Copied>(), done = 0
  while done * block_size < text.size {
    invariant are_true(found, text)

    count = min(round_size(done), text.size.ceil_div(block_size) - done)
    results = parallel.filled_by(count, i => {
      start = (done + i) * block_size
      search_block(text, anchors, start, min(start + block_size, text.size), spacing)
    })

    for (copies, originals) in results {
      found.extend(copies)
      for i, probe in originals {
        if originals.get(i + 16) is some(later) { anchors.prefetch(later.slot) }
        if anchors[probe.slot].after == 0 { anchors[probe.slot] = probe.anchor }
      }
    }

    done += count
  }

  found
}

// Rounds are sized to keep this many cores busy. It isn't the machine's own number, so that every
// machine finds the same copies and saves the same index.
const round_cores = 4

// Returns how many blocks to search at once, after `done` of them. A block can't find copies from
// its own round, so rounds start small. Later ones add about a quarter to what's done, which misses
// little, and spares the cores from waiting for each other as often.
fn round_size(done: Int) -> Int {
  quarter = done / 4
  max(min(done + 1, round_cores), quarter - quarter % round_cores)
}

// Returns a block's copies, and the anchors among its originals.
simd fn search_block(
  text: PackedText,
  anchors: [Anchor],
  start: Int,
  end: Int,
  spacing: u64,
) -> (List<Copied>, List<Probe>) {
  claim are_true(result.0, text)

  var probes = probes_in(text, start, end, anchors.size, spacing)
  var found = List<Copied>()
  var done = start
  for i, probe in probes {
    if probes.get(i + 24) is some(later) { anchors.prefetch(later.slot) }
    if probes.get(i + 12) is some(soon) { text.prefetch(anchors[soon.slot].place) }
    place = Int(probe.anchor.place)
    known = anchors[probe.slot]
    if place < done or known.after == 0 or known.tag != probe.anchor.tag { continue }
    (low, high) = (max(done, place - known.before), min(end, place + known.after))
    align(text, place, place - known.place, low, high, edit found)
    if found.last() is some(last) { done = last.end }
  }

  var kept = 0, next = 0
  for i in 0..probes.size {
    var probe = probes[i]
    place = Int(probe.anchor.place)
    while next < found.size and found[next].end <= place { next += 1 }
    from = if next > 0 { Int(found[next - 1].end) } else { start }
    to = if next < found.size { Int(found[next].start) } else { end }
    if to <= place { continue }
    probe.anchor.before = u8(min(place - from, 0xff))
    probe.anchor.after = u16(min(to - place, 0xffff))
    probes[kept] = probe
    kept += 1
  }

  probes.truncate(kept)
  (found, probes)
}

inline fn probes_in(
  text: PackedText,
  start: Int,
  end: Int,
  slots: Int,
  spacing: u64,
) -> List<Probe> {
  var probes = List<Probe>(), places = [0; 1024]
  threshold = u64.max_value() / spacing
  for first in start..end by places.size {
    var count = 0
    for place in first..min(first + places.size, end) {
      places[count] = place
      count += Int(text.hash_at(place) <= threshold)
    }

    for place in places[..count] {
      hash = (text.hash_at(place).rotate_left(29) ^ text.hash_at(min(place + 2, end)))
        *% hashing.scrambler
      anchor = Anchor { place: u32(place), tag: u8.wrap(hash >> 24) }
      probes.push(Probe { slot: u32(hash.mul_high(u64(slots))), anchor })
    }
  }

  probes
}

// Going back from an anchor, a comparison stops at this many words in a row that differ. So it
// steps over a single changed word.
const look_behind = 2

// Going forward, it stops once this many words since the last copy, or the anchor, have begun no
// other. So it steps over a changed name of up to three words.
const look_ahead = 4

// Compares the words around `place`, within low..high, with those `shift` before them. It goes on
// past a changed name or number.
inline fn align(
  text: PackedText,
  place: Int,
  shift: Int,
  low: Int,
  high: Int,
  edit found: List<Copied>,
) {
  claim if are_true(old found, text) { are_true(found, text) }

  var start = place, at = place
  while at > max(low, start - look_behind) {
    at -= 1
    if text.word_at(at) == text.word_at(at - shift) { start = at }
  }

  var reached = place
  while start < min(high, reached + look_ahead) {
    same = min(text.common_length(u32(start - shift), u32(start), u32(high - start)), high - start)
    if same >= min_length {
      found.push(Copied { start: u32(start), end: u32(start + same), source: u32(start - shift) })
      reached = max(reached, start + same)
    }

    start += same + 1
  }
}
