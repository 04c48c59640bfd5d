// Gives each spelling a number, in the order that they first appear.
part proofs/vocabulary

import xxh
import ./hashing
import ./library { WordId, boundary, unknown }
import ./numbers { Numbers }
import ./storage { Unreadable }
import ./words { Word }

// A word of up to 11 bytes is its own key, with its size in the top byte. A longer one's key is a
// hash, with `long_mark` in place of the size.
data Key { low: u64, high: u32 }

const max_short = 11
const long_mark: u32 = 0xff00_0000

const key_masks = List.filled_by(max_short + 1, size => {
  ones = List.filled_by(12, i => if i < size { u8(0xff) } else { 0 })
  Key { low: ones.load_le64(0), high: ones.load_le32(8) }
})

inline fn key_of(bytes: [u8], start: Size, end: Size) -> Key {
  claim result.stands_for(Word { start, end }.spelling(bytes))

  size = end - start
  if size > max_short or start + 12 > bytes.size { return slow_key_of(bytes[start..end]) }
  key = Key {
    low: bytes.load_le64(start) & key_masks[size].low,
    high: (bytes.load_le32(start + 8) & key_masks[size].high) | (u32(size) << 24),
  }

  proof masked_key_stands_for(key, bytes, start, size, key_masks[size])
  key
}

fn slow_key_of(spelling: [u8]) -> Key {
  claim result.stands_for(spelling)

  if spelling.size > max_short { return Key { low: xxh.xxh64(spelling), high: long_mark } }
  rest = u32(spelling[min(spelling.size, 8)..].load_le64_padded())
  key = Key { low: spelling.load_le64_padded(), high: rest | (u32(spelling.size) << 24) }
  key
}

// Returns the slot where the search for this key begins.
inline fn Key.home(self, slot_count: Size) -> Int {
  mixed = (@low ^ u64(@high).rotate_left(37)) *% hashing.golden_ratio
  Int(((mixed ^ (mixed >> 32)) *% hashing.scrambler).mul_high(u64(slot_count)))
}

data Slot { low: u64 = 0, high: u32 = 0, word: WordId = unknown }
data Sought { key: Key, home: Int }

// `starts` says where each word starts in `bytes`, and where the last one ends.
// No word is empty, so the empty spelling has the boundary's number.
pub type Spellings { bytes: List<u8> = [], starts: List<Size> = [0, 0] }
  claim @starts.size >= 2 and @starts[0] == 0 and @starts[1] == 0
  claim @starts.last() == @bytes.size

pub spec fn Spellings.spelling(self, word: Int) -> [u8]? {
  opaque

  if 0 <= word < @starts.size - 1 and @starts[word] <= @starts[word + 1] <= @bytes.size {
    some(@bytes[@starts[word]..@starts[word + 1]])
  } else {
    none
  }
}

// Words have only been added.
pub spec fn Spellings.extends(self, earlier: Spellings) -> Bool {
  earlier.bytes.is_prefix_of(@bytes) and earlier.starts.is_prefix_of(@starts)
}

fn Spellings.push(edit self, spelling: [u8]) -> WordId {
  claim @extends(old self) and @spelling(result) == spelling

  word = @count()
  @bytes.extend(spelling)
  @starts.push(@bytes.size)
  word
}

pub fn Spellings.count(self) -> u32 { u32(@starts.size - 1) }

pub fn Spellings.of(self, word: WordId) -> [u8] { @bytes[@starts[word]..@starts[word + 1]] }

inline fn Spellings.key(self, word: WordId) -> Key {
  claim @spelling(word) is some(spelling) and result.stands_for(spelling)

  key_of(@bytes, @starts[word], @starts[word + 1])
}

// A vocabulary that's still growing. Finding a short word reads only its slot.
pub type Interner {
  pub readonly spellings: Spellings = Spellings {},
  slots: List<Slot>,
  sought: List<Sought> = [],
}
  claim every slot in @slots { slot.is_right(@spellings) }

pub fn Interner.new(expected_words: u32 = 16) -> Interner {
  Interner { slots: slots_for(Spellings {}, 2 << expected_words.bit_width()) }
}

pub fn Interner.count(self) -> u32 { @spellings.count() }

pub fn Interner.into_spellings(take self) -> Spellings { take @spellings }

pub fn Interner.intern(edit self, spelling: [u8]) -> WordId {
  @find_or_add(slow_key_of(spelling), spelling)
}

// The spelling of word `i` of those whose starts and ends are in `bounds`.
pub spec fn bounded(bytes: [u8], bounds: [Size], i: Int) -> [u8] {
  opaque

  Word { start: bounds.get(2 * i) else 0, end: bounds.get(2 * i + 1) else 0 }.spelling(bytes)
}

// Numbers those words.
pub simd fn Interner.intern_all(edit self, bytes: [u8], bounds: [Size], edit words: [WordId]) {
  require bounds.size == 2 * words.size

  // Each word gets a number that has its very spelling, and no number's spelling changes.
  claim every i, word in words { @spellings.spelling(word) == bounded(bytes, bounds, i) }
  claim @spellings.extends(old @spellings)

  // Each slot is loaded well before it's needed, and then tested without a branch.
  slots = @slots[..]
  @sought.grow_to(words.size, Sought { key: Key { low: 0, high: 0 }, home: 0 })
  edit sought = @sought[..words.size]
  for i, edit one in sought {
    invariant every k in 0..i { sought[k].key.stands_for(bounded(bytes, bounds, k)) }

    key = key_of(bytes, bounds[2 * i], bounds[2 * i + 1])
    one = Sought { key, home: key.home(slots.size) }
    slots.prefetch(one.home)
  }

  for i, edit word in words {
    invariant every k in 0..i {
      words[k] == unknown or @spellings.spelling(words[k]) == bounded(bytes, bounds, k)
    }

    (key, slot) = (sought[i].key, slots[sought[i].home])
    is_found = (slot.low == key.low) & (slot.high == key.high) & (key.high != long_mark)
    word = slot.word | (0 -% u32(not is_found))

    // This is why the spellings needn't be compared.
    proof if is_found and slot.word != unknown and @spellings.spelling(slot.word) is some(known) {
      a_short_key_has_one_spelling(key, known, bounded(bytes, bounds, i))
    }
  }

  for i, edit word in words {
    invariant every k in 0..words.size {
      (k >= i and words[k] == unknown) or @spellings.spelling(words[k]) == bounded(bytes, bounds, k)
    }

    if word != unknown { continue }
    word = @find_or_add(@sought[i].key, bytes[bounds[2 * i]..bounds[2 * i + 1]])
  }
}

// `words` has the number here of each of another vocabulary's first words.
pub spec fn Spellings.renumbers(self, other: Spellings, words: [WordId]) -> Bool {
  every theirs, ours in words {
    if other.spelling(theirs) is not none { @spelling(ours) == other.spelling(theirs) }
  }
}

// Adds another vocabulary's next `count` words, and adds the numbers that they have here to
// `words`.
pub fn Interner.merge(edit self, other: Spellings, count: Size, edit words: List<WordId>) {
  claim if (old @spellings).renumbers(other, old words) { @spellings.renumbers(other, words) }
  claim @spellings.extends(old @spellings)

  end = words.size + count
  while words.size < end {
    first = words.size
    var batch = List.filled(min(end - first, 256), unknown)
    bounds = List.filled_by(2 * batch.size, i => other.starts[first + (i + 1) / 2])

    @intern_all(other.bytes, bounds, edit batch)
    words.append(batch)
  }
}

inline fn Interner.find_or_add(edit self, key: Key, spelling: [u8]) -> WordId {
  proved require key.stands_for(spelling)
  claim @spellings.spelling(result) == spelling and @spellings.extends(old @spellings)

  var at = key.home(@slots.size)
  loop {
    slot = @slots[at]
    if slot.word == unknown { return @add(at, key, spelling) }
    if slot.low == key.low and slot.high == key.high {
      if key.high != long_mark or @spellings.of(slot.word) == spelling { return slot.word }
    }

    at = (at + 1) & (@slots.size - 1)
  }
}

fn Interner.add(edit self, at: Int, key: Key, spelling: [u8]) -> WordId {
  proved require key.stands_for(spelling)
  claim @spellings.spelling(result) == spelling and @spellings.extends(old @spellings)

  word = @spellings.push(spelling)
  @slots[at] = Slot { low: key.low, high: key.high, word }
  if 2 * Int(@count()) > @slots.size { @slots = slots_for(@spellings, 2 * @slots.size) }
  word
}

// The words go in in order, so that the common ones, which appear early, are in their home slots.
fn slots_for(spellings: Spellings, slot_count: Size) -> List<Slot> {
  claim every slot in result { slot.is_right(spellings) }

  var slots = List.filled(slot_count, Slot {})
  for word in 0..spellings.count() {
    key = spellings.key(word)
    var at = key.home(slots.size)
    while slots[at].word != unknown { at = (at + 1) & (slots.size - 1) }
    slots[at] = Slot { low: key.low, high: key.high, word }
  }

  slots
}

// A vocabulary as it's saved, which is a few times smaller. A slot has a word's number, or 0.
pub data Vocabulary { spellings: List<u8>, starts: Numbers, slots: Numbers }

pub fn Spellings.to_vocabulary(self) -> Vocabulary {
  claim every word in 0..@starts.size - 1 {
    numbers.part_at(result.spellings, result.starts, word) == @spelling(word)
  }

  var slots = List.filled(@starts.size * 3 / 2, u32(0))
  for word in 1..@count() {
    var at = @key(word).home(slots.size)
    while slots[at] != 0 {
      at = if at + 1 == slots.size { 0 } else { at + 1 }
    }

    slots[at] = word
  }

  Vocabulary {
    starts: Numbers.filled_by(@starts.size, @bytes.size, i => @starts[i]),
    slots: Numbers.filled_by(slots.size, @count(), i => slots[i]),
    spellings: @bytes,
  }
}

pub spec fn Vocabulary.spells(self, word: Int, spelling: [u8]) -> Bool {
  opaque

  word != boundary and numbers.part_at(@spellings, @starts, word) == spelling
}

// No word of the text is taken for one that's spelled differently.
pub spec fn Vocabulary.numbers(self, text: [u8], all: [Word], ids: [WordId]) -> Bool {
  ids.size == all.size
    and every i, id in ids { id == unknown or @spells(id, all[i].spelling(text)) }
}

pub inline fn Vocabulary.spelling_of(self, word: WordId) -> [u8] {
  numbers.part_of(@spellings, @starts, word)
}

// Looks up the words of a text. What each lookup will read is loaded first, a batch at a time.
pub simd fn Vocabulary.ids_of(self, text: [u8], all: [Word]) -> List<WordId> {
  claim if succeeds { @numbers(text, all, result) }

  var ids = List<WordId>()
  while ids.size < all.size {
    invariant ids.size <= all.size and @numbers(text, all[..ids.size], ids)

    first = ids.size
    batch = all[first..].first_items(64)
    homes = batch.map(word => key_of(text, word.start, word.end).home(@slots.size))
    guesses = homes.map(home => @slots.look_up(home))
    for guess in guesses { @spellings.prefetch(@starts.look_up(guess)) }
    for i, word in batch {
      invariant ids.size == first + i and @numbers(text, all[..ids.size], ids)

      ids.push(@id_of(text[word.start..word.end]))
    }
  }

  ids
}

pub fn Vocabulary.id_of(self, spelling: [u8]) -> WordId {
  // A word is never taken for one that's spelled differently.
  claim if succeeds { result == unknown or @spells(result, spelling) }

  var at = slow_key_of(spelling).home(@slots.size)
  for _ in 0..@slots.size {
    word = u32.of(@slots.at(at)) else fail Unreadable.damaged
    if word == 0 { return unknown }
    if @spelling_of(word) == spelling { return word }
    at = if at + 1 == @slots.size { 0 } else { at + 1 }
  }

  fail Unreadable.damaged  // A vocabulary is saved with empty slots.
}
