// Holds the edges of an automaton that's still growing, all in one list.
//
// Each node has a block of that list. Most nodes have two or three edges, which are searched in
// order. A few, such as the node for "the", have thousands, and their blocks are hash tables.
import ./hashing
import ./library { WordId }

// An edge's words begin with `word`, at position `start` of the library's text.
pub data Edge { word: WordId, start: u32, target: u32 }

pub type Block { first_slot: Size = 0, pub readonly count: u32 = 0 }

pub type EdgePool {
  slots: List<Edge> = [],
  // The first slots of blocks that were outgrown, by the logarithm of their capacity.
  free_blocks: List<List<Size>>,
}

const max_unhashed = 8
const vacant = Edge { word: library.unknown, start: 0, target: 0 }

pub fn Block.empty() -> Block { Block {} }

pub fn EdgePool.new() -> EdgePool {
  EdgePool { free_blocks: List.filled_by(64, _ => List<Size>()) }
}

pub inline fn EdgePool.edge(self, slot: Int) -> Edge { @slots[slot] }

pub inline fn EdgePool.redirect(edit self, slot: Int, target: u32) { @slots[slot].target = target }

// Returns the slot of the edge that begins with this word. Adding to the block may move the edge.
pub inline fn EdgePool.find(self, block: Block, word: WordId) -> Int? {
  if block.count > max_unhashed {
    slot = @probe(block.first_slot, capacity(block.count), word)
    return if @slots[slot].word == vacant.word { none } else { slot }
  }

  for slot in block.first_slot..block.first_slot + block.count {
    if @slots[slot].word == word { return slot }
  }

  none
}

// Starts to load the slot that `find` would read first.
pub inline fn EdgePool.prefetch(self, block: Block, word: WordId) {
  offset = if block.count > max_unhashed { home(capacity(block.count), word) } else { 0 }
  @slots.prefetch(block.first_slot + offset)
}

// The block mustn't have an edge for this word yet.
pub fn EdgePool.add(edit self, block: Block, edge: Edge) -> Block {
  room = capacity(block.count + 1)
  first_slot = if room > capacity(block.count) { @move(block, room) } else { block.first_slot }
  @place(first_slot, room, block.count, edge)
  Block { first_slot, count: block.count + 1 }
}

pub fn EdgePool.duplicate(edit self, block: Block) -> Block {
  if block.count == 0 { return block }
  first_slot = @allocate(capacity(block.count))
  @slots.copy_items(block.first_slot, first_slot, capacity(block.count))
  Block { first_slot, count: block.count }
}

pub inline fn EdgePool.for_each(self, block: Block, visit: fn(Edge)) {
  for edge in @slots[block.first_slot..block.first_slot + capacity(block.count)] {
    if edge.word != vacant.word { visit(edge) }
  }
}

// A hash table is at most half full.
inline fn capacity(count: u32) -> Size {
  if count == 0 { return 0 }
  rounded = max(1 << u64(count - 1).bit_width(), 2)
  if count > max_unhashed { 2 * rounded } else { rounded }
}

// Returns the offset in a hash table where the search for a word begins, by Fibonacci hashing.
inline fn home(room: Size, word: WordId) -> Int {
  Int((u64(word) *% hashing.golden_ratio) >> (64 - u64(room).trailing_zeros()))
}

// Returns the slot of a hash table that has this word, or else the vacant one where it belongs.
fn EdgePool.probe(self, first_slot: Size, room: Size, word: WordId) -> Int {
  var offset = home(room, word)
  loop {
    found = @slots[first_slot + offset].word
    if found == word or found == vacant.word { return first_slot + offset }
    offset = (offset + 1) & (room - 1)
  }
}

inline fn EdgePool.place(edit self, first_slot: Size, room: Size, rank: Int, edge: Edge) {
  slot = if room > max_unhashed { @probe(first_slot, room, edge.word) } else { first_slot + rank }
  @slots[slot] = edge
}

// Moves a block's edges to a larger block, and returns its first slot.
fn EdgePool.move(edit self, block: Block, room: Size) -> Size {
  first_slot = @allocate(room)
  old_room = capacity(block.count)
  for rank in 0..old_room {
    edge = replace(edit @slots[block.first_slot + rank], vacant)
    if edge.word != vacant.word { @place(first_slot, room, rank, edge) }
  }

  if old_room > 0 {
    @free_blocks[u64(old_room).trailing_zeros()].push(block.first_slot)
  }

  first_slot
}

// Returns the first of `room` vacant slots.
fn EdgePool.allocate(edit self, room: Size) -> Size {
  if @free_blocks[u64(room).trailing_zeros()].pop() is some(first_slot) { return first_slot }
  @slots.grow_by(room, vacant)
  @slots.size - room
}
