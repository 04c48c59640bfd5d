// Builds a compact suffix automaton from the root down, on all cores.
//
// It takes all the places where a run starts, and splits them into groups by how the run goes on.
// A group whose places all come after the same word is dropped, since it has the same nodes as the
// longer run that begins with that word. So each node is visited once, and the copies of a clause
// are only compared from where one of them differs.
//
// That takes quadratic time on a text such as "a a a …". So the work has a budget, and past that
// the automaton is built a word at a time.
import cores
import parallel
import ./branches { Batch, Branch, Graph, Shape, counts_to_starts }
import ./builder
import ./library { WordId }
import ./packed_text { PackedText }

// Places are dealt into buckets by their first two words, so that a bucket's work fits in a core's
// cache. That's done a block of the text at a time, so that a place takes two bytes.
const block_size = 1 << 16
const max_bucket_bits = 11
const places_per_bucket = 4096
const buckets_per_job = 16

// Work is counted in words that are compared. This much takes about as long as the other builder.
const budget_per_word = 500
const member_cost = 30

data OverBudget {}

// `first_places` says where each word first appears.
pub fn build(text: PackedText, first_places: [u32]) -> Graph {
  bucket_bits = min(u32(text.size / places_per_bucket).bit_width(), max_bucket_bits)
  build_within(text, first_places, bucket_bits, budget_per_word) catch OverBudget(_) {
    builder.graph_of(text)
  }
}

fn build_within(text: PackedText, first_places: [u32], bucket_bits: Int, budget: Int) -> Graph {
  firsts = first_places.map(place => Member { place, before: text.word_at(Int(place) - 1) })
  blocks = parallel.filled_by(text.size.ceil_div(block_size), i => Block.of(text, i, bucket_bits))
  buckets = List.filled_by(1 << bucket_bits, bucket => bucket)
  jobs = buckets.chunks(buckets_per_job).list()
  total = cores.fold(jobs, :in_order, Total.new(firsts.size), job => {
    var splitter = Splitter { text, firsts, budget: budget * text.size / jobs.size }
    for bucket in job {
      splitter.gather(blocks, bucket)
      splitter.budget += budget * splitter.members.size
      splitter.split_bucket()
    }

    splitter.finish()
  }, Total.add)

  total.finish()
}

// A block's places, sorted by bucket, as offsets from its start.
data Block { offsets: List<u16>, bucket_starts: List<u32> }

simd fn Block.of(text: PackedText, number: Int, bucket_bits: Int) -> Block {
  start = number * block_size
  var next = List.filled((1 << bucket_bits) + 1, u32(0))
  var buckets = List.filled(min(block_size, text.size - start), u16(0))
  for offset, edit bucket in buckets {
    bucket =
      u16(((text.pair_at(start + offset) *% 0xd6e8_feb8_6659_fd93) >> 48) >> (16 - bucket_bits))
    next[bucket] += 1
  }

  var offsets = List.filled(counts_to_starts(edit next), u16(0))
  bucket_starts = copy next
  for offset, bucket in buckets {
    offsets[next[bucket]] = u16(offset)
    next[bucket] += 1
  }

  Block { offsets, bucket_starts }
}

// A place where a run starts, and the word before it.
data Member { place: u32, before: WordId }

// The members that have one key. `mixed` isn't 0 if they come after different words.
data Group { key: u64, first: Member, count: u32, mixed: u32 }

// The members start..end, which are in the text's order, all begin with the same `depth` words.
data Task { start: u32, end: u32, depth: u32 }

// A word's places are in many buckets, so what's found of its own node is added up afterward.
// `forks` is the number of its edges, less the one that goes on from its first place.
data WordNode { forks: u32 = 0, is_mixed: Bool = false }
data Sighting { word: WordId, is_fork: Bool, is_mixed: Bool }

type Splitter {
  text: read PackedText,
  firsts: [Member],  // each word's first place
  budget: Int,
  members: List<Member> = [],
  tasks: List<Task> = [],

  // These are the results so far.
  found: List<Branch> = [],
  sightings: List<Sighting> = [],
  node_count: Int = 0,
  edge_count: Int = 0,

  // These are for one split, and are kept to reuse their memory.
  keyed: List<Keyed> = [],
  groups: List<Group> = [],
  slots: List<u32> = [],
  depths: List<u32> = [],
}

// Once it has been grouped, `key` is the number of its group.
data Keyed { key: u64, member: Member }

const lookahead = 24

fn Splitter.gather(edit self, blocks: [Block], bucket: Int) {
  @members.clear()
  for number, block in blocks {
    if blocks.get(number + 8) is some(later) {
      later.offsets.prefetch(later.bucket_starts[bucket + 1])
    }

    for offset in block.offsets[block.bucket_starts[bucket]..block.bucket_starts[bucket + 1]] {
      @members.push(Member { place: u32(number * block_size) | u32(offset), before: 0 })
    }
  }
}

simd fn Splitter.split_bucket(edit self) {
  text = @text
  @keyed.clear()
  for i, member in @members {
    if @members.get(i + lookahead) is some(later) {
      text.prefetch(Int(later.place) - 1)
      text.prefetch(Int(later.place) + 5)
    }

    before = text.word_at(Int(member.place) - 1)
    @keyed.push(Keyed { key: text.pair_at(member.place), member: Member { ..member, before } })
  }

  @group_by_key()
  for group in @groups {
    (word, next) = (u32(group.key & u64(text.edge)), u32(group.key >> text.width))
    first = @firsts[word]
    is_apart = group.first.before != first.before
    if is_apart {
      @found.push(Branch {
        end: first.place + 1,
        length: 1,
        word: next,
        start: group.first.place + 1,
      })
    }

    is_fork = group.first.place != first.place and next != text.edge
    @sightings.push(Sighting { word, is_fork, is_mixed: is_apart or group.mixed != 0 })
  }

  @queue_mixed_groups(0, _ => 2)
  while @tasks.pop() is some(task) { @split(task) }
}

// Follows the text from the task's first member, and finds where each of the others branches off.
inline fn Splitter.split(edit self, task: Task) {
  first = @members[task.start]
  @key_by_parting(first, task)
  @group_by_key()
  @depths.clear()
  var near_depths: u64 = 0
  for group in @groups {
    (length, word) = (u32(group.key >> 32), u32.wrap(group.key))
    if group.first.before != first.before {
      @found.push(Branch {
        end: first.place + length,
        length,
        word,
        start: group.first.place + length,
      })
    }

    if word == @text.edge { continue }
    @edge_count += 1
    beyond = length - task.depth
    if beyond < 64 { near_depths |= u64(1) << beyond } else { @depths.push(length) }
  }

  if @depths.size > 1 {
    @depths.sort()
    @depths.dedup()
  }

  // There's a node at each depth where some branch off, with one more edge that goes straight on.
  nodes = near_depths.count_ones() + @depths.size
  @node_count += nodes
  @edge_count += nodes
  if @groups.size < @keyed.size { @queue_mixed_groups(task.start, key => u32(key >> 32) + 1) }
}

// Keys each later member by how many words it shares with the first, and the word that comes next.
// Those that outlast all that came after another word are left out.
inline fn Splitter.key_by_parting(edit self, first: Member, task: Task) {
  text = @text
  others = @members[task.start + 1..task.end]
  @budget -= member_cost * others.size
  @keyed.clear()
  var longest: u32 = 0
  for member in others {
    var shared: u32 = 0
    if member.before != first.before {
      shared =
        u32(text.common_length(first.place + task.depth, member.place + task.depth, u32(text.size)))
      longest = max(longest, shared)
      spend(edit @budget, shared)
    }

    @keyed.push(Keyed { key: shared, member })
  }

  if longest > 8 {
    for member in others {
      text.prefetch(Int(member.place) + task.depth + min(longest, 28))
      text.prefetch(Int(member.place) + task.depth + min(longest, 56))
    }
  }

  var kept = 0
  for i, member in others {
    var shared = u32(@keyed[i].key)
    if member.before == first.before {
      shared = u32(text.common_length(first.place + task.depth, member.place + task.depth, longest))
      spend(edit @budget, shared)
    }

    length = task.depth + shared
    @keyed[kept] = Keyed {
      key: (u64(length) << 32) | u64(text.word_at(member.place + length)),
      member,
    }

    kept += Int(shared <= longest)
  }

  @keyed.truncate(kept)
}

inline fn spend(edit budget: Int, cost: u32) {
  budget -= cost
  if budget < 0 { fail OverBudget {} }
}

inline fn Splitter.group_by_key(edit self) {
  bits = u32(@keyed.size).bit_width() + 1
  @slots.clear()
  @slots.grow_to(1 << bits, 0)  // A slot has a group's number plus 1.
  @groups.clear()
  for edit keyed in @keyed {
    var at = Int((keyed.key *% 0x9e37_79b9_7f4a_7c15) >> (64 - bits))
    while @slots[at] != 0 and @groups[@slots[at] - 1].key != keyed.key {
      at = (at + 1) & (@slots.size - 1)
    }

    if @slots[at] == 0 {
      @groups.push(Group { key: keyed.key, first: keyed.member, count: 1, mixed: 0 })
      @slots[at] = u32(@groups.size)
    } else {
      edit group = @groups[@slots[at] - 1]
      group.count += 1
      group.mixed |= group.first.before ^ keyed.member.before
    }

    keyed.key = @slots[at] - 1
  }
}

// Puts each mixed group's members side by side from `start` on, as a task.
inline fn Splitter.queue_mixed_groups(edit self, start: u32, depth_of: fn(u64) -> u32) {
  // Without a branch, which would be hard to predict, the rest are all written to one spare place.
  spare = u32(@members.size)
  var end = start
  for edit group in @groups {
    count = replace(edit group.count, if group.mixed == 0 { spare } else { end })
    if group.mixed != 0 {
      @tasks.push(Task { start: end, end: end + count, depth: depth_of(group.key) })
      end += count
    }
  }

  if end == start { return }
  @members.push(Member { place: 0, before: 0 })
  for keyed in @keyed {
    edit group = @groups[Int(keyed.key)]
    @members[group.count] = keyed.member
    group.count += u32(group.mixed != 0)
  }

  @members.pop()
}

data Findings { batch: Batch, sightings: List<Sighting>, node_count: Int, edge_count: Int }

fn Splitter.finish(take self) -> Findings {
  batch = Batch.of(@found, Shape.new(u32(@text.size)))
  Findings { batch, sightings: take @sightings, node_count: @node_count, edge_count: @edge_count }
}

data Total { graph: Graph, word_nodes: List<WordNode> }

// This starts with the sink, and the root with its edge for each word.
fn Total.new(vocabulary_size: Size) -> Total {
  Total {
    graph: Graph { node_count: 2, edge_count: vocabulary_size },
    word_nodes: List.filled(vocabulary_size, WordNode {}),
  }
}

fn Total.add(edit self, take findings: Findings) {
  for sighting in findings.sightings {
    edit node = @word_nodes[sighting.word]
    node.forks += u32(sighting.is_fork)
    node.is_mixed |= sighting.is_mixed
  }

  @graph.node_count += findings.node_count
  @graph.edge_count += findings.edge_count
  @graph.batches.push(take findings.batch)
}

fn Total.finish(take self) -> Graph {
  for node in @word_nodes {
    if node.is_mixed and node.forks > 0 {
      @graph.node_count += 1
      @graph.edge_count += node.forks + 1
    }
  }

  take @graph
}
