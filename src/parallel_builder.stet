// Builds a compact suffix automaton from the root down, on all cores.
//
// It takes all the places where a run starts, and splits them into groups by how the run goes on.
// A group whose places all come after the same word is dropped, since it has the same nodes as the
// longer run that begins with that word. So each node is visited once.
//
// A place inside a copy goes wherever its source does until the copy ends. So it's left out until
// its source's group gets that far.
//
// That takes quadratic time on a text such as "a a a …". So the work has a budget, and past that
// the automaton is built a word at a time.
import cores
import ./branches { Batch, Branch, Graph, Shape }
import ./builder
import ./copies { Copied }
import ./endings { Endings }
import ./hashing
import ./library { WordId }
import ./packed_text { PackedText }
import ./places { Member }

const max_bucket_bits = 10
const places_per_bucket = 4096

// Work is counted in words that are compared. This much takes about as long as the other builder.
const budget_per_word = 500
const member_cost = 30
const copy_cost = 10

data OverBudget {}

// `first_places` says where each word first appears.
pub fn build(text: PackedText, first_places: [u32], copied: [Copied]) -> Graph {
  bucket_bits = min(u32(text.size / places_per_bucket).bit_width(), max_bucket_bits)
  build_within(text, first_places, copied, bucket_bits, budget_per_word) catch OverBudget(_) {
    builder.graph_of(text)
  }
}

fn build_within(
  text: PackedText,
  first_places: [u32],
  copied: [Copied],
  bucket_bits: Int,
  budget: Int,
) -> Graph {
  firsts = first_places.map(place => Start { place, before: text.word_at(Int(place) - 1) })
  ends = Endings.of(text, copied)
  jobs = places.deal(text, copied, ends, bucket_bits)
  share = budget * text.size / jobs.size
  (total, _) = cores.fold_stream(
    jobs,
    (edit left) => left.pop(),
    :in_order,
    Total.new(firsts.size),
    job => {
      var splitter = Splitter { text, ends, firsts, budget: share }
      for bucket in 0..job.bucket_count {
        job.gather(bucket, edit splitter.members)
        splitter.budget += budget * splitter.members.size
        splitter.split_bucket()
      }

      splitter.finish()
    },
    Total.add,
  )

  total.finish()
}

// A place where a run starts, and the word before it.
data Start { place: u32, before: WordId }

// The members that have one key. `mixed` isn't 0 if they come after different words.
data Group { key: u64, first: Start, count: u32, mixed: u32 }

// The members start..end all begin with the same `depth` words.
data Task { start: u32, end: u32, depth: u32, first: Start }

// A word's places are in many buckets, so what's found of its own node is added up afterward.
// `forks` is the number of its edges, less the one that goes on from its first place.
data WordNode { forks: u32 = 0, is_mixed: Bool = false }
data Sighting { word: WordId, is_fork: Bool, is_mixed: Bool }

type Splitter {
  text: read PackedText,
  ends: read Endings,
  firsts: [Start],  // each word's first place
  budget: Int,
  members: List<Member> = [],
  tasks: List<Task> = [],

  // These are the results so far.
  found: List<Branch> = [],
  sightings: List<Sighting> = [],
  node_count: Int = 0,
  edge_count: Int = 0,

  // These are for one split, and are kept to reuse their memory.
  spare_members: List<Member> = [],
  keyed: List<Keyed> = [],
  groups: List<Group> = [],
  slots: List<u32> = [],
  depths: List<u32> = [],
}

// Once it has been grouped, `key` is the number of its group.
data Keyed { key: u64, member: Member }

const lookahead = 24

// This many words from each of a bucket's places are loaded as it's gathered.
const cached_words = 4

// Groups a bucket's places by their first two words, and then splits each mixed group, level by
// level.
simd fn Splitter.split_bucket(edit self) {
  text = @text
  @keyed.clear()
  for i, member in @members {
    if @members.get(i + lookahead) is some(later) {
      text.prefetch(Int(later.place) - 1)
      text.prefetch(Int(later.place) + cached_words)
    }

    before = text.word_at(Int(member.place) - 1)
    @keyed.push(Keyed { key: text.pair_at(member.place), member: Member { ..member, before } })
  }

  @group_by_key()
  for group in @groups { @firsts.prefetch(Int(group.key & u64(text.edge))) }
  for group in @groups {
    (word, next) = (u32(group.key & u64(text.edge)), u32(group.key >> text.width))
    first = @firsts[word]
    is_apart = group.first.before != first.before
    if is_apart {
      @found.push(Branch {
        end: first.place + 1,
        length: 1,
        word: next,
        start: group.first.place + 1,
      })
    }

    is_fork = group.first.place != first.place and next != text.edge
    @sightings.push(Sighting { word, is_fork, is_mixed: is_apart or group.mixed != 0 })
  }

  @members.clear()
  @queue_mixed_groups(_ => 2)
  while not @tasks.is_empty() {
    var members = replace(edit @members, @spare_members.take())
    tasks = @tasks.take()
    for i in 0..tasks.size + 2 {
      if tasks.get(i) is some(task) { @prefetch(members[task.start..task.end], task.depth) }
      if tasks.get(i - 2) is some(task) { @split(members[task.start..task.end], task) }
    }

    members.clear()
    @spare_members = members
  }
}

// Follows the text from the task's first member, and finds where each of the others branches off.
inline fn Splitter.split(edit self, members: [Member], task: Task) {
  first = task.first
  @key_by_parting(members, task)
  @group_by_key()
  @depths.clear()
  var near_depths: u64 = 0
  for group in @groups {
    (length, word) = (u32(group.key >> 32), u32.wrap(group.key))
    if group.first.before != first.before {
      @found.push(Branch {
        end: first.place + length,
        length,
        word,
        start: group.first.place + length,
      })
    }

    if word == @text.edge { continue }
    @edge_count += 1
    beyond = length - task.depth
    if beyond < 64 { near_depths |= u64(1) << beyond } else { @depths.push(length) }
  }

  if @depths.size > 1 {
    @depths.sort()
    @depths.dedup()
  }

  // There's a node at each depth where some branch off, with one more edge that goes straight on.
  nodes = near_depths.count_ones() + @depths.size
  @node_count += nodes
  @edge_count += nodes
  if @groups.size < @keyed.size { @queue_mixed_groups(key => u32(key >> 32) + 1) }
}

// A cache line has 512 bits, and a large library's words are packed in up to about 19 each.
const words_per_cache_line = 26

// Starts to load what a task will read. A repeated member is likely to be compared for the rest of
// its clause, so it gets the next three cache lines too.
inline fn Splitter.prefetch(self, members: [Member], depth: Int) {
  for member in members {
    @text.prefetch(member.place + depth + 2)
    if not member.is_repeated { continue }
    for line in [1, 2, 3] {
      @text.prefetch(member.place + depth + line * words_per_cache_line)
    }

    if 0 < member.copies_from < places.far { @ends.prefetch(member.place + depth) }
  }
}

// Keys each later member by how many words it shares with the first, and the word that comes next.
// Those that outlast all that came after another word are left out.
inline fn Splitter.key_by_parting(edit self, members: [Member], task: Task) {
  var parting = Parting {
    text: @text,
    ends: @ends,
    first: task.first.place,
    depth: task.depth,
    budget: @budget,
  }

  @keyed.clear()
  for member in members {
    if member.before != task.first.before { parting.add(member, u32(@text.size), edit @keyed) }
  }

  var longest: u32 = 0
  for keyed in @keyed { longest = max(longest, u32(keyed.key >> 32)) }
  for member in members {
    if member.before == task.first.before { parting.add(member, longest, edit @keyed) }
  }

  @budget = parting.budget
}

// Compares places with `first`, whose first `depth` words they share.
type Parting { text: read PackedText, ends: read Endings, first: u32, depth: u32, budget: Int }

// Keys a member, and its copies that end before it parts, unless they share over `limit` words.
inline fn Parting.add(edit self, member: Member, limit: u32, edit keyed: List<Keyed>) {
  length = if member.place == @first { limit } else { @add_one(member, @depth, limit, edit keyed) }
  if not (0 < member.copies_from <= length) { return }
  low = member.place + @depth
  @ends.each(low, member.place + min(length, limit), ending => {
    @spend(copy_cost)
    if ending.source < member.place and ending.source_end >= low {
      known = ending.source_end - member.place
      twin = Member { place: ending.end - known, before: member.before }
      if ending.next == @text.word_at(@first + known) {
        _ = @add_one(twin, known, limit, edit keyed)
      } else {
        keyed.push(Keyed { key: (u64(known) << 32) | u64(ending.next), member: twin })
      }
    }
  })
}

// Returns how many words the member shares, which is at least `known`.
inline fn Parting.add_one(
  edit self,
  member: Member,
  known: u32,
  limit: u32,
  edit keyed: List<Keyed>,
) -> u32 {
  more = @text.common_length(@first + known, member.place + known, limit - known)
  @spend(member_cost + more)
  length = known + u32(more)
  if length <= limit {
    keyed.push(Keyed {
      key: (u64(length) << 32) | u64(@text.word_at(member.place + length)),
      member,
    })
  }

  length
}

inline fn Parting.spend(edit self, cost: Int) {
  @budget -= cost
  if @budget < 0 { fail OverBudget {} }
}

inline fn Splitter.group_by_key(edit self) {
  bits = u32(@keyed.size).bit_width() + 1
  @slots.clear()
  @slots.grow_to(1 << bits, 0)  // A slot has a group's number plus 1.
  @groups.clear()
  for edit keyed in @keyed {
    var at = Int((keyed.key *% hashing.golden_ratio) >> (64 - bits))
    while @slots[at] != 0 and @groups[@slots[at] - 1].key != keyed.key {
      at = (at + 1) & (@slots.size - 1)
    }

    start = Start { place: keyed.member.place, before: keyed.member.before }
    if @slots[at] == 0 {
      @groups.push(Group { key: keyed.key, first: start, count: 1, mixed: 0 })
      @slots[at] = u32(@groups.size)
    } else {
      edit group = @groups[@slots[at] - 1]
      group.count += 1
      group.mixed |= group.first.before ^ start.before
      if start.place < group.first.place { group.first = start }
    }

    keyed.key = @slots[at] - 1
  }
}

// Adds each mixed group's members side by side, as a task.
inline fn Splitter.queue_mixed_groups(edit self, depth_of: fn(u64) -> u32) {
  spare = u32(@members.size + @groups.sum(group => Int(group.count) * Int(group.mixed != 0)))
  if spare == @members.size { return }

  // A branch would be hard to predict, so the other groups' members all go to one spare place.
  var start = u32(@members.size)
  for edit group in @groups {
    count = replace(edit group.count, if group.mixed == 0 { spare } else { start })
    if group.mixed != 0 {
      @tasks.push(Task {
        start,
        end: start + count,
        depth: depth_of(group.key),
        first: group.first,
      })

      start += count
    }
  }

  @members.grow_to(spare + 1, Member { place: 0 })
  for keyed in @keyed {
    edit group = @groups[Int(keyed.key)]
    @members[group.count] = keyed.member
    group.count += u32(group.mixed != 0)
  }

  @members.pop()
}

data Findings { batch: Batch, sightings: List<Sighting>, node_count: Int, edge_count: Int }

fn Splitter.finish(take self) -> Findings {
  batch = Batch.of(@found, Shape.new(u32(@text.size)))
  Findings { batch, sightings: take @sightings, node_count: @node_count, edge_count: @edge_count }
}

data Total { graph: Graph, word_nodes: List<WordNode> }

// This starts with the sink, and the root with its edge for each word.
fn Total.new(vocabulary_size: Size) -> Total {
  Total {
    graph: Graph { node_count: 2, edge_count: vocabulary_size },
    word_nodes: List.filled(vocabulary_size, WordNode {}),
  }
}

fn Total.add(edit self, take findings: Findings) {
  for sighting in findings.sightings {
    edit node = @word_nodes[sighting.word]
    node.forks += u32(sighting.is_fork)
    node.is_mixed |= sighting.is_mixed
  }

  @graph.node_count += findings.node_count
  @graph.edge_count += findings.edge_count
  @graph.batches.push(take findings.batch)
}

fn Total.finish(take self) -> Graph {
  for node in @word_nodes {
    if node.is_mixed and node.forks > 0 {
      @graph.node_count += 1
      @graph.edge_count += node.forks + 1
    }
  }

  take @graph
}
