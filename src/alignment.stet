// Compares a draft with its base. It keeps their longest shared run, and repeats that on what both
// have before the run, and on what both have after it.
import ./finder { Finder }
import ./library { WordId }
import ./matcher { Match, Matcher, NodeId }
import ./spans { Span }

// The draft has the words `inserted` where the base has `dropped`. Either may be empty.
pub data Change { inserted: Span, dropped: Span }

// Some words of the draft, and some of the base.
data Pair { draft: Span, base: Span }

const min_run = 3

// The changes are in order, and all that's between them is the same in both texts.
pub spec fn are_complete(all: [Change], draft: [WordId], base: [WordId]) -> Bool {
  all.size > 0
    and all[0].inserted.start == 0
    and all[0].dropped.start == 0
    and all[all.size - 1].inserted.end == draft.size
    and all[all.size - 1].dropped.end == base.size
    and (every change in all {
      0 <= change.inserted.start <= change.inserted.end <= draft.size
        and 0 <= change.dropped.start <= change.dropped.end <= base.size
    })
    and every i in 1..all.size {
      all[i - 1].inserted.end <= all[i].inserted.start
        and all[i - 1].dropped.end <= all[i].dropped.start
        and draft[all[i - 1].inserted.end..all[i].inserted.start]
          == base[all[i - 1].dropped.end..all[i].dropped.start]
    }
}

// The draft as far as its first `count` changes, less the inserted words and with the dropped ones.
pub spec fn undone(all: [Change], count: Int, draft: [WordId], base: [WordId]) -> [WordId] {
  change = all.get(count - 1) else return []
  undone(all, count - 1, draft, base)
    + part(draft, all.get(count - 2)?.inserted.end else 0, change.inserted.start)
    + part(base, change.dropped.start, change.dropped.end)
}

spec fn part(text: [WordId], start: Int, end: Int) -> [WordId] {
  if 0 <= start <= end <= text.size { text[start..end] } else { [] }
}

pub spec fn are_empty(all: [Change]) -> Bool {
  every change in all {
    change.inserted.start == change.inserted.end and change.dropped.start == change.dropped.end
  }
}

proof fn undoing_gives_the_base(all: [Change], count: Int, draft: [WordId], base: [WordId]) {
  require are_complete(all, draft, base), 1 <= count <= all.size
  claim undone(all, count, draft, base) == base[..all[count - 1].dropped.end]
  claim if are_empty(all) {
    draft[..all[count - 1].inserted.end] == base[..all[count - 1].dropped.end]
  }

  if count > 1 { undoing_gives_the_base(all, count - 1, draft, base) }
}

// Returns the change before each kept run, and one more at the end.
pub fn changes(draft: [WordId], base: [WordId]) -> List<Change> {
  // No change is hidden.
  claim are_complete(result, draft, base) and undone(result, result.size, draft, base) == base
  claim if are_empty(result) { draft == base }

  all = find_changes(draft, base)
  if not check_complete(all, draft, base) { panic("the changes don't lead back to the base") }
  proof undoing_gives_the_base(all, all.size, draft, base)
  all
}

fn check_complete(all: [Change], draft: [WordId], base: [WordId]) -> Bool {
  claim if result { are_complete(all, draft, base) }

  first = all.first() else return false
  last = all[all.size - 1]
  first.inserted.start == 0
    and first.dropped.start == 0
    and last.inserted.end == draft.size
    and last.dropped.end == base.size
    and all.all(change => {
      draft.slice(change.inserted.start, change.inserted.end) is not none
        and base.slice(change.dropped.start, change.dropped.end) is not none
    })
    and every i in 1..all.size {
      draft.slice(all[i - 1].inserted.end, all[i].inserted.start) is some(kept)
        and base.slice(all[i - 1].dropped.end, all[i].dropped.start) == kept
    }
}

fn find_changes(draft: [WordId], base: [WordId]) -> List<Change> {
  whole = Pair {
    draft: Span { start: 0, end: draft.size },
    base: Span { start: 0, end: base.size },
  }

  // No run that's left in an area is longer than its limit, or than the bound for the place in the
  // draft where it ends.
  var pending: List<(Pair, Int)> = [(whole, draft.size)]
  var bounds = List.filled_by(draft.size + 1, end => u32(end)), kept = List<Pair>()
  while pending.pop() is some((area, limit)) {
    var runs: List<Pair> = match run_at_bound(draft, base, area, limit, bounds) {
      some(run) => [run]
      none => longest_runs(draft, base, area, edit bounds)
    }

    if runs.is_empty() { runs.push(edge_run(draft, base, area) else continue) }
    for rest in area.around(runs) { pending.push((rest, runs[0].draft.length())) }
    kept.append(runs)
  }

  kept.sort_by_int(run => run.draft.start)
  whole.around(kept).map(rest => Change { inserted: rest.draft, dropped: rest.base })
}

fn run_ending_at(draft_end: Int, base_end: Int, length: Int) -> Pair {
  Pair {
    draft: Span { start: draft_end - length, end: draft_end },
    base: Span { start: base_end - length, end: base_end },
  }
}

// Returns what's before each of these runs, and what's after the last.
fn Pair.around(self, runs: [Pair]) -> List<Pair> {
  List.filled_by(runs.size + 1, i => {
    (before, after) = (runs.get(i - 1), runs.get(i))
    Pair {
      draft: Span {
        start: before?.draft.end else @draft.start,
        end: after?.draft.start else @draft.end,
      },
      base: Span {
        start: before?.base.end else @base.start,
        end: after?.base.start else @base.end,
      },
    }
  })
}

// Returns the first run that could be the area's longest, if the base has it there. That's usual,
// and is far quicker than another search for every run.
fn run_at_bound(draft: [WordId], base: [WordId], area: Pair, limit: Int, bounds: [u32]) -> Pair? {
  var length = 0, draft_end = 0
  for end in area.draft.start..=area.draft.end {
    bound = min(min(Int(bounds[end]), end - area.draft.start), limit)
    if bound > length { (length, draft_end) = (bound, end) }
    if length == limit { break }
  }

  if length < min_run or length > area.base.length() { return none }
  var finder = Finder.new(draft[draft_end - length..draft_end])
  end = try finder.first_end(base[area.base.start..area.base.end])
  run_ending_at(draft_end, area.base.start + end, length)
}

// Returns the area's longest run, and those as long that would be kept after it, in order. Taking
// them all at once leaves only shorter runs, so a word is searched at most once for each length.
// It also makes the area's bounds exact.
fn longest_runs(draft: [WordId], base: [WordId], area: Pair, edit bounds: [u32]) -> List<Pair> {
  if min(area.draft.length(), area.base.length()) < min_run { return [] }
  wording = Matcher.of(draft[area.draft.start..area.draft.end])
  var length = min_run, base_ends = List<(NodeId, u32)>(), found = Match {}
  var matched = List.filled(wording.node_count(), u32(0))
  for at in area.base.start..area.base.end {
    found = wording.step(found, base[at])
    matched[found.node] = max(matched[found.node], u32(found.length))
    if found.length > length {
      length = found.length
      base_ends.clear()
    }

    if found.length == length { base_ends.push((found.node, u32(at + 1))) }
  }

  bounds[area.draft.start + 1..area.draft.end + 1].copy_from(wording.shared_lengths(matched)[1..])
  base_ends.sort_by_int(((node, _)) => node)
  tails = wording.tails(length)
  var runs = List<Pair>(), end = area.draft.start + length, earliest = area.base.start + length
  while end <= area.draft.end {
    wanted = tails[wording.prefixes[end - area.draft.start]]
    next = base_ends.partition_point(place => place < (wanted, u32(earliest)))
    if base_ends.get(next) is some((node, base_end)) and node == wanted {
      runs.push(run_ending_at(end, base_end, length))
      (end, earliest) = (end + length, base_end + length)
    } else {
      end += 1
    }
  }

  runs
}

// A run of any length counts if it begins both whole texts, or ends both.
fn edge_run(draft: [WordId], base: [WordId], area: Pair) -> Pair? {
  (ours, theirs) = (draft[area.draft.start..area.draft.end], base[area.base.start..area.base.end])
  begins_both = area.draft.start == 0 and area.base.start == 0
  ends_both = area.draft.end == draft.size and area.base.end == base.size
  opening = if begins_both { ours.common_prefix(theirs).size } else { 0 }
  closing = if ends_both { ours.common_suffix(theirs).size } else { 0 }
  if closing > opening { return run_ending_at(draft.size, base.size, closing) }
  if opening > 0 { run_ending_at(opening, opening, opening) } else { none }
}
