// The list that follows a check or a redline, which says where each numbered passage came from.
import ./library { Citation, Excerpt, Library, WordId, boundary }
import ./passages { Passage, context_words }
import ./quoting { on_one_line }
import ./spans { Span }

// `context` quotes the words on each side of a passage.
pub data Source { cited: Citation, context: Text }

pub spec fn are_cited(approved: Library, familiar: [Passage], sources: [Source]) -> Bool {
  sources.size == familiar.size and every i, passage in familiar {
    cited = sources[i].cited
    cited.start == passage.source
      and cited.end - cited.start == passage.end - passage.start
      and approved.bears_out(cited)
  }
}

pub fn of(approved: Library, familiar: [Passage], draft: [WordId]) -> List<Source> {
  claim if succeeds and approved.is_unchanged() { are_cited(approved, familiar, result) }

  bounds = library.divide(familiar.size, library.reads_per_part)
  parts =
    approved.map_parts(bounds, (own, start, end) => read_sources(own, familiar[start..end], draft))
  prove if approved.is_unchanged() {
    every i, part in parts {
      0 <= bounds[i] <= bounds[i + 1] <= familiar.size
        and are_cited(approved, familiar[bounds[i]..bounds[i + 1]], part)
    }
  }

  library.join_parts(parts, bounds)
}

fn read_sources(approved: Library, familiar: [Passage], draft: [WordId]) -> List<Source> {
  claim if succeeds and approved.is_unchanged() { are_cited(approved, familiar, result) }

  familiar.map(passage => Source {
    cited: approved.cite(passage.source, passage.source_end()),
    context: context_of(approved, passage, draft),
  })
}

pub fn print(familiar: [Passage], sources: [Source]) -> Text {
  // Every source has its entry, in order.
  claim result.starts_with(entries(familiar, sources).join(""))

  var text = entries(familiar, sources).join("")
  if not sources.is_empty() { text.add("\n") }
  text
}

fn entries(familiar: [Passage], sources: [Source]) -> List<Text> {
  // Each has the number of its passage's mark, and then its name and lines.
  claim result.size == sources.size
  claim every i, source in sources {
    cited = source.cited
    if cited.first_line == cited.last_line {
      result[i].starts_with("⟦{i + 1}⟧ {on_one_line(cited.document)}:{cited.first_line}, ")
    } else {
      result[i].starts_with(
        "⟦{i + 1}⟧ {on_one_line(cited.document)}:{cited.first_line}-{cited.last_line}, "
      )
    }
  }

  List.filled_by(sources.size, i => {
    cited = sources[i].cited
    var entry = "⟦{i + 1}⟧ {on_one_line(cited.document)}:{cited.first_line}"
    if cited.last_line != cited.first_line { entry.add("-{cited.last_line}") }
    entry.add(", {familiar[i].length().with_noun("word", "words")}\n{sources[i].context}")
    entry
  })
}

// Quoting the words on each side shows one that was dropped or changed next to any kind of mark.
// Words that go on agreeing with the draft show nothing, so they don't count.
fn context_of(approved: Library, passage: Passage, draft: [WordId]) -> Text {
  var excerpt = passage.excerpt, margin = context_words
  loop {
    (earlier, later) = words_beside(passage, excerpt)
    wanted_before = earlier.common_suffix(draft[..passage.start]).size + context_words
    wanted_after = later.common_prefix(draft[passage.end..]).size + context_words
    if max(wanted_before, wanted_after) <= margin {
      (before, after) = (earlier.last_items(wanted_before), later.first_items(wanted_after))
      return context_line(approved, "before", passage.source - before.size, before)
        + context_line(approved, "after", passage.source_end(), after)
    }

    margin *= 4
    excerpt = approved.excerpt(passage.source - margin, passage.source_end() + margin)
  }
}

// Returns the excerpt's words before the passage and after it, as far as its document's edges.
fn words_beside(passage: Passage, excerpt: Excerpt) -> ([WordId], [WordId]) {
  earlier = excerpt.words[..passage.source - excerpt.start]
  later = excerpt.words[earlier.size + passage.length()..]
  (
    earlier[(earlier.find_last(boundary) else -1) + 1..],
    later[..later.find(boundary) else later.size],
  )
}

// The text has this wording from position `start` on.
fn context_line(approved: Library, side: Str, start: Int, wording: [WordId]) -> Text {
  if wording.is_empty() { return "" }
  quoted = if wording.size <= quoting.max_words {
    quoting.spell(approved, wording)
  } else {
    quoting.abridge(approved, Span { start, end: start + wording.size })
  }

  "      {side} it: {quoted}\n"
}
