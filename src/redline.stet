// Prints a draft with its changes from one approved document, which is called its base.
import ./alignment { Change }
import ./bases { Base }
import ./index { Index }
import ./library { Library }
import ./marks { Kind, Mark }
import ./passages { MinWords, Passage }
import ./report { Source }
import ./review { Review }
import ./words { Word }

// `numbered` has the passages with a borrowed word.
pub data Redline {
  text: Text,
  base: Base,
  changes: List<Change>,
  placed: List<Mark>,
  numbered: List<Passage>,
  sources: List<Source>,
}

pub fn Redline.is_unchanged(self) -> Bool {
  @changes.all(change => change.inserted.length() == 0 and change.dropped.length() == 0)
}

// Where a word of the draft came from. A borrowed one has its passage's number.
type Origin = kept | new | borrowed(Int)

// Returns none if the draft has no words.
pub fn of(
  known: Index,
  draft: Str,
  min_words: MinWords,
  against: Str? = none,
  has_color: Bool = false,
) -> Redline? {
  draft_words = words.split(draft)
  if draft_words.is_empty() { return none }
  ids = known.approved.ids_of(draft, draft_words)
  base = bases.choose(known.approved, ids, min_words, against)
  changes = alignment.changes(ids, base.words)
  reviewed = review.of(known.approved, known.graph, ids, min_words)
  is_inserted = inserted_words(changes, ids.size)
  numbered = reviewed.familiar.filter(passage => lends_a_word(passage, is_inserted))
  origins = origins_of(is_inserted, numbered)

  // The sort is stable, so marks that end at one place stay in this order.
  var placed = insertion_marks(origins, draft, draft_words)
  placed.append(gap_marks(known.approved, reviewed, is_inserted, draft, draft_words))
  placed.append(dropped_marks(known.approved, base, changes))
  placed.sort_by_int(mark => mark.end)

  sources = report.sources_of(known.approved, numbered)
  var text = marks.print(placed, draft, draft_words, has_color).join("")
  text.add(marks.print_rest(placed, draft, draft_words))
  text.add("\n\n")
  text.add(report.list_sources(numbered, sources))
  text.add(summary(base, changes, origins))
  Redline { text, base, changes, placed, numbered, sources }
}

fn inserted_words(changes: [Change], word_count: Size) -> List<Bool> {
  var is_inserted = List.filled(word_count, false)
  for change in changes {
    is_inserted[change.inserted.start..change.inserted.end].fill(true)
  }

  is_inserted
}

fn lends_a_word(passage: Passage, is_inserted: [Bool]) -> Bool {
  is_inserted[passage.start..passage.end].has(true)
}

fn origins_of(is_inserted: [Bool], numbered: [Passage]) -> List<Origin> {
  var origins = is_inserted.map(inserted => if inserted { Origin.new } else { Origin.kept })
  for i, passage in numbered {
    for word in passage.start..passage.end {
      if is_inserted[word] { origins[word] = :borrowed(i + 1) }
    }
  }

  origins
}

// As in a check, each line gets marks of its own.
fn insertion_marks(origins: [Origin], draft: Str, draft_words: [Word]) -> List<Mark> {
  var placed = List<Mark>(), start = 0
  while start < origins.size {
    var end = start + 1
    while end < origins.size
        and origins[end] == origins[start]
        and not marks.starts_a_line(draft, draft_words, end) {
      end += 1
    }

    match origins[start] {
      :kept => {}
      :new => placed.push(Mark { start, end, kind: :new })
      :borrowed(number) => placed.push(Mark { start, end, kind: :borrowed(number) })
    }

    start = end
  }

  placed
}

// Returns the JOIN, WAS and CUT marks that a check has beside the numbered passages.
fn gap_marks(
  approved: Library,
  reviewed: Review,
  is_inserted: [Bool],
  draft: Str,
  draft_words: [Word],
) -> List<Mark> {
  is_numbered = reviewed.familiar.map(passage => lends_a_word(passage, is_inserted))
  var placed = List<Mark>()
  for i, gap in reviewed.gaps {
    if is_numbered.get(i - 1) == true or is_numbered.get(i) == true {
      quote = gap.dropped().map(span => report.abridge(approved, span))
      all = marks.at_gap(reviewed, i, quote, draft, draft_words)
      placed.append(all.filter(mark => mark.kind is :join(_) | :was(_) | :cut))
    }
  }

  placed
}

fn dropped_marks(approved: Library, base: Base, changes: [Change]) -> List<Mark> {
  changes
    .filter(change => change.dropped.length() > 0)
    .map(change => dropped_mark(approved, base, change))
}

fn dropped_mark(approved: Library, base: Base, change: Change) -> Mark {
  Change { inserted, dropped } = change
  cited = approved.cite(base.start + dropped.start, base.start + dropped.end)
  (first, last) = (cited.first_line, cited.last_line)
  lines: Text = if first == last { "line {first}" } else { "lines {first}-{last}" }
  quote = report.spell(approved, base.words[dropped.start..dropped.end])
  Mark { start: inserted.end, end: inserted.end, kind: :dropped(lines, quote) }
}

fn summary(base: Base, changes: [Change], origins: [Origin]) -> Text {
  total = origins.size.with_noun("word", "words")
  kept = origins.count(origin => origin is :kept).with_commas()
  borrowed = origins.count(origin => origin is :borrowed(_)).with_commas()
  new = origins.count(origin => origin is :new).with_commas()
  dropped = changes.sum(change => change.dropped.length()).with_commas()
  "⟦BASE: {report.on_one_line(base.name)}⟧\n"
    + "⟦{total}: {kept} kept, {borrowed} borrowed, {new} new, {dropped} dropped⟧\n"
}
