// Prints a draft with its changes from one approved document, which is called its base.
import ./alignment { Change }
import ./bases { Base }
import ./index { Index }
import ./library { Library, WordId }
import ./marks { Kind, Mark }
import ./passages { MinWords, Passage }
import ./quoting
import ./review { Review }
import ./source_list { Source }
import ./spans { Span }
import ./storage
import ./words { Word }

// `ids` numbers the draft's words, and `numbered` has the passages with a borrowed word.
pub data Redline {
  text: Text,
  ids: List<WordId>,
  base: Base,
  changes: List<Change>,
  placed: List<Mark>,
  numbered: List<Passage>,
  sources: List<Source>,
}

pub fn Redline.is_unchanged(self) -> Bool {
  claim result == alignment.are_empty(@changes)

  @changes.all(change => change.inserted.length() == 0 and change.dropped.length() == 0)
}

// Where a word of the draft came from. A borrowed one has its passage's number.
type Origin = kept | new | borrowed(Int)

spec fn is_in_a_change(changes: [Change], word: Int) -> Bool {
  any change in changes { change.inserted.start <= word < change.inserted.end }
}

spec fn is_in_a_mark(placed: [Mark], word: Int) -> Bool {
  any mark in placed { mark.start <= word < mark.end }
}

// A mark with words in it prints them, and borrowed ones are in the passage that it cites.
spec fn is_sound(mark: Mark, numbered: [Passage]) -> Bool {
  match mark.kind {
    :new => true
    :borrowed(number) => numbered.get(number - 1) is some(passage)
      and passage.start <= mark.start
      and mark.end <= passage.end
    else => mark.start == mark.end
  }
}

// The mark follows the change's inserted words, and quotes all of its dropped ones.
spec fn quotes(mark: Mark, change: Change, approved: Library, base: Base) -> Bool {
  mark.start == mark.end == change.inserted.end
    and mark.kind is :dropped(_, quote)
    and spells(quote, change.dropped, approved, base)
}

spec fn spells(quote: [u8], span: Span, approved: Library, base: Base) -> Bool {
  opaque

  wording = base.words.slice(span.start, span.end) else return false
  spelled = quoting.spell(approved, wording) catch _ { return false }
  quote == spelled.bytes
}

spec fn show_all_dropped(placed: [Mark], changes: [Change], approved: Library, base: Base) -> Bool {
  (every change in changes {
    if change.dropped.start < change.dropped.end {
      any mark in placed { quotes(mark, change, approved, base) }
    }
  })
    and every mark in placed {
      if mark.kind is :dropped(_, _) {
        any change in changes { quotes(mark, change, approved, base) }
      }
    }
}

// Returns none if the draft has no words.
pub fn of(
  known: Index,
  draft: Str,
  min_words: MinWords,
  against: Str? = none,
  has_color: Bool = false,
) -> Redline? {
  claim never uses files except [storage.Storage.read_rows, storage.Storage.reopened]
  spec approved = known.approved
  spec all = words.split(draft)
  claim if succeeds { (result is none) == all.is_empty() }

  // No change is hidden: undoing them turns the draft into a whole approved document.
  claim if succeeds and result is some(made) and approved.is_unchanged() {
    approved.vocabulary.numbers(draft, all, made.ids)
      and alignment.undone(made.changes, made.changes.size, made.ids, made.base.words)
        == made.base.words
      and made.base.is_document_of(approved)
  }

  claim if succeeds and result is some(made) and approved.is_unchanged() {
    if made.is_unchanged() { approved.has_document(draft, all) }
  }

  // Just the inserted words are inside marks, and just the dropped ones are quoted as dropped.
  claim if succeeds and result is some(made) {
    every word in 0..all.size {
      is_in_a_mark(made.placed, word) == is_in_a_change(made.changes, word)
    }
  }

  claim if succeeds and result is some(made) {
    show_all_dropped(made.placed, made.changes, approved, made.base)
  }

  // A borrowed word's passage is long enough, and one document has its very words where it's cited.
  claim if succeeds and result is some(made) and approved.is_unchanged() {
    (every mark in made.placed { is_sound(mark, made.numbered) })
      and source_list.are_cited(approved, made.numbered, made.sources)
      and every passage in made.numbered {
        passage.start + min_words <= passage.end <= all.size
          and approved.has_wording(passage.source, draft, all[passage.start..passage.end])
      }
  }

  // The text begins with all of the draft and those marks, and then those sources.
  claim if succeeds and result is some(made) {
    made.text.starts_with(
      marks.print(made.placed, draft, all, has_color).join("")
        + marks.print_rest(made.placed, draft, all)
        + "\n\n"
        + source_list.print(made.numbered, made.sources)
    )
  }

  draft_words = words.split(draft)
  if draft_words.is_empty() { return none }
  ids = known.approved.ids_of(draft, draft_words)
  base = bases.choose(known.approved, ids, min_words, against)
  changes = alignment.changes(ids, base.words)
  reviewed = review.of(known.approved, known.graph, ids, min_words)
  is_inserted = inserted_words(changes, ids.size)
  numbered = reviewed.familiar.filter(passage => lends_a_word(passage, is_inserted))
  origins = origins_of(is_inserted, numbered)
  inserted = insertion_marks(origins, draft, draft_words)
  prove every mark in inserted { is_sound(mark, numbered) } by {
    prove origins[mark.start] == origins[mark.end - 1]
  }

  placed = in_order(
    inserted,
    gap_marks(known.approved, reviewed, is_inserted, kept_stretches(base, changes)),
    dropped_marks(known.approved, base, changes),
  )

  sources = source_list.of(known.approved, numbered, ids)
  var text = marks.print(placed, draft, draft_words, has_color).join("")
  text.add(marks.print_rest(placed, draft, draft_words))
  text.add("\n\n")
  text.add(source_list.print(numbered, sources))
  text.add(summary(base, changes, origins))
  Redline { text, ids, base, changes, placed, numbered, sources }
}

fn inserted_words(changes: [Change], word_count: Size) -> List<Bool> {
  claim result.size == word_count
  claim every word, inserted in result { inserted == is_in_a_change(changes, word) }

  var is_inserted = List.filled(word_count, false)
  for change in changes {
    is_inserted[change.inserted.start..change.inserted.end].fill(true)
  }

  is_inserted
}

fn lends_a_word(passage: Passage, is_inserted: [Bool]) -> Bool {
  is_inserted[passage.start..passage.end].has(true)
}

fn origins_of(is_inserted: [Bool], numbered: [Passage]) -> List<Origin> {
  claim result.size == is_inserted.size
  claim every word, origin in result {
    (origin is not :kept) == is_inserted[word]
      and if origin is :borrowed(number) {
        numbered.get(number - 1) is some(passage) and passage.start <= word < passage.end
      }
  }

  var origins = is_inserted.map(inserted => if inserted { Origin.new } else { Origin.kept })
  for i, passage in numbered {
    for word in passage.start..passage.end {
      if is_inserted[word] { origins[word] = :borrowed(i + 1) }
    }
  }

  origins
}

// Marks each stretch of inserted words that have the same origin.
fn insertion_marks(origins: [Origin], draft: Str, draft_words: [Word]) -> List<Mark> {
  claim every word, origin in origins { is_in_a_mark(result, word) == (origin is not :kept) }
  claim every mark in result {
    0 <= mark.start < mark.end <= origins.size and every word in mark.start..mark.end {
      match mark.kind {
        :new => origins[word] is :new
        :borrowed(number) => origins[word] == :borrowed(number)
        else => false
      }
    }
  }

  var placed = List<Mark>(), start = 0
  while start < origins.size {
    var end = start + 1
    while end < origins.size and origins[end] == origins[start] { end += 1 }
    if mark_for(origins[start]) is some(kind) {
      placed.append(marks.line_by_line(kind, Span { start, end }, draft, draft_words))
    }

    start = end
  }

  placed
}

table mark_for(origin: Origin) -> Kind? {
  :kept             => none
  :new              => :new
  :borrowed(number) => :borrowed(number)
}

// Returns the JOIN, WAS and CUT marks that a check has beside the numbered passages.
fn gap_marks(approved: Library, reviewed: Review, is_inserted: [Bool], kept: [Span]) -> List<Mark> {
  claim if succeeds {
    every mark in result {
      mark.start == mark.end and mark.kind is :join(_) | :was(_) | :cut
    }
  }

  is_numbered = reviewed.familiar.map(passage => lends_a_word(passage, is_inserted))
  var placed = List<Mark>()
  for i, gap in reviewed.gaps {
    (before, after) = (is_numbered.get(i - 1) == true, is_numbered.get(i) == true)
    if not before and not after { continue }

    // Between two numbered passages, a copy lacks these words even if the original has them.
    quote = if gap.dropped() is some(span) and ((before and after) or not is_within(span, kept)) {
      some(quoting.abridge(approved, span))
    } else {
      none
    }

    if marks.warning_at(reviewed, i, quote) is some(warning) { placed.push(warning) }
  }

  placed
}

// Returns the parts of the base between its dropped words, in order, as words of the library's
// text.
fn kept_stretches(base: Base, changes: [Change]) -> List<Span> {
  dropped = changes.map(change => change.dropped).filter(stretch => stretch.length() > 0)
  List.filled_by(dropped.size + 1, i => Span {
    start: base.start + (dropped.get(i - 1)?.end else 0),
    end: base.start + (dropped.get(i)?.start else base.words.size),
  })
}

// Says whether one of these stretches, which are in order, has all of the span.
fn is_within(span: Span, stretches: [Span]) -> Bool {
  next = stretches.partition_point(stretch => stretch.end < span.end)
  stretches.get(next) is some(stretch) and stretch.start <= span.start
}

fn dropped_marks(approved: Library, base: Base, changes: [Change]) -> List<Mark> {
  claim if succeeds { show_all_dropped(result, changes, approved, base) }
  claim if succeeds {
    every mark in result { mark.start == mark.end and mark.kind is :dropped(_, _) }
  }

  var placed = List<Mark>()
  for done, change in changes {
    invariant show_all_dropped(placed, changes[..done], approved, base)

    if change.dropped.length() > 0 { placed.push(dropped_mark(approved, base, change)) }
  }

  placed
}

fn dropped_mark(approved: Library, base: Base, change: Change) -> Mark {
  claim if succeeds { quotes(result, change, approved, base) }

  Change { inserted, dropped } = change
  cited = approved.cite(base.start + dropped.start, base.start + dropped.end)
  (first, last) = (cited.first_line, cited.last_line)
  lines: Text = if first == last { "line {first}" } else { "lines {first}-{last}" }
  quote = quoting.spell(approved, base.words[dropped.start..dropped.end])
  Mark { start: inserted.end, end: inserted.end, kind: :dropped(lines, quote) }
}

// The sort is stable, so marks that end at one place stay in the order of the arguments.
fn in_order(inserted: [Mark], at_gaps: [Mark], dropped: [Mark]) -> List<Mark> {
  claim every mark in result { inserted.has(mark) or at_gaps.has(mark) or dropped.has(mark) }
  claim every mark in inserted { result.has(mark) }
  claim every mark in at_gaps { result.has(mark) }
  claim every mark in dropped { result.has(mark) }

  var all = inserted + at_gaps + dropped
  all.sort_by_int(mark => mark.end)
  all
}

fn summary(base: Base, changes: [Change], origins: [Origin]) -> Text {
  total = origins.size.with_noun("word", "words")
  kept = origins.count(origin => origin is :kept).with_commas()
  borrowed = origins.count(origin => origin is :borrowed(_)).with_commas()
  new = origins.count(origin => origin is :new).with_commas()
  dropped = changes.sum(change => change.dropped.length()).with_commas()
  "⟦BASE: {quoting.on_one_line(base.name)}⟧\n"
    + "⟦{total}: {kept} kept, {borrowed} borrowed, {new} new, {dropped} dropped⟧\n"
}
