# Notes

## Open questions about the spec
None.

## Rules that must always hold
1. Nothing is called familiar unless it's long enough, and stands word for word in one approved
   document, at the place that's cited.
2. No change is ignored: a draft comes out unmarked only if it's a whole approved document.
3. Wherever two familiar passages meet, the join is marked. A redline marks it just if one of them
   has a borrowed word.
4. My time isn't wasted: as few words as rule 1 allows are called new, in the fewest passages.
5. I'm shown every word of the draft, in order, and nothing in a draft, an approved document or its
   name can fake or hide a mark.
6. Indexing never harms a contract, and a damaged index is never believed.
7. A redline hides no change: take out the inserted words and put back the dropped ones, and I have
   the base, word for word.
8. A borrowed word belongs to a long enough passage that stands word for word at the place cited.
9. `--plain-brackets` never changes what's found: the same words are familiar, new, borrowed and
   dropped, with the same sources and counts.
10. At a join, each source is quoted as far as its first word that differs from the draft, unless
    its document ends first. A redline lists only the sources of its numbered passages.

## Other rules that a user would notice
- Two passages share a source only if one document has them side by side, which makes them one
  passage. Every other meeting is a join, even within a document.
- A word dropped from the very start or end of a draft leaves a cut, so a check marks an excerpt of
  an approved document too.
- A passage is long enough at eight words, unless the reviewer chooses another number.
- A word is whatever stands between white space, with its case and punctuation. So a curly quote
  isn't a straight one, and text that's written without spaces matches only in whole stretches.
- A hair space (U+200A) or an Ogham space (U+1680) isn't white space. It's part of a word, and is
  spelled out. A document with either, in an index from before this rule, has to be indexed again.
- A word is quoted in full, however long it is.
- A new index may be read by whoever the umask allows, even if the contracts are more private. One
  that's replaced keeps its permissions.
- An index has to come from someone trusted, since its writer can make any wording familiar.
- Characters that set the direction of text are spelled out, but nothing stops a viewer from
  reordering the marks among right-to-left letters.
- Passages don't overlap. If two overlapping runs can't both be long enough, the rest of one is new.
- Where runs overlap, the join falls as late as it can while the second passage is long enough. So
  the draft may go on agreeing with the first one's source for some words after the join.
- If any document has all of a draft's passages, in order and without overlap, they're all cited
  that way from one such document, with as few CUTs as any of them allows. A tie goes to a document
  that the next rule cites for one of the passages, and then to the first indexed.
- Otherwise, of several sources for a passage, the citation prefers the nearest within 64 words of a
  neighboring passage's, then one that starts or ends where the draft does, and then the first
  indexed of those that match longest.
- Of more than 100 words in a JOIN, a WAS, a "before it" or an "after it", the first and last 12 are
  quoted, and the rest are counted. A DROPPED quotes them all.
- A draft or a library with no words is refused, so that a failed conversion can't pass as approved.
- A file that isn't UTF-8 stops the command. A byte-order mark at the start of a file is ignored.
- Lines end at LF or CR LF. A form feed, a lone CR or the like is printed as a space.
- In a folder, hidden files are left out silently, and links and special files with a message.
- The index can't be saved inside the library, or over a file unless that's empty or its first line
  is `unfamiliar index`. A link counts as the place that it leads to. That's checked before indexing
  and again after it.
- Damage anywhere in an index stops a check, even where the draft wouldn't have led.
- An index whose checksums are right is still refused as damaged where a check finds that its parts
  disagree. A check doesn't look for that.
- A check goes on with the index that it opened if `index` replaces that. If something else
  overwrites a part that the check has yet to read, that counts as damage.
- An index holds at most 2,147,483,647 words, less one for each document and one more.

### Of a redline
- It reads its index and its draft as a check does, and refuses the same ones.
- `--against` takes a name as a citation prints it, or failing that as the file had it, with nothing
  spelled out, or failing that as a citation prints it with plain brackets, whether or not this run
  has them. Of documents with the same name, it means the first. It may name one with no words.
- Without it, the base is the first document with exactly the draft's words, however few. Otherwise
  it's the one that has the most draft words in runs of at least `--min-words`, which may overlap.
  Ties go to the word count nearest the draft's, and then to the first indexed.
- The longest shared run is kept, the earliest in the draft and then in the base, and so on for what
  both have before it and after it. A run needs three words, whatever `--min-words` is, unless it
  begins both whole texts or ends both.
- A short run that begins both texts, or ends both, is kept even if a longer one in the middle is
  too short.
- A numbered passage is listed whole, as a check lists it, though some of its words may be kept.
- A WAS is left out, and a JOIN quotes nothing, where its words are cited from the base, all are
  kept there, and only one of the two passages beside it is numbered. Any other WAS beside a
  numbered passage stays, even if the wording that it follows is kept.
- At one place, the inserted words come first, then any JOIN, WAS or CUT, and then the DROPPED.

### With plain brackets
- A square bracket in a draft, a document or a name is spelled out just if it would touch another
  that faces the same way, be that the text's, a mark's or a spelled-out character's.
- The `]]` that ends a mark or the BASE line doesn't count. If a `]` or `］` that isn't spelled out
  would touch it, one space goes before that `]]`. So `[]` there is printed as `[] ]]`.
- The full-width `［` and `］` count as square brackets. Two brackets touch if there's nothing between
  them but colors, combining marks, and thin spaces that aren't spelled out.
