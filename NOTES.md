# Notes

## Open questions about the spec
None.

## Rules that must always hold
1. Nothing is called familiar or borrowed unless it's in a passage that's long enough, and that
   stands word for word in one approved document, at the place that's cited.
2. No change is hidden. A draft comes out unmarked only if it's a whole approved document, and if I
   take out a redline's inserted words and put back its dropped ones, I have the base, word for
   word.
3. Wherever two familiar passages meet, even from one document, the join is marked. Each one's
   source is quoted as far as its first word that differs from the draft, unless its document ends
   first. A redline lists just the passages with a borrowed word, and marks just the joins beside
   those.
4. My time isn't wasted: as few words as rule 1 allows are called new, in the fewest passages.
5. I'm shown every word of the draft, in order, and nothing in a draft, an approved document or its
   name can fake or hide a mark.
6. Indexing never harms a contract, and a damaged index is never believed.
7. `--plain-brackets` changes only how a report is printed, and never what's found, the exit code or
   an error message.

## Other rules that a user would notice

### Of files and the index
- A draft or a library with no words is refused, so that a failed conversion can't pass as approved.
- A file that isn't UTF-8 stops the command. A byte-order mark at the start of a file is ignored.
- Lines end at LF or CR LF. A form feed, a lone CR or the like is printed as a space.
- In a folder, hidden files are left out silently, and links and special files with a message.
- A new index may be read by whoever the umask allows, even if the contracts are more private. One
  that's replaced keeps its permissions.
- An index whose checksums are right is still refused as damaged where a run finds that its parts
  disagree, though none looks for that.
- A run goes on with the index that it opened if `index` replaces that. If something else overwrites
  a part that it has yet to read, that counts as damage.
- An index holds at most 2,147,483,647 words, less one for each document and one more.

### Of passages and their sources
- Where two runs overlap, the join falls as late as it can while the second passage is long enough.
  If they can't both be long enough, the rest of one is new.
- Of several sources for a passage, the citation prefers the nearest within 64 words of a
  neighboring passage's, then one that starts or ends where the draft does, and then the first
  indexed of those that match longest. A tie between documents that have all of the passages goes to
  one that this would cite for some passage, and then to the first indexed.
- Of more than 100 words in a JOIN, a WAS, a "before it" or an "after it", the first and last 12 are
  quoted, and the rest are counted. A single word is never shortened.

### Of a redline
- `--against` tries its name as a citation prints it, then as the file had it, and then as a
  citation prints it with plain brackets, whether or not this run has them. Of documents with the
  same name, it means the first. It may name one with no words.
- Without it, a document with exactly the draft's words can be the base however few they are, and
  the runs that count for any other may overlap. A tie goes to the word count nearest the draft's,
  and then to the first indexed.
- Of shared runs that are as long, the earliest in the draft is kept, and then the earliest in the
  base. `--min-words` plays no part in this. A short run that begins or ends both whole texts is
  kept even if a longer one in the middle is too short.
- A passage with a borrowed word is listed whole, though some of its words may be kept.
- A WAS is left out, and a JOIN quotes nothing, where its words are cited from the base, all are
  kept there, and only one of the two passages beside it has a borrowed word. Any other WAS beside
  such a passage is printed, even if the wording that it follows is kept.
- At one place, the inserted words come first, then any JOIN, WAS or CUT, and then the DROPPED.

### Of plain brackets
- The full-width `［` and `］` count as square brackets. Two brackets touch if there's nothing between
  them but colors, combining marks, and thin spaces that aren't spelled out.
- The brackets around a spelled-out character count as a mark's. So if one half of `[]` is spelled
  out, both are. A bracket that's spelled out gets no space before the end of its mark.
