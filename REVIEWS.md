# Reviews

## 2027-01-08, of 12345b8
**No bug was found.**

### What was tried
- About 26,000 edited drafts against 2,300 random libraries, with copies of documents, documents
  inside others, repeated phrases, wide spaces, CR LF, and 1 to 8 cores. A separate slow model agreed
  on the exit codes, on the fewest new words and passages, and on each citation's lines and context.
  Undoing each redline gave its base.
- Libraries of up to 30 million words: 100,000 near-identical forms, 3,000 versions of one contract,
  documents that each begin the next, dotted leaders, tables, and one huge document. Drafts had up to
  1.8 million words. The slowest run took 6.4 s.
- An index that was cut short, had a bit flipped, was overwritten during a check or a redline, or was
  replaced by six indexers at once. Each run gave the same report as before, or exited with 2.
- Indexing that was interrupted or ran out of room, a full or closed output, links into the library,
  pipes, a report as a draft, names that aren't UTF-8, empty documents, extreme `--min-words`, the
  first format, and brackets and look-alikes with `--plain-brackets`.

### For the owner to decide
These follow from the rules as they're written, or need an unlikely input. The most serious is first.

1. **A check may not show a dropped "not" if both halves of the clause are also in earlier
   documents.** Index these three, in this order:
   - `Except as this Agreement expressly provides, the Supplier shall deliver the Goods on time.`
   - `The Customer shall be liable for any indirect or consequential loss.`
   - `Except as this Agreement expressly provides, the Supplier shall not be liable for any indirect
     or consequential loss.`

   Check the third without its "not". It exits with 1 and marks a bare `⟦JOIN⟧`, but cites the first
   two documents, so "not" is nowhere in the report and the join looks harmless. A redline shows it.
   Should a check prefer a document that has both passages?
2. **Any white space matches any other, even if it looks different.** Approve `The fee is set out in
   Schedules 1 2 and 3 of this Agreement.` A draft with a hair space (U+200A) between the 1 and the 2
   exits with 0, and the space is printed as it is, so it can read as "12". The Ogham space (U+1680),
   which many fonts draw as a dash, passes too. Should such spaces be spelled out?
3. **A UTF-16 file with no byte-order mark is indexed without a warning,** if its text is ASCII. Its
   words then match nothing, so the same contract in UTF-8 is called all new.
4. **A file is taken for an index by its first line alone.** A text file whose first line is exactly
   `unfamiliar index` is replaced if `-o` names it, though NOTES.md says that a file with anything but
   an index in it isn't. No contract is likely to begin so.
5. **With `--plain-brackets`, a BASE line's name can't always be given to `--against`.** A document
   named `supply [v2]` is printed as `[[BASE: supply [v2[[U+005D]]]]`, and
   `--against 'supply [v2[[U+005D]]'` exits with 2. Only a name that ends with a bracket does this.
6. **A check's summary has no comma in its count of new words,** as in `⟦48,966 words: 1977 new, …⟧`.
   A redline's has one.

README.md's warning about right-to-left text wasn't tried in a viewer.

## 2027-01-08, of d4e004a
**No bug was found.** This review looked where the one above didn't.

### What was tried
- About 15,000 drafts against 1,500 libraries of 65,000 to 1.1 million words, whose sizes and
  vocabularies were mostly at or beside the index's own boundaries. A separate slow model agreed on
  the exit codes, the fewest new words and passages, and the cited lines.
- About 19,000 redlines of drafts with moved and repeated stretches, with `--min-words` up to 130. A
  model built on Python's difflib agreed on the base, the kept words, and each DROPPED with its lines.
- The largest library that's allowed: 2,147,270,308 words in 213,338 documents, mostly copies.
  Indexing took 6.5 minutes and 14 GB. Its last document passed a check, and a word dropped from that
  was caught by a check and a redline. A library with one more word was refused.
- 40,000 files as arguments, folders 300 deep, hard links, `..` through links, `-o` aimed at a
  contract through /dev, a closed input or error stream, and colors on a terminal.
- A Hebrew clause's reports, laid out by FriBidi. Each mark kept its own words. On a left-to-right
  line, though, the stretches between marks run left to right, so the sentence reads out of order.

### For the owner to decide
The most serious is first.

1. **A check may not show a changed number if another document has that number.** Let … be `Except
   as this Agreement expressly provides, the Supplier's total liability is limited to`. Index
   `Supply Terms. … $5,000,000.` and `Trial Terms. … $5,000.`, and check `Supply Terms. … $5,000.`

   It exits with 1, but the only warning is a bare `⟦JOIN⟧` after "provides,", seven words before the
   number. Both sources' quotes agree with the draft, so the join looks harmless, and $5,000,000 is
   nowhere in the report. It's the same if new wording follows the number. A redline shows the change.

   The join is early so that the second passage has eight words, as rules 1 and 4 ask. So NOTES.md is
   wrong to say that a join falls "where the draft leaves its source". Should a source be quoted as
   far as its first word that differs from the draft?
2. **A check can mark a needless CUT, and quote another document's number as the old one.** Index
   these two, in this order:
   - `The Customer shall pay each undisputed invoice in full within sixty (60) days of the date on
     which the Goods are delivered.`, followed by another clause.
   - That sentence alone, with `thirty (30)`.

   Check the second with `ninety (90)`. It cites the first, with `⟦WAS: sixty (60)⟧` and `⟦CUT⟧`,
   though the second has both passages just as close, and starts and ends where the draft does. A
   redline chooses the second. NOTES.md's order of sources allows this only if it's applied to one
   passage at a time. Should it apply to neighboring passages together?
3. **One small file can make a very large library nine times slower to index.** The 302 million words
   of `bench/make_load.py FOLDER 30000` take 13 s and 1.9 GB. Add a file of 50,000 lines that each say
   `0.00`, and they take 117 s and 10.8 GB. Copies can do it too: the default library of 30 million
   words takes 4 s if it's given 8 times, and 80 s if it's given 16 times. README.md names a second
   builder for repetitive text, but not what it costs. Dotted leaders in 10,000 documents, and a table
   of 1,000 rows of zeros, didn't do this.
4. **`index <(cat contract.txt) -o INDEX` exits with 2 and "access is denied",** so a converter's
   output can't be indexed that way. A named pipe and /dev/stdin work, and `check` takes `<(…)`.
