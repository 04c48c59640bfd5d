# Reviews

## 2027-01-08, of 12345b8
**No bug was found.**

### What was tried
- About 26,000 edited drafts against 2,300 random libraries, with copies of documents, documents
  inside others, repeated phrases, wide spaces, CR LF, and 1 to 8 cores. A separate slow model agreed
  on the exit codes, on the fewest new words and passages, and on each citation's lines and context.
  Undoing each redline gave its base.
- Libraries of up to 30 million words: 100,000 near-identical forms, 3,000 versions of one contract,
  documents that each begin the next, dotted leaders, tables, and one huge document. Drafts had up to
  1.8 million words. The slowest run took 6.4 s.
- An index that was cut short, had a bit flipped, was overwritten during a check or a redline, or was
  replaced by six indexers at once. Each run gave the same report as before, or exited with 2.
- Indexing that was interrupted or ran out of room, a full or closed output, links into the library,
  pipes, a report as a draft, names that aren't UTF-8, empty documents, extreme `--min-words`, the
  first format, and brackets and look-alikes with `--plain-brackets`.

### For the owner to decide
These follow from the rules as they're written, or need an unlikely input. The most serious is first.

1. **A check may not show a dropped "not" if both halves of the clause are also in earlier
   documents.** Index these three, in this order:
   - `Except as this Agreement expressly provides, the Supplier shall deliver the Goods on time.`
   - `The Customer shall be liable for any indirect or consequential loss.`
   - `Except as this Agreement expressly provides, the Supplier shall not be liable for any indirect
     or consequential loss.`

   Check the third without its "not". It exits with 1 and marks a bare `⟦JOIN⟧`, but cites the first
   two documents, so "not" is nowhere in the report and the join looks harmless. A redline shows it.
   Should a check prefer a document that has both passages?
2. **Any white space matches any other, even if it looks different.** Approve `The fee is set out in
   Schedules 1 2 and 3 of this Agreement.` A draft with a hair space (U+200A) between the 1 and the 2
   exits with 0, and the space is printed as it is, so it can read as "12". The Ogham space (U+1680),
   which many fonts draw as a dash, passes too. Should such spaces be spelled out?
3. **A UTF-16 file with no byte-order mark is indexed without a warning,** if its text is ASCII. Its
   words then match nothing, so the same contract in UTF-8 is called all new.
4. **A file is taken for an index by its first line alone.** A text file whose first line is exactly
   `unfamiliar index` is replaced if `-o` names it, though NOTES.md says that a file with anything but
   an index in it isn't. No contract is likely to begin so.
5. **With `--plain-brackets`, a BASE line's name can't always be given to `--against`.** A document
   named `supply [v2]` is printed as `[[BASE: supply [v2[[U+005D]]]]`, and
   `--against 'supply [v2[[U+005D]]'` exits with 2. Only a name that ends with a bracket does this.
6. **A check's summary has no comma in its count of new words,** as in `⟦48,966 words: 1977 new, …⟧`.
   A redline's has one.

README.md's warning about right-to-left text wasn't tried in a viewer.
