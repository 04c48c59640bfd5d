# Unfamiliar Wording Finder

`unfamiliar` indexes a library of approved contracts. It then prints a draft with its new wording
and suspicious joins marked, and cites a source for each familiar passage.

    stet build -o tmp/unfamiliar
    tmp/unfamiliar index demo/approved -o tmp/demo.idx
    tmp/unfamiliar check tmp/demo.idx demo/draft.txt

That prints [demo/report.txt](demo/report.txt), which begins:

    The Customer shall pay each undisputed invoice in full within⟦1⟧ ⟦NEW: ninety (90)⟧ ⟦WAS: thirty (30)⟧
    days of the date on which the Goods are delivered.⟦2⟧
    ⟦NEW: No interest accrues on late payments.⟧

    Except as this Agreement expressly provides, the Supplier shall⟦3⟧ ⟦JOIN, dropped: not⟧
    be liable for any indirect or consequential loss.

    Either party may end this Agreement at any time⟦4⟧ ⟦JOIN⟧
    without notice and without payment of any further fee.⟦5⟧

    ⟦1⟧ demo/approved/supply.txt:1, 10 words
          after it: thirty (30) days of the date
    ⟦2⟧ demo/approved/supply.txt:2, 10 words

## Reading a report
The draft keeps its line numbers. The list of sources quotes six words on each side of a passage,
since a word such as "not" may have been dropped beside any mark.

| Mark | What it means |
|-|-|
| `⟦3⟧` | The words since the last mark are familiar, and source 3 says where from. |
| `⟦NEW: …⟧` | These words are in no familiar passage. |
| `⟦WAS: …⟧` | The passages on both sides are from one document, which has this in place of the new words. |
| `⟦JOIN⟧` | Two familiar passages meet, and no document has them side by side. |
| `⟦JOIN, dropped: …⟧` | The same, and their document has these words between them. |
| `⟦CUT⟧` | The draft starts or ends partway through its source. |
| `⟦U+200B⟧` | A character that's invisible, that a terminal would obey, or that looks like a mark's bracket. |

## Commands
`unfamiliar index APPROVED... -o INDEX` reads UTF-8 text files, and folders of them. The index is a
snapshot that holds their wording, so make it again when a document is approved or withdrawn, and
guard it as you do the contracts. An index from the first version still opens, but each check has to
convert it, which takes about a second for 30 million words. Making it again avoids that.

`unfamiliar check INDEX DRAFT` reads the draft, or standard input for `-`. It exits with 0 if
nothing is marked, 1 if something is, and 2 if it couldn't do the job.
- `--min-words N` sets the fewest words in a familiar passage, which is 8 by default.
- `--color auto|on|off` colors the marks. The default does so on a terminal, unless NO_COLOR is set.

A word is whatever stands between white space. Case and punctuation count, and layout doesn't.

## How it works
| In src/ | Its job |
|-|-|
| words, vocabulary, numbering, packed_text | Turn the documents into one text of numbered words. |
| copies | Find stretches that repeat earlier ones, so that they're neither compared nor saved again. |
| parallel_builder, places, endings | Build the text's compact suffix automaton from the root down, on all cores. |
| builder, edge_pool | Build the same automaton a word at a time, in linear time, for a text that's too repetitive for that. |
| automaton, branches | Hold it. A chain without branches refers to the text, and nodes that first end at one place share their edges. |
| runs | Find the longest familiar run that ends at each word of a draft, in one pass. |
| passages | Choose passages that don't overlap, with the fewest new words and then the fewest passages. |
| review, report | Decide on the marks, and print them. |
| index, storage, library, saved_text, sorted_rows, numbers | Save the index, and read it. A check verifies every byte, but keeps only a few small tables in memory. The rest is read a row at a time, and verified again. |
| first_format | Read the first version's indexes. |
| documents, main | Handle the files and the command line. |

These times are from four cores of a shared machine, on generated text, with the files in the
system's cache. `STET_CORES` limits the cores that are used.

| Library | Indexing | Its memory | The index | Checking 25,000 words | Its memory |
|-|-:|-:|-:|-:|-:|
| 30 million words, in 3,000 contracts that are four fifths stock clauses | 0.6 s | 190 MB | 71 MB | 14 ms | 13 MB |
| 10 million words, with no shared clauses | 0.5 s | 120 MB | 74 MB | 16 ms | 11 MB |

To time the first, run `bench/make_load.py tmp/load` and `bench/time_load.py tmp/load tmp/unfamiliar`.

## What's proved, checked and tested
**Checked on every run:** each familiar passage is long enough, overlaps no other, and matches word
for word the stretch of one document that's read from the index for it. It's proved that no passage
escapes this check.

**Proved** of the marks in any check that finishes, given the draft's numbered words and the
stretches that were read:
- A draft with no mark is one whole approved document. So changing or dropping a word leaves a mark,
  unless the result was approved too.
- Wherever two familiar passages meet, there's a join.
- Every word outside the familiar passages is marked as new.

It's also proved that a draft's word never gets the number of a word that's spelled differently, and
the compiler checks that `check` changes no file.

**Only tested:**
- The automaton, the longest runs and the choice of passages agree with slow, plain versions. So it
  isn't proved that all familiar wording is found.
- The words that are read from the index are the ones that were indexed there.
- Splitting text into words, numbering the library's, the names and lines in citations, and the
  quoted words.
- The printed report has all of the draft and its marks, and a draft can't fake one.
- Indexing doesn't replace a contract, a crash leaves the old index or the new one, and a damaged
  index is refused. Its checksums catch accidents, and not forgery.
