# Unfamiliar Wording Finder

`unfamiliar` indexes a library of approved contracts. It then prints a draft with its new wording
and suspicious joins marked, and cites a source for each familiar passage.

    stet build -o tmp/unfamiliar
    tmp/unfamiliar index demo/approved -o tmp/demo.idx
    tmp/unfamiliar check tmp/demo.idx demo/draft.txt

That prints [demo/report.txt](demo/report.txt), which begins:

    The Customer shall pay each undisputed invoice in full within⟦1⟧ ⟦NEW: ninety (90)⟧ ⟦WAS: thirty (30)⟧
    days of the date on which the Goods are delivered.⟦2⟧
    ⟦NEW: No interest accrues on late payments.⟧

    Except as this Agreement expressly provides, the Supplier shall⟦3⟧ ⟦JOIN, dropped: not⟧
    be liable for any indirect or consequential loss.

    Either party may end this Agreement at any time⟦4⟧ ⟦JOIN⟧
    without notice and without payment of any further fee.⟦5⟧

    ⟦1⟧ demo/approved/supply.txt:1, 10 words
          after it: thirty (30) days of the date
    ⟦2⟧ demo/approved/supply.txt:2, 10 words

## Reading a report
The draft keeps its line numbers. The list of sources quotes six words on each side of a passage,
since a word such as "not" may have been dropped beside any mark.

| Mark | What it means |
|-|-|
| `⟦3⟧` | The words since the last mark are familiar, and source 3 says where from. |
| `⟦NEW: …⟧` | These words are in no familiar passage. |
| `⟦WAS: …⟧` | The passages on both sides are from one document, which has this in place of the new words. |
| `⟦JOIN⟧` | Two familiar passages meet, and no document has them side by side. |
| `⟦JOIN, dropped: …⟧` | The same, and their document has these words between them. |
| `⟦CUT⟧` | The draft starts or ends partway through its source. |
| `⟦U+200B⟧` | A character that's invisible, that a terminal would obey, or that looks like a mark's bracket. |

## Commands
`unfamiliar index APPROVED... -o INDEX` reads UTF-8 text files, and folders of them. The index is a
snapshot that holds their wording, so make it again when a document is approved or withdrawn, and
guard it as you do the contracts.

`unfamiliar check INDEX DRAFT` reads the draft, or standard input for `-`. It exits with 0 if
nothing is marked, 1 if something is, and 2 if it couldn't do the job.
- `--min-words N` sets the fewest words in a familiar passage, which is 8 by default.
- `--color auto|on|off` colors the marks. The default does so on a terminal, unless NO_COLOR is set.

A word is whatever stands between white space. Case and punctuation count, and layout doesn't.

## How it works
| In src/ | Its job |
|-|-|
| words, library | Turn the documents into one text of numbered words. |
| builder, edge_pool, automaton | Build that text's suffix automaton in linear time. Each chain without branches is one 8-byte edge that refers to the text. |
| runs | Find the longest familiar run that ends at each word of a draft, in one pass. |
| passages | Choose passages that don't overlap, with the fewest new words and then the fewest passages. |
| review, report | Decide on the marks, and print them. |
| index, documents, main | Handle the files and the command line. |

These times are from one core of a shared machine, on generated text:

| Library | Indexing | Its memory | The index | Checking 10,000 words |
|-|-:|-:|-:|-:|
| 10 million words, in 1,000 contracts that share clauses | 2 s | 140 MB | 38 MB | 0.1 s |
| 10 million words, with no shared clauses | 5 s | 500 MB | 109 MB | 0.3 s |
| 80 million words, with no shared clauses | 40 s | 3.9 GB | 950 MB | 1.3 s |

## What's proved, checked and tested
**Checked on every run:** each familiar passage is long enough, overlaps no other, and matches one
document of the index word for word. It's proved that no passage escapes this check.

**Proved** of the marks that are chosen, for any library and draft once their words are numbered:
- A draft with no mark is one whole approved document. So changing or dropping a word leaves a mark,
  unless the result was approved too.
- Wherever two familiar passages meet, there's a join.
- Every word outside the familiar passages is marked as new.

It's also proved that a draft's word never gets the number of a word that's spelled differently, and
the compiler checks that `check` changes no file.

**Only tested:**
- The automaton, the longest runs and the choice of passages agree with slow, plain versions. So it
  isn't proved that all familiar wording is found.
- Splitting text into words, numbering the library's, the names and lines in citations, and the
  quoted words.
- The printed report has all of the draft and its marks, and a draft can't fake one.
- Indexing doesn't replace a contract, a crash leaves the old index or the new one, and a damaged
  index is refused. Its checksum catches accidents, and not forgery.
