# Unfamiliar Wording Finder

`unfamiliar` indexes a library of approved contracts. It then prints a draft with its new wording
and suspicious joins marked, and cites a source for each familiar passage. It can also redline a
draft against the agreement that it came from.

    stet build -o tmp/unfamiliar
    tmp/unfamiliar index demo/approved -o tmp/demo.idx
    tmp/unfamiliar check tmp/demo.idx demo/draft.txt

That prints [demo/report.txt](demo/report.txt), which begins:

    The Customer shall pay each undisputed invoice in full within⟦1⟧ ⟦NEW: ninety (90)⟧ ⟦WAS: thirty (30)⟧
    days of the date on which the Goods are delivered.⟦2⟧
    ⟦NEW: No interest accrues on late payments.⟧

    Except as this Agreement expressly provides, the Supplier shall⟦3⟧ ⟦JOIN, dropped: not⟧
    be liable for any indirect or consequential loss.

    Either party may end this Agreement at any time⟦4⟧ ⟦JOIN⟧
    without notice and without payment of any further fee.⟦5⟧

    ⟦1⟧ demo/approved/supply.txt:1, 10 words
          after it: thirty (30) days of the date
    ⟦2⟧ demo/approved/supply.txt:2, 10 words

## Reading a report
The draft keeps its line numbers. The list of sources quotes six words on each side of a passage,
since a word such as "not" may have been dropped beside any mark. Words that go on agreeing with the
draft are quoted too, and don't count toward the six, so a quote reaches the first word that differs
unless its document ends first.

| Mark | What it means |
|-|-|
| `⟦3⟧` | The words since the last mark are familiar, and source 3 says where from. |
| `⟦NEW: …⟧` | These words are in no familiar passage. |
| `⟦WAS: …⟧` | The passages on both sides are from one document, which has this in place of the new words. |
| `⟦JOIN⟧` | Two familiar passages meet, and no document has them side by side. |
| `⟦JOIN, dropped: …⟧` | The same, and their document has these words between them. |
| `⟦CUT⟧` | The draft starts or ends partway through its source. |
| `⟦U+200B⟧` | A character that's invisible, that a terminal would obey, or that could pass for a mark's bracket, as any bracket could that prose doesn't use. |

If any document has all of the draft's passages, in order and without overlap, they're all cited
from one such document, with as few CUTs as there can be.

**A check can't know which agreement a draft came from.** So a number that was changed to another
approved one may lie inside a familiar passage, with no mark. A redline shows it. Name the agreement
with `--against`, since the draft may now be closer to the other one.

### A redline
`tmp/unfamiliar redline tmp/demo.idx demo/draft.txt` compares the draft with one approved document,
its base. The words that it kept are unmarked. This one ends:

    Except as this Agreement expressly provides, the Supplier shall ⟦DROPPED, line 4: not⟧
    be liable for any indirect or consequential loss.

    Either party may end this Agreement at any time ⟦JOIN⟧
    ⟦FROM 1: without notice and without payment of any further fee.⟧ ⟦DROPPED, line 8: if the other party commits a material breach of it.⟧

    ⟦1⟧ demo/approved/trial.txt:2, 9 words
          before it: the Customer may return the Goods

    ⟦BASE: demo/approved/supply.txt⟧
    ⟦63 words: 46 kept, 9 borrowed, 8 new, 13 dropped⟧

| Mark | What it means |
|-|-|
| `⟦NEW: …⟧` | These words were inserted, and a check calls them new. |
| `⟦FROM 1: …⟧` | These words were inserted, and are borrowed: they're in a familiar passage, which source 1 cites. |
| `⟦DROPPED, lines 3-5: …⟧` | The base has these words here, on those lines of its own. They're always quoted in full. |
| `⟦JOIN⟧`, `⟦WAS: …⟧`, `⟦CUT⟧` | As in a check, but only beside a passage with a borrowed word. They're about that passage's source, which needn't be the base. If a WAS or a JOIN would quote only kept words of the base, it does so just between two such passages, as in a clause that was copied without its "not". |

**A viewer may reorder the marks in right-to-left text,** such as Hebrew or Arabic, so that a mark
seems to stand around or beside other words than it does.

### Plain brackets
Many fonts have no ⟦ or ⟧. With `--plain-brackets`, a whole report has `[[` and `]]` in their place:

    in full within[[1]] [[NEW: ninety (90)]] [[WAS: thirty (30)]]

So that a text can't fake one of these marks, its own square brackets are spelled out where they're
doubled, or would run into a mark's: `[` as `[[U+005B]]`, and `]` as `[[U+005D]]`. So `[Name]` stays
as it is. At the very end of a mark, a space keeps it apart, as in `[[NEW: to [Name] ]]`. That space
isn't part of the wording, or of a name after BASE.

## Commands
`unfamiliar index APPROVED... -o INDEX` reads UTF-8 text files, and folders of them. The index is a
snapshot that holds their wording, so make it again when a document is approved or withdrawn, and
guard it as you do the contracts. An index from the first version still opens, but each check has to
convert it, which takes about a second for 30 million words. Making it again avoids that.

**An index must come from someone you trust.** Whoever writes one can make any wording look
approved. Its checksums only catch accidents.

`unfamiliar check INDEX DRAFT` reads the draft, or standard input for `-`. It exits with 0 if
nothing is marked, 1 if something is, and 2 if it couldn't do the job. If its reader goes away, as
`head` does, it exits with 141. A panic gives 101, which means a bug.
- `--min-words N` sets the fewest words in a familiar passage, which is 8 by default.
- `--color auto|on|off` colors the marks. The default does so on a terminal, unless NO_COLOR is set.
- `--plain-brackets` prints `[[` and `]]` in place of ⟦ and ⟧. It changes nothing that's found, no
  exit code and no error message.

`unfamiliar redline INDEX DRAFT` has the options, input and failures of `check`, and needs only the
index. It exits with 0 if nothing is inserted or dropped, and otherwise with 1.
- `--against NAME` names the base, as citations do with either kind of brackets. An unknown name
  exits with 2.
- Without it, the base is the first document with exactly the draft's words, or else the one that has
  the most of them in runs of at least `--min-words`. If none has any, it exits with 2.

It keeps the longest run that the draft and the base share, and then does the same before that run
and after it. A run needs three words, unless it begins both texts or ends both. So a clause that
was moved is dropped in one place and inserted in another.

A word is whatever stands between white space. Case and punctuation count, and layout doesn't. A
hair space (U+200A) can't be seen, and the Ogham space (U+1680) is often drawn as a dash, so those
two are part of a word, and are spelled out. An older index may have split a word at one, so make it
again if an approved document has either.

## How it works
| In src/ | Its job |
|-|-|
| words, vocabulary, numbering, packed_text | Turn the documents into one text of numbered words. |
| copies | Find stretches that repeat earlier ones, so that they're neither compared nor saved again. |
| parallel_builder, places, endings | Build the text's compact suffix automaton from the root down, on all cores. |
| builder, edge_pool | Build the same automaton a word at a time, in linear time, for a text that's too repetitive for that. |
| automaton, branches | Hold it. A chain without branches refers to the text, and nodes that first end at one place share their edges. |
| runs | Find the longest familiar run that ends at each word of a draft, in one pass. |
| covers, passages | Choose passages that don't overlap, with the fewest new words and then the fewest passages. |
| source_choice, neighbors | Choose where each passage is cited from. The order of preference is at the top of source_choice.stet. |
| fits, occurrences | Find a document that has all of those passages, in order. The suffix links give every place of a passage of seven words or more, so documents are seldom read for this. |
| review, marks, report | Decide on the marks, and print them. |
| source_list, quoting | List the sources, and quote the library, for both a check and a redline. |
| matcher, coverage, bases | Choose a redline's base, by reading every document through a small automaton of the draft. |
| alignment, redline | Find the runs that a draft keeps of its base, and print the changes between them. |
| plain_brackets | Rewrite a finished report for `--plain-brackets`. |
| index, storage, library, saved_text, text_row, sorted_rows, numbers | Save the index, and read it. A check verifies every byte, but keeps only a few small tables in memory. The rest is read a row at a time, and verified again. |
| first_format | Read the first version's indexes. |
| documents, main | Handle the files and the command line. |
| proofs/ | Lemmas, which aren't compiled. |

These times are from four cores of a shared machine, on generated text, with the files in the
system's cache. `STET_CORES` limits the cores that are used.

| Library | Indexing | Its memory | The index | Checking 25,000 words | Its memory |
|-|-:|-:|-:|-:|-:|
| 30 million words, in 3,000 contracts that are four fifths stock clauses | 0.6 s | 190 MB | 71 MB | 14 ms | 13 MB |
| 10 million words, with no shared clauses | 0.5 s | 120 MB | 74 MB | 16 ms | 11 MB |

To time the first, run `bench/make_load.py tmp/load` and `bench/time_load.py tmp/load tmp/unfamiliar`.

If a draft's passages aren't first found in one document, looking for one that has them all adds
about 25 ms on the first library. If they all have under seven words, which takes a low
`--min-words`, the documents have to be read, and that adds about 0.2 s.

Against the first library, redlining 25,000 words with 300 edits takes 0.5 s and 17 MB. Most of that
goes to choosing the base, which grows with the library, and which `--against` skips. If all 30
million words are one document, it takes 3 to 4 s and 730 MB, since nearly all of them are quoted.

## What's proved, checked and tested
The rules are numbered as in NOTES.md. `stet prove --list-claims` prints the claims themselves.

These limits apply to all that's proved of a check or a redline:
- It has to finish, and nothing may overwrite its index meanwhile.
- "The index" means the tables that were loaded when it was opened. Picking the right table out of
  the file, and converting an index from the first version, are only tested.
- "What's printed" is the report before `--plain-brackets` rewrites it.
- Every printed word and name goes through a step that spells out odd characters. That step is only
  tested, on every Unicode character. So it isn't proved that it leaves other characters alone, or
  that a draft, a document or a name can't fake a mark.

### Proved of a check
| Rule | What's proved | Where the proof stops |
|-|-|-|
| 1 | Each familiar passage is long enough, and one document of the index has its very words, spelled the same, at the cited place. The name and lines that are printed are those that the index has for that place. | The search isn't trusted: each passage and citation is **checked on every run**, and it's proved that none escapes. Decoding the table of lines is only tested. |
| 2 | `check` exits with 0 just if there's no NEW, JOIN or CUT, and then the draft is one whole document of the index. Every word outside the passages is marked as new, and a passage at an edge of the draft is marked as cut just if its source goes on. | That an approved document does pass, if it's as long as a passage has to be, is only tested. |
| 3 | Wherever two passages meet, a JOIN is marked. | That passages don't overlap is **checked on every run**. A JOIN needn't quote a word that was dropped there, since its passages may be cited from different documents. |
| 4 | If the search misses no familiar wording, no other choice of passages leaves fewer words new, or as few in fewer passages. | That the search misses nothing is only tested. |
| 5 | What's printed is the draft up to its last word, in order, with every mark in its place and no other, and then the sources and a summary. | These are only tested: the words that a WAS, a JOIN or a source quotes, the summary's counts, and finding where a mark's words start and end in the draft. |
| 6 | Opening an index reads all of it, and refuses it if its checksum is wrong, as it is if any one byte has changed. A part that's read again later is used only if its own checksum is right, even if the file has been overwritten. | Damage to the file's first two lines, which name its format, is only tested. So is the standard library's way of combining checksums. Checksums catch accidents, and not forgery. |

### Proved of a redline
| Rule | What's proved | Where the proof stops |
|-|-|-|
| 7 | Taking out the inserted words and putting back the dropped ones gives a whole document of the index. Just the inserted words are in a NEW or a FROM, and each dropped stretch is quoted in full at its place. | The comparison isn't trusted: that its changes lead back to the base is **checked on every run**. These are only tested: choosing the base, even by `--against`, keeping the longest runs, the name after BASE, and the line numbers and spellings in a DROPPED. |
| 8 | The words in a FROM are in the passage of that number. It's long enough, and one document has its very words at the place that's listed. | Passages and citations are **checked on every run**, as in a check. That no borrowed word is called new, and which passages are numbered, are only tested. |
| 2 | `redline` exits with 0 just if nothing is inserted or dropped, and then the draft is a whole document of the index. | That an approved document does pass is only tested. |
| 5 | What's printed begins with the draft up to its last word, in order, with its NEW, FROM and DROPPED marks, and then the sources. | What's only tested of a check's printing is only tested here too. So are which JOIN, WAS and CUT marks appear, and the order of the marks at one place. |

### Proved of plain brackets
| Rule | What's proved | Where the proof stops |
|-|-|-|
| 9 | The option prints the finished report, whole and in order, with only brackets rewritten, and a space added only between a text's bracket and the end of its mark. Rewriting them doesn't affect the exit code. | What a spelled-out bracket is printed as is only tested. |
| 5 | Each ⟦ or ⟧ that's found becomes `[[` or `]]`. No square bracket of a text is left touching another that faces the same way. One is spelled out only if it would, and never on account of the end of its mark. | Finding all of the brackets, and which of them touch, is only tested. So it isn't proved that a text can't fake a mark. |

### Proved of indexing
- **No contract is harmed (rule 6).** Nothing is saved anywhere but at `--out`, and no other command
  changes a file. That place has to be outside the library, with links followed, and a file that's
  there has to be empty or begin with the line `unfamiliar index`, as an index does.

  The place is checked before anything is saved, and again after the index is written. That the
  second check comes before the old file is replaced is only tested, and another program could still
  put a file there in the instant between the two.
- **No word is lost or swapped (rules 1 and 2),** in any of these steps:
  - Giving each word a number: two spellings never share one.
  - Joining the work of the cores: it keeps all of their words, in order.
  - Packing the numbers: they read back the same. That each fits is **checked on every run**.
  - Finding repeated wording: a repeat has exactly its source's words, so no changed number hides
    in one.
  - Encoding the text: no other word is ever read back from it.

  Each step is proved by itself. The code between them is only tested: listing and reading the
  files, handing their words to the cores, and putting the encoded text into the index file.

### Only tested
Besides what's named above:
- Splitting text into words and lines, on which all of the rules rest, and saving the documents'
  names and lines. One test compares whole reports with the documents themselves, and not the index.
- At a join, each source is quoted as far as its first word that differs from the draft (rule 10).
- If a document has all of a draft's passages in order, one is cited for them all, with the fewest
  CUTs. Repetitive text doesn't make that search hang.
- The automaton and the longest runs agree with slow, plain versions.
- Whole redlines agree with a slow model, which has only the documents and checks' reports.
  Repetitive texts of half a million words don't make one hang.
- Reports with plain brackets agree with a slow model, on drafts, documents and names that are full
  of brackets. Reading their marks from left to right gives the usual report back.
- A crash leaves the old index or the new one.
- An index in the first format is converted rightly, and is refused if it's damaged.
- Neither a check nor a redline panics or hangs on an index with a section scrambled and its
  checksums mended.
