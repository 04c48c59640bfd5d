# Unfamiliar Wording Finder

`unfamiliar` helps a contract reviewer to spend time on wording that nobody has approved yet. You
index your approved contracts once. A *check* then marks a draft's new wording and suspicious joins,
and cites a source for the rest. A *redline* compares a draft with the agreement that it came from.

## Index the approved contracts
    stet build -o tmp/unfamiliar
    tmp/unfamiliar index demo/approved -o tmp/demo.idx

`index` takes any number of UTF-8 text files, and folders of them. It won't save the index inside
the library, or over a file unless that's empty or begins with the line `unfamiliar index`.

- **An index must come from someone you trust.** Whoever writes one can make any wording look
  approved. Its checksums only catch accidents.
- The index is a snapshot that holds the contracts' wording. Guard it as you do them, and make it
  again when one is approved or withdrawn.
- A UTF-16 file with no byte-order mark may be indexed without a warning, and then matches nothing.
- `index <(…)` is refused, so converted text has to be saved first.

## Check a draft
    tmp/unfamiliar check tmp/demo.idx demo/draft.txt

This prints the draft line for line, then its sources and a summary. It begins:

    The Customer shall pay each undisputed invoice in full within⟦1⟧ ⟦NEW: ninety (90)⟧ ⟦WAS: thirty (30)⟧
    days of the date on which the Goods are delivered.⟦2⟧
    ⟦NEW: No interest accrues on late payments.⟧

    Except as this Agreement expressly provides, the Supplier shall⟦3⟧ ⟦JOIN, dropped: not⟧
    be liable for any indirect or consequential loss.

    Either party may end this Agreement at any time⟦4⟧ ⟦JOIN⟧
    without notice and without payment of any further fee.⟦5⟧

    ⟦1⟧ demo/approved/supply.txt:1, 10 words
          after it: thirty (30) days of the date

A passage is *familiar* if one approved document has it word for word, and it has at least eight
words. A word is whatever stands between white space, so case and punctuation count, and layout
doesn't. A curly quote isn't a straight one, and unspaced text matches only in whole stretches.

- `⟦3⟧` ends a familiar passage, and source 3 says where it's from.
- `⟦NEW: …⟧` holds words that are in no familiar passage. `⟦WAS: …⟧` follows if the passages on both
  sides are cited from one document, and quotes what that has in their place.
- `⟦JOIN⟧` stands where two familiar passages meet, and no document has them side by side.
  `⟦JOIN, dropped: …⟧` also quotes the words that their document has between them.
- `⟦CUT⟧` says that the draft starts or ends partway through its source, as an excerpt does.
- `⟦U+200B⟧` spells out a character that's invisible, that a terminal would obey, that sets the
  direction of text, or that's a bracket which prose doesn't use and could pass for a mark's.

A word such as "not" may have been dropped beside any mark, so read the sources too. Each quotes six
words on each side of its passage, not counting those that go on agreeing with the draft. If any
document has all of the passages, in order and without overlap, they're all cited from one such
document, with as few CUTs as there can be.

**A check can't know which agreement a draft came from.** So a number that was changed to another
approved one may lie inside a familiar passage, with no mark. A redline shows it. Name the agreement
with `--against`, since the draft may now be closer to the other one.

## Redline a draft
    tmp/unfamiliar redline tmp/demo.idx demo/draft.txt

This compares the draft with one approved document, its *base*. Kept words are unmarked. It ends:

    Except as this Agreement expressly provides, the Supplier shall ⟦DROPPED, line 4: not⟧
    be liable for any indirect or consequential loss.

    Either party may end this Agreement at any time ⟦JOIN⟧
    ⟦FROM 1: without notice and without payment of any further fee.⟧ ⟦DROPPED, line 8: if the other party commits a material breach of it.⟧

    ⟦1⟧ demo/approved/trial.txt:2, 9 words
          before it: the Customer may return the Goods

    ⟦BASE: demo/approved/supply.txt⟧
    ⟦63 words: 46 kept, 9 borrowed, 8 new, 13 dropped⟧

- `⟦NEW: …⟧` holds inserted words that a check calls new.
- `⟦FROM 1: …⟧` holds inserted words that are *borrowed* from the familiar passage of source 1.
- `⟦DROPPED, line 4: …⟧` quotes in full the words that the base has here, on its line 4.
- JOIN, WAS and CUT appear only beside a passage with a borrowed word. They're about that passage's
  source, which needn't be the base.

`--against NAME` names the base, as a citation does. Without it, the base is the first document with
exactly the draft's words, or else the one that has the most of them in runs as long as a passage.
If none has any, the redline is refused.

A redline keeps the longest run of words that the draft and the base share, and then does the same
before that run and after it. A run needs three words, unless it begins both texts or ends both. So
a clause that was moved is dropped in one place and inserted in another.

## Options and exit codes
A check and a redline both need only the index and the draft, which is standard input if it's `-`.

- `--min-words N` sets the fewest words in a familiar passage.
- `--color auto|on|off` colors the marks. The default does so on a terminal, unless NO_COLOR is set.
- `--plain-brackets` prints `[[` and `]]` in place of ⟦ and ⟧, which many fonts lack. So that a text
  can't fake such a mark, its own square brackets are spelled out, as `[[U+005B]]` and `[[U+005D]]`,
  where they're doubled or would run into a mark's. At the very end of a mark a space is added
  instead, as in `[[NEW: to [Name] ]]`. That space isn't part of the wording, or of a BASE's name.

A check exits with 0 if nothing is marked, and a redline if nothing is inserted or dropped.
Otherwise they exit with 1. Any command exits with 2 if it couldn't do its job, and with 141 if its
reader goes away, as `head` does. A panic gives 101, which means a bug.

## Limits and speed
- **A viewer may reorder the marks in right-to-left text,** such as Hebrew or Arabic, so that a mark
  seems to stand around or beside other words than it does.
- A hair space (U+200A) can't be seen, and the Ogham space (U+1680) is often drawn as a dash, so
  they count as part of a word, and are spelled out. An older index may have split a word at one, so
  make it again if an approved document has either.
- An index from the first version still opens, but each run has to convert it, which takes about a
  second for 30 million words. Making it again avoids that.
- **One very repetitive file slows all indexing.** Adding 50,000 lines of `0.00` to the library
  below took it from 0.9 s and 189 MB to 6 s and 723 MB.

On four cores, indexing 30 million generated words in 3,000 contracts takes under a second, and the
index is 71 MB. Checking 25,000 words takes about 15 ms and 13 MB. Looking for one document with all
of the passages can add 25 ms, or 0.2 s if they all have under seven words. A redline takes 0.5 s,
mostly to choose its base, which `--against` skips. If the whole library is one document, it takes 3
to 4 s and 730 MB. `STET_CORES` limits the cores. To time indexing and checking, run
`bench/make_load.py tmp/load` and then `bench/time_load.py tmp/load tmp/unfamiliar`.

## What's proved and what's only tested
The proofs about a check or a redline assume that it finishes, and that nothing overwrites its index
meanwhile. They speak of the documents as they were loaded from the index, and of the report before
`--plain-brackets` rewrites it. `stet prove --list-claims` prints the claims themselves.

**Of a check, this is proved:**
- Each familiar passage is long enough, and one document has its very words at the cited place. The
  name and lines that are printed are those that the index has for that place. The search isn't
  trusted for this: each passage and citation is checked on every run, as is that none overlap.
- Every word outside the passages is marked as new, and a JOIN is marked wherever two of them meet.
  A passage at an edge of the draft is marked as cut just if its source goes on.
- It exits with 0 just if it has no NEW, JOIN or CUT. The draft is then a whole approved document.
- If the search misses no familiar wording, no other choice of passages leaves fewer words new, or
  as few in fewer passages. That it misses none is only tested.
- It prints the draft up to its last word, with every mark in its place and no other, and then the
  sources and a summary. A JOIN needn't quote a word that was dropped there, since its passages may
  be cited from different documents.

**Of a redline, this is proved:**
- Taking out the inserted words and putting back the dropped ones gives a whole approved document.
  The comparison isn't trusted for this, and is checked on every run.
- It prints the draft up to its last word, and then the sources. Just the inserted words are in a
  NEW or a FROM, and each dropped stretch is quoted in full at its place.
- The words in a FROM are in the passage of that number, which is familiar and cited as in a check.
- It exits with 0 just if nothing is inserted or dropped. The draft is then a whole document.

**Of plain brackets, this is proved:**
- The whole report is printed in order with only its brackets rewritten, and has the same exit code.
- Of the brackets that are found, each ⟦ or ⟧ becomes `[[` or `]]`, and no square one of a text is
  left touching another that faces the same way. One is spelled out only if it would touch one, and
  never on account of the end of its mark, which is the only place where a space is added.

**Of the index, this is proved:**
- Nothing is saved anywhere but at `--out`, and no other command changes a file. That place is
  checked, with links followed, before anything is saved and again after the index is written.
  Another program could still put a file there in the instant before it's replaced.
- No word is lost or swapped as the words are numbered, joined from the cores, packed, searched for
  repeats or encoded. Each step is proved by itself, and that a number fits is checked on every run.
- Opening an index reads all of it, and refuses it if any one byte after its first two lines has
  changed. A part that's read again later is used only if its own checksum is right.

**The rest is only tested,** much of it against slow, plain models. These are the main gaps:
- It isn't proved that a draft, a document or a name can't fake a mark, or that the step which
  spells out odd characters leaves the others alone. That step is tested on all of Unicode. Finding
  the brackets that touch, and spelling them out, are tested on texts that are full of them.
- Splitting text into words and lines is only tested, though all else rests on it. So is the code
  between the proved steps of indexing, which reads the files and saves their words, names and
  lines. One test compares whole reports with the documents themselves, and not with the index.
- Only tests show that an approved document does pass, which source is cited, which words a WAS, a
  JOIN or a source quotes, where a mark's words start and end, and what a summary counts.
- Only tests cover how a redline chooses and names its base, even by `--against`, that it keeps the
  longest runs, and the lines and spellings in a DROPPED. The same goes for which passages it
  numbers, that it calls no borrowed word new, and which other marks it has, in what order.
- Only tests cover picking an index's tables out of its file, decoding its lines, converting the
  first format, damage to its first two lines, and how the standard library combines checksums.
- Only tests show that `--out` is checked again before the old file is replaced, and that a crash
  leaves the old index or the new one. They also try repetitive texts and scrambled indexes, for
  hangs and panics.

## Finding your way in src/
- **main** has the command line, and **documents** reads the files. **words**, **vocabulary**,
  **numbering** and **packed_text** turn those into one text, in which **copies** finds repeats.
- **parallel_builder** builds that text's compact suffix automaton on all cores, and **builder**
  does it a word at a time if the text is too repetitive. **automaton** holds the result.
- **index** and **storage** save and open the index, and **library** reads it a row at a time.
- For a check, **runs** finds the longest familiar run that ends at each word, and **covers** and
  **passages** choose among them. **source_choice** has the order of preference for their sources.
  Then **review** decides on the marks, and **report** prints the result.
- For a redline, **bases** chooses the base, **alignment** finds the changes, and **redline** prints
  them. Both reports use **marks**, **source_list**, **quoting** and **plain_brackets**.

Each module's tests are beside it, and those in src/commands/ run whole commands. The scripts in
test/ run the built program. `stet prove` and `stet test --scripts` check it all, and NOTES.md has
the finer rules.
