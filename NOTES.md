# Notes

## Open questions about the spec
- **What is a "shared source"?** If "not" is dropped from a clause, both halves still come from one
  document. So two passages share a source only if one document has them side by side, which makes
  them one passage. Every other meeting is marked, even within a document.
- **Is a word dropped from the very start or end of a draft ignored?** No. It leaves no join, so
  the edge is marked as a cut. The price is that an excerpt of an approved document is marked too.
- **How long is "long enough"?** Eight words, unless the reviewer chooses another number.
- **What is a word?** Whatever stands between white space. Case and punctuation count, since
  "Goods" isn't "goods" and "1,000" isn't "1.000". So a curly quote isn't a straight one, and text
  that's written without spaces matches only in whole stretches.
- **Should a very long word be quoted in full?** It is. So a picture that a converter left in a
  contract as 200 KB of base64 is printed for each passage beside it. It could be cut short instead.
- **Who may read a new index?** Whoever the umask allows, even if the contracts are more private.
  One that's replaced keeps its permissions. It could be its owner's alone, but then a team couldn't
  share it without a chmod.
- **Can an index come from someone who isn't trusted?** It's assumed not. Whoever can write one can
  make any wording familiar, and only a signature would stop that.
- **Are there drafts in Hebrew or Arabic?** Characters that set the direction of text are spelled
  out, but a viewer may still reorder the marks among right-to-left letters. Nothing prevents that.

## Rules that must always hold
1. Nothing is called familiar unless it's long enough, and stands word for word in one approved
   document, at the place that's cited.
2. No change is ignored: a draft comes out unmarked only if it's a whole approved document.
3. Wherever two familiar passages meet, the join is marked.
4. My time isn't wasted: as few words as rule 1 allows are called new, in the fewest passages.
5. I'm shown every word of the draft, in order, and nothing in a draft can fake or hide a mark.
6. Indexing never harms a contract, and a damaged index is never believed.

## Other rules that a user would notice
- Passages don't overlap. If two overlapping runs can't both be long enough, the rest of one is new.
- Where runs overlap, the join falls as late as it can, which is where the draft leaves its source.
- Of several sources, the citation prefers the nearest within 64 words of a neighboring passage's,
  then one that starts or ends where the draft does, and then the first indexed of those that match
  longest.
- Of more than 100 dropped words, the first and last 12 are quoted, and the rest are counted.
- A draft or a library with no words is refused, so that a failed conversion can't pass as approved.
- A file that isn't UTF-8 stops the command. A byte-order mark at the start of a file is ignored.
- Lines end at LF or CR LF. A form feed, a lone CR or the like is printed as a space.
- In a folder, hidden files are left out silently, and links and special files with a message.
- The index can't be saved inside the library, or over a file that has anything but an index in it.
  A link counts as the place that it leads to. That's checked before indexing and again after it.
- Damage anywhere in an index stops a check, even where the draft wouldn't have led.
- An index whose checksums are right is still refused as damaged where a check finds that its parts
  disagree. A check doesn't look for that.
- A check goes on with the index that it opened if `index` replaces that. If something else
  overwrites a part that the check has yet to read, that counts as damage.
- An index holds at most 2,147,483,647 words, less one for each document and one more.
