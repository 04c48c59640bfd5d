# Notes

## Open questions about the spec
- **What is a "shared source"?** If "not" is dropped from a clause, both halves still come from one
  document. So two passages share a source only if one document has them side by side, which makes
  them one passage. Every other meeting is marked, even within a document.
- **Is a word dropped from the very start or end of a draft ignored?** No. It leaves no join, so
  the edge is marked as a cut. The price is that an excerpt of an approved document is marked too.
- **How long is "long enough"?** Eight words, unless the reviewer chooses another number.
- **What is a word?** Whatever stands between white space. Case and punctuation count, since
  "Goods" isn't "goods" and "1,000" isn't "1.000". So a curly quote isn't a straight one, and text
  that's written without spaces matches only in whole stretches.

## Rules that must always hold
1. Nothing is called familiar unless it's long enough, and stands word for word in one approved
   document, at the place that's cited.
2. No change is ignored: a draft comes out unmarked only if it's a whole approved document.
3. Wherever two familiar passages meet, the join is marked.
4. My time isn't wasted: as few words as rule 1 allows are called new, in the fewest passages.
5. I'm shown every word of the draft, in order, and nothing in a draft can fake or hide a mark.
6. Indexing never harms a contract, and a damaged index is never believed.
