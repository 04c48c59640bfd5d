#!/bin/sh
# Runs the built program on real files, links and pipes.
set -eu

mkdir approved
echo 'The Supplier shall not be liable for the first 30 days of any delay.' > approved/supply.txt
echo 'The Supplier shall be liable for the first 60 days of any delay.' > draft.txt
ln -s ../draft.txt approved/link.txt

"$PROGRAM" index approved -o all.idx 2> err
grep -qF 'skipped approved/link.txt' err
cat approved/supply.txt | "$PROGRAM" check all.idx - > out

cat all.idx | "$PROGRAM" check /dev/stdin approved/supply.txt > out
"$PROGRAM" index approved -o /dev/null 2> err

# A link can't lead the index into the library, even if its file isn't there yet.
ln -s approved/new.idx inward.idx
ln -s inward.idx chained.idx
ln -s approved folder
ln -s "$PWD/folder/new.idx" roundabout.idx
for link in inward.idx chained.idx folder/new.idx roundabout.idx; do
  code=0
  "$PROGRAM" index approved -o "$link" 2> err || code=$?
  test "$code" = 2
  grep -qF 'the index has to be outside the library' err
  test ! -e approved/new.idx
done

ln -s elsewhere.idx outward.idx
"$PROGRAM" index approved -o outward.idx 2> err
cmp all.idx elsewhere.idx

# A contract is saved at the index's place while the library is being read.
mkfifo slow.txt
timeout 60 sh -c 'exec > slow.txt; cp draft.txt late.txt; cat approved/supply.txt' &
code=0
"$PROGRAM" index slow.txt -o late.txt 2> err || code=$?
wait
cmp draft.txt late.txt
test "$code" = 2
grep -qF "late.txt: not an index, so it won't be replaced" err

code=0
"$PROGRAM" check all.idx draft.txt --min-words 3 > out || code=$?
test "$code" = 1
grep -qF 'shall⟦1⟧ ⟦JOIN, dropped: not⟧ be liable for the first⟦2⟧ ⟦NEW: 60⟧ ⟦WAS: 30⟧ days' out

# A report that was lost mustn't look like one that had no marks.
if [ -w /dev/full ]; then
  code=0
  "$PROGRAM" check all.idx approved/supply.txt > /dev/full 2> err || code=$?
  test "$code" = 2
fi
