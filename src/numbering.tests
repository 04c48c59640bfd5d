import random

test "any division into shards gives the numbers that a plain set does" (seed: u64) {
  var rng = random.new(seed), shards = List.filled(3, Shard.new())
  var spellings = Set<Text>(), text: List<WordId> = [boundary], documents = List<Document>()
  spellings.add("")
  for number in 0..rng.below(9) {
    edit shard = shards[rng.below(3)]
    wording = List.filled_by(rng.below(30), _ => "w{rng.below(60)}")
    shard.add("{number}.txt", wording.join(" "))
    shard.end_batch(number)
    documents.push(Document { name: "{number}.txt", start: u32(text.size) })
    spellings.extend(wording)
    text.extend(wording.filter_map(word => spellings.position(word)).map(word => u32(word)))
    text.push(boundary)
  }

  joined = join(shards)
  expect joined.text.words() == text and joined.documents == documents
  expect joined.spellings.count() == spellings.size and joined.first_places.size == spellings.size
  for word in 0..joined.spellings.count() {
    expect joined.spellings.of(word) == spellings.key_at(word).bytes
    expect text.find(word) == Int(joined.first_places[word])
  }
}

test "a document can be longer than a piece" {
  var shard = Shard.new()
  shard.add("a.txt", "a b c ".repeat(piece_words))
  shard.end_batch(0)
  abc: List<WordId> = [1, 2, 3]
  expect join([shard]).text.words() == [boundary] + abc.repeat(piece_words) + [boundary]
}

test "a library that's too large to number is refused" {
  var full = Shard.new(), overfull = Shard.new()
  expect full.add("a.txt", "one two", max_size: 4) succeeds
  expect overfull.add("a.txt", "one two three", max_size: 4) fails TooLarge {}
  full.end_batch(0)
  expect join([full, full], max_size: 7) succeeds
  expect join([full, full], max_size: 6) fails TooLarge {}
}
