import random
import ./index { Index }
import ./numbering { Numbered, Shard }

// Numbers documents, each of which is a name and its contents.
pub fn numbered(documents: [(Str, Str)]) -> Numbered {
  var shard = Shard.new()
  for (name, contents) in documents { shard.add(name, contents) }
  numbering.join([shard])
}

pub fn index_of(documents: [Text]) -> Index {
  Index.new(numbered(documents.map(document => ("approved.txt", document[..]))))
}

// Returns at least `size` words below 60, which repeat earlier stretches with a change or two.
pub fn pasted_text(edit rng: random.Rng, size: Int) -> List<u32> {
  kinds = [2, 3, 5, 60][rng.below(4)]
  longest_paste = [8, 40, 120][rng.below(3)]
  var text = List<u32>()
  while text.size < size {
    for _ in 0..=rng.below(12) { text.push(u32(rng.below(kinds))) }
    start = rng.below(min(text.size, 1 + rng.below(size)))
    for i in 0..rng.below(longest_paste) {
      text.push(if rng.below(20) == 0 { u32(rng.below(kinds)) } else { text[start + i] })
    }
  }

  text
}
