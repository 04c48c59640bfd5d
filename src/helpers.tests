import ./index { Index }
import ./numbering { Numbered, Shard }

// Numbers documents, each of which is a name and its contents.
pub fn numbered(documents: [(Str, Str)]) -> Numbered {
  var shard = Shard.new()
  for (name, contents) in documents { shard.add(name, contents) }
  numbering.join([shard])
}

pub fn index_of(documents: [Text]) -> Index {
  Index.new(numbered(documents.map(document => ("approved.txt", document[..]))))
}
