// Reads approved documents and drafts from files.
import cores
import io
import ./library { TooLarge }
import ./numbering { Numbered, Shard }

// What was found in the library. Trouble is kept in its place, so that the first is reported
// whichever core meets it.
pub type Entry =
  | file(name: Text, path: Path, size: Int)
  | skipped(name: Text)  // a link or a special file
  | unlisted(io.Error)

// Lists a file, or all the files in and below a folder apart from hidden ones.
pub fn list(path: Path, name: Str) -> List<Entry> {
  try_list(path, name) catch e { [:unlisted(e)] }
}

fn try_list(path: Path, name: Str) -> List<Entry> {
  stat = io.stat(path) else fail io.error(path, :missing)
  if stat.kind is not :folder { return [:file(name, path, stat.size)] }

  var files = List<Entry>(), skipped = List<Entry>()
  for entry in io.walk(path, enter: below => not is_hidden(below)) {
    if is_hidden(entry.name) or entry.stat.kind is :folder { continue }
    full_name = "{name.trim_suffix("/")}/{entry.name}"
    if entry.stat.kind is :file {
      files.push(:file(full_name, entry.path, entry.stat.size))
    } else {
      skipped.push(:skipped(full_name))
    }
  }

  files + skipped
}

fn Entry.size(self) -> Int {
  if self is :file(_, _, size) { size } else { 0 }
}

// Each shard's vocabulary has to be merged, on one core, so more shards than this don't pay.
const max_shards = 8
const min_shard_bytes = 256 << 10

type Outcome = numbered(Shard) | unreadable(io.Error) | too_large

// Reads and numbers the files on several cores, and passes each skipped name to `on_skip`.
pub fn read_all(
  entries: [Entry],
  shard_bytes: Int = min_shard_bytes,
  on_skip: fn(Str),
) -> Numbered {
  var shards = List<Shard>()
  for (skipped, outcome) in take cores.map(divide(entries, shard_bytes), read_shard) {
    for name in skipped { on_skip(name) }
    match take outcome {
      :numbered(shard) => shards.push(shard)
      :unreadable(e) => fail e
      :too_large => fail TooLarge {}
    }
  }

  numbering.join(shards)
}

// Divides the entries into parts of about the same number of bytes.
fn divide(entries: [Entry], shard_bytes: Int) -> List<[Entry]> {
  total = entries.sum(entry => entry.size())
  share = max(total / min(cores.count(), max_shards) + 1, shard_bytes)
  var parts = List<[Entry]>(), start = 0, bytes = 0
  for i, entry in entries {
    bytes += entry.size()
    if bytes >= share or i + 1 == entries.size {
      parts.push(entries[start..i + 1])
      (start, bytes) = (i + 1, 0)
    }
  }

  parts
}

fn read_shard(entries: [Entry]) -> (List<Text>, Outcome) {
  var shard = Shard.new(), skipped = List<Text>()
  for entry in entries {
    match entry {
      :file(name, path, _) => shard.add(name, text_of(io.read(path), name)) catch failure {
        return match failure {
          io.Error(e) => (skipped, :unreadable(e))
          TooLarge(_) => (skipped, :too_large)
        }
      }
      :skipped(name) => skipped.push(name)
      :unlisted(e) => return (skipped, :unreadable(e))
    }
  }

  (skipped, :numbered(shard))
}

// Bytes that aren't UTF-8 are refused, since replacing them could make two words look the same.
pub fn text_of(contents: [u8], name: Str) -> Str {
  from contents

  text = contents.utf8() else fail io.Error { path: name, reason: :not_utf8 }
  text.trim_prefix("\u{feff}")
}

fn is_hidden(below: Str) -> Bool { below.starts_with(".") or below.contains("/.") }
