// Reads approved documents and drafts from files.
import cores
import io
import ./library { TooLarge }
import ./numbering { Numbered, Shard }

// What was found in the library. Trouble is kept in its place, so that the first is reported
// whichever core meets it.
pub type Entry =
  | file(name: Text, path: Path, size: Int)
  | skipped(name: Text)  // a link or a special file
  | unlisted(io.Error)

// Lists a file, or all the files in and below a folder apart from hidden ones.
pub fn list(path: Path, name: Str) -> List<Entry> {
  try_list(path, name) catch e { [:unlisted(e)] }
}

fn try_list(path: Path, name: Str) -> List<Entry> {
  stat = io.stat(path) else fail io.error(path, :missing)
  if stat.kind is not :folder { return [:file(name, path, stat.size)] }

  var files = List<Entry>(), skipped = List<Entry>()
  for entry in io.walk(path, enter: below => not is_hidden(below)) {
    if is_hidden(entry.name) or entry.stat.kind is :folder { continue }
    full_name = "{name.trim_suffix("/")}/{entry.name}"
    if entry.stat.kind is :file {
      files.push(:file(full_name, entry.path, entry.stat.size))
    } else {
      skipped.push(:skipped(full_name))
    }
  }

  files + skipped
}

// Each shard's vocabulary has to be merged, on one core, so more shards than this don't pay.
const max_shards = 8
const default_batch_bytes = 1 << 20

// Each core takes the next batch as soon as it's free.
type Counter { next: Int = 0 }

fn Counter.take_number(edit self) -> Int { replace(edit @next, @next + 1) }

locked port Batches = Counter { take_number }

// What has to be reported of a batch, in its turn.
type Remark = skipped(Text) | unreadable(io.Error) | too_large

// Reads and numbers the files on several cores, and passes each skipped name to `on_skip`.
pub fn read_all(
  entries: [Entry],
  batch_bytes: Int = default_batch_bytes,
  on_skip: fn(Str),
) -> Numbered {
  claim if succeeds { result.has_true_copies() }

  batches = divide(entries, batch_bytes)
  workers = List.filled(min(batches.size, min(cores.count(), max_shards)), 0)
  var shards = List<Shard>(), remarks = List<(Int, Remark)>()
  with Batches = Counter {} {
    for (shard, own_remarks) in take cores.map(workers, _ => read_shard(batches)) {
      shards.push(shard)
      remarks.append(own_remarks)
    }
  }

  for (_, remark) in remarks.sorted_by(((number, _)) => number) {
    match remark {
      :skipped(name) => on_skip(name)
      :unreadable(e) => fail e
      :too_large => fail TooLarge {}
    }
  }

  numbering.join(shards)
}

fn divide(entries: [Entry], batch_bytes: Int) -> List<[Entry]> {
  var batches = List<[Entry]>(), start = 0, bytes = 0
  for i, entry in entries {
    if entry is :file(_, _, size) { bytes += size }
    if bytes >= batch_bytes or i + 1 == entries.size {
      batches.push(entries[start..i + 1])
      (start, bytes) = (i + 1, 0)
    }
  }

  batches
}

// Takes batches until there are none left, or one fails.
fn read_shard(batches: [[Entry]]) -> (Shard, List<(Int, Remark)>) {
  var shard = Shard.new(), remarks = List<(Int, Remark)>()
  loop {
    number = Batches.take_number()
    batch = batches.get(number) else break
    read_batch(batch, edit shard, name => remarks.push((number, :skipped(name)))) catch failure {
      remarks.push((number, if failure is io.Error(e) { :unreadable(e) } else { :too_large }))
      break
    }

    shard.end_batch(number)
  }

  (shard, remarks)
}

fn read_batch(entries: [Entry], edit shard: Shard, on_skip: fn(Str)) {
  for entry in entries {
    match entry {
      :file(name, path, _) => shard.add(name, text_of(io.read(path), name))
      :skipped(name) => on_skip(name)
      :unlisted(e) => fail e
    }
  }
}

// Bytes that aren't UTF-8 are refused, since replacing them could make two words look the same.
pub fn text_of(contents: [u8], name: Str) -> Str {
  from contents

  text = contents.utf8() else fail io.Error { path: name, reason: :not_utf8 }
  text.trim_prefix("\u{feff}")
}

fn is_hidden(below: Str) -> Bool { below.starts_with(".") or below.contains("/.") }
