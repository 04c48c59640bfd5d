// Reads approved documents and drafts from files.
import io
import ./library { Library }

// Adds a file, or all the files in and below a folder apart from hidden ones. Returns the names of
// links and special files in the folder, which are left out.
pub fn add_all(edit approved: Library, path: Path, name: Str) -> List<Text> {
  stat = io.stat(path) else fail io.error(path, :missing)
  if stat.kind is not :folder {
    approved.add(name, text_of(io.read(path), name))
    return []
  }

  var skipped = List<Text>()
  for entry in io.walk(path, enter: below => not is_hidden(below)) {
    if is_hidden(entry.name) or entry.stat.kind is :folder { continue }
    full_name = "{name.trim_suffix("/")}/{entry.name}"
    if entry.stat.kind is :file {
      approved.add(full_name, text_of(io.read(entry.path), full_name))
    } else {
      skipped.push(full_name)
    }
  }

  skipped
}

// Bytes that aren't UTF-8 are refused, since replacing them could make two words look the same.
pub fn text_of(contents: [u8], name: Str) -> Str {
  from contents

  text = contents.utf8() else fail io.Error { path: name, reason: :not_utf8 }
  text.trim_prefix("\u{feff}")
}

fn is_hidden(below: Str) -> Bool { below.starts_with(".") or below.contains("/.") }
