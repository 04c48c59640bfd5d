// The command line of `unfamiliar`.
import cli
import file_changes
import file_details
import io
import system
import ./bases
import ./documents
import ./index { Index }
import ./library
import ./passages { MinWords }
import ./plain_brackets
import ./redline
import ./report
import ./storage
import ./words

// Marks the wording in a draft contract that no approved agreement has.
type Command =
  | index(approved: Sources, IndexOptions)  // index approved text files, or folders of them
  | check(index: cli.File, draft: cli.FileOrDash, ReportOptions)  // mark up a draft
  // compare with one agreement
  | redline(index: cli.File, draft: cli.FileOrDash, BaseOptions, ReportOptions)

type Sources = List<cli.File> where it.size > 0

data IndexOptions {
  out: cli.File,  // where to save the index
}

const default_min_words = 8

data ReportOptions {
  min_words: MinWords = default_min_words,  // the fewest words that count as a familiar passage
  color: Color = :auto,                     // whether to color the marks
  plain_brackets: Bool,                     // print the marks with [[ and ]], which any font has
}

data BaseOptions {
  against: Text?,  // the approved document, as citations name it
}

type Color = auto | on | off

Command is cli.Cli
IndexOptions is cli.Cli { out as "-o --out INDEX" }
ReportOptions is cli.Cli { min_words as "-m --min-words N", color as "--color" }
BaseOptions is cli.Cli { against as "--against NAME" }

// The command can't do what it was asked to with this file.
data Refused { name: Text, reason: Text }

const exit_marked: u8 = 1
const exit_trouble: u8 = 2
const exit_closed_pipe: u8 = 141  // A shell gives this code to a program that SIGPIPE ends.

// The only files that change are those that these two calls save, and only `run_index` saves any.
claim never uses files except [
  files.read,
  io.save,
  file_changes.save_by_writer,
  file_changes.Writer.add,
  file_changes.Writer.sync,
]

claim never uses files except [files.read, run_index]

// An index's bytes only come from these two calls, which check them.
claim never uses storage.Source.read_into except [storage.open, storage.Storage.read_rows]

fn run_index(sources: [cli.File], out: cli.File) -> u8 {
  // Nothing is saved anywhere but at `out`, and nothing until that place has been checked.
  claim before io.save(path, _, _) {
    path == out.path() and check_destination(sources, out) returned _
  }

  claim before file_changes.save_by_writer(path, _, _) {
    path == out.path() and check_destination(sources, out) returned _
  }

  // The place is checked again once all of the slow work is done.
  claim if succeeds {
    after index.write(_, _, _) returned _ { check_destination(sources, out) returned _ }
  }

  check_destination(sources, out)
  entries = sources.flat_map(source => documents.list(source.path(), source.text()))
  approved = documents.read_all(entries, on_skip: name => {
    Log.line("unfamiliar: skipped {system.unquoted_line(name)}: a link or a special file")
  })

  if approved.word_count() == 0 {
    fail Refused { name: out.text(), reason: "not saved, since the library has no words" }
  }

  words = approved.word_count().with_noun("word", "words")
  files = approved.documents.size.with_noun("document", "documents")
  graph = index.build_graph(approved)
  index.save(approved, graph, out.path(), confirm: () => check_destination(sources, out))
  summary = "{words} in {files}, as {graph.node_count} nodes and {graph.edge_count} edges"
  Log.line("unfamiliar: indexed {system.unquoted_line(summary)}")
  0
}

fn check_destination(sources: [cli.File], out: cli.File) {
  // A place passes only if the file that a save would write is outside all of the library.
  claim if succeeds {
    any file_details.resolve_link(link) returned target {
      link == out.path()
        and every source in sources { io.is_within(target, source.path()) returned false }
    }
  }

  // A file that has anything in it passes only if it begins as an index does.
  claim if succeeds {
    any io.stat(path) returned found {
      path == out.path()
        and if found is some(stat) and stat.kind is :file and stat.size > 0 {
          any io.File.read_exact(file, at, _) returned start {
            file.name == path.display() and at == 0 and start == storage.signature.bytes
          }
        }
    }
  }

  // A save follows a link to a file that isn't there yet, and `is_within` doesn't.
  target = file_details.resolve_link(out.path())
  if sources.any(source => io.is_within(target, source.path())) {
    fail Refused { name: out.text(), reason: "the index has to be outside the library" }
  }

  stat = io.stat(out.path()) else return
  if stat.kind is not :file or stat.size == 0 { return }
  start = io.open(out.path()).read_exact(0, storage.signature.size)
  if start != storage.signature.bytes {
    fail Refused { name: out.text(), reason: "not an index, so it won't be replaced" }
  }
}

fn run_check(index_file: cli.File, draft_file: cli.FileOrDash, options: ReportOptions) -> u8 {
  claim never uses files except [files.read]
  claim report.of.calls.size <= 1

  // What's reviewed is the draft that was read, against the index that was named.
  claim before report.of(known, draft, min_words, _) {
    min_words == options.min_words and was_opened(known, index_file) and was_read(draft)
  }

  // It prints the report and nothing else, and exits with 1 if there's a mark, or else with 0.
  claim if succeeds {
    any report.of(_, _, _, _) returned some(made) {
      result == (if made.reviewed.is_unmarked() { 0 } else { 1 })
        and printed_just(made.text, options)
    }
  }

  // Nothing passes but a whole document of the index.
  claim if succeeds and result == 0 {
    any report.of(known, draft, _, _) returned _ {
      if known.approved.is_unchanged() { known.approved.has_document(draft, words.split(draft)) }
    }
  }

  contents = io.reader_or_stdin(draft_file.path()).read_all()
  draft = documents.text_of(contents, draft_file.text())
  has_color = wants_color(options.color)
  reported = report.of(
    open_index(index_file, draft),
    draft,
    options.min_words,
    has_color,
  ) catch storage.Unreadable(e) {
    fail unreadable_index(index_file, e)
  }

  made = reported else fail empty_draft(draft_file)
  print_report(made.text, options)
  if made.reviewed.is_unmarked() { 0 } else { exit_marked }
}

fn run_redline(
  index_file: cli.File,
  draft_file: cli.FileOrDash,
  against: Text?,
  options: ReportOptions,
) -> u8 {
  claim never uses files except [files.read]
  claim redline.of.calls.size <= 1

  // What's compared is the draft that was read, with the index and the options that were given.
  claim before redline.of(known, draft, min_words, base_name, _) {
    min_words == options.min_words
      and base_name == against
      and was_opened(known, index_file)
      and was_read(draft)
  }

  // It prints the redline and nothing else, and exits with 1 if there's a change, or else with 0.
  claim if succeeds {
    any redline.of(_, _, _, _, _) returned some(made) {
      result == (if made.is_unchanged() { 0 } else { 1 }) and printed_just(made.text, options)
    }
  }

  contents = io.reader_or_stdin(draft_file.path()).read_all()
  draft = documents.text_of(contents, draft_file.text())
  has_color = wants_color(options.color)
  reported = redline.of(
    open_index(index_file, draft),
    draft,
    options.min_words,
    against,
    has_color,
  ) catch failure {
    match failure {
      storage.Unreadable(e) => fail unreadable_index(index_file, e)
      bases.NoBase(e) => fail missing_base(draft_file, e)
      io.Error(e) => fail e
    }
  }

  made = reported else fail empty_draft(draft_file)
  print_report(made.text, options)
  if made.is_unchanged() { 0 } else { exit_marked }
}

spec fn was_opened(known: Index, index_file: cli.File) -> Bool {
  any index.open(path, _) returned opened { path == index_file.path() and identical(opened, known) }
}

spec fn was_read(draft: Str) -> Bool {
  any io.Reader.read_all(_, _) returned contents {
    contents == draft.bytes or contents == "\u{feff}".bytes + draft.bytes
  }
}

spec fn printed_just(text: Str, options: ReportOptions) -> Bool {
  if options.plain_brackets {
    io.printed() == plain_brackets.rewrite(text).bytes
  } else {
    io.printed() == text.bytes
  }
}

// Loading this many bytes of an index takes as long as the small reads for a byte of a draft.
const loaded_per_draft_byte = 64

fn open_index(index_file: cli.File, draft: Str) -> Index {
  index.open(index_file.path(), max_loaded: draft.size * loaded_per_draft_byte)
}

fn unreadable_index(index_file: cli.File, cause: storage.Unreadable) -> Refused {
  Refused { name: index_file.text(), reason: cause.message }
}

fn empty_draft(draft_file: cli.FileOrDash) -> Refused {
  Refused { name: draft_file.text(), reason: "the draft has no words" }
}

fn missing_base(draft_file: cli.FileOrDash, cause: bases.NoBase) -> Refused {
  match cause {
    :unknown_name(name) => Refused { name, reason: "the index has no document of that name" }
    :nothing_covered => Refused {
      name: draft_file.text(),
      reason: "no approved document shares a passage with it, so name one with --against",
    }
  }
}

fn print_report(text: Str, options: ReportOptions) {
  if options.plain_brackets {
    io.write_stdout(plain_brackets.rewrite(text))
  } else {
    io.write_stdout(text)
  }
}

fn wants_color(choice: Color) -> Bool {
  match choice {
    :on => true
    :off => false
    :auto => Terminal.is_terminal(:output) and Env.get("NO_COLOR") is none
  }
}

fn run(command: Command) -> u8 {
  match command {
    :index(sources, options) => run_index(sources, options.out)
    :check(index_file, draft_file, options) => run_check(index_file, draft_file, options)
    :redline(index_file, draft_file, base, options) =>
      run_redline(index_file, draft_file, base.against, options)
  }
}

fn main() -> u8 {
  // A check's exit code is the program's, and one that fails gives neither 0 nor 1.
  claim every run_check(_, _, _) returned code { result == code }
  claim if run_check failed _ { result == 2 or result == 141 }

  // If a check is asked for, only that very check can give 0.
  claim after cli.read<Command> returned asked {
    if result == 0 and asked is :check(index_file, draft_file, options) {
      run_check(index_file, draft_file, options) returned 0
    }
  }

  // The same goes for a redline.
  claim every run_redline(_, _, _, _) returned code { result == code }
  claim if run_redline failed _ { result == 2 or result == 141 }
  claim after cli.read<Command> returned asked {
    if result == 0 and asked is :redline(index_file, draft_file, base, options) {
      run_redline(index_file, draft_file, base.against, options) returned 0
    }
  }

  command = cli.read<Command>("unfamiliar") catch e { return cli.report(e) }
  run(command) catch failure {
    message: Text = match failure {
      io.Error(e) if e.reason is :closed => return exit_closed_pipe
      io.Error(e) => e.unquoted()
      Refused(e) => "{e.name}: {e.reason}"
      library.TooLarge(_) => "an index holds at most {library.max_text_size.with_commas()} words"
    }

    io.report(exit_trouble, "unfamiliar: {system.unquoted_line(message)}")
  }
}
