// Runs README.md's example, with a new index and with the one that the first version made.
import server/scenarios { CommandResult, run_command, write_file }
import ../demo
import ../main { refusal, with_files }

test "the demo prints its report" with scenarios {
  with_files(() => {
    write_file("demo/approved/supply.txt", demo.supply)
    write_file("demo/approved/trial.txt", demo.trial)
    expect run_command("index demo/approved -o demo.idx").exit_code == 0
    expect run_command("check demo.idx -", input: demo.draft)
      == CommandResult { exit_code: 1, stdout: demo.report.utf8_lossy() }
  })
}

const readme: [u8] = embed "../../README.md"

// Returns the indented lines that follow these words of README.md.
fn shown_after(lead: Str) -> Text {
  page = readme.utf8_lossy()
  rest = page.cut_text("{lead}\n\n").1 else panic("README.md doesn't say that")
  lines = rest.lines()
  end = lines.find_where(line => not line.is_empty() and not line.starts_with("    ")) else 0
  lines[..end].map(line => line.trim_prefix("    ")).join("\n")
}

test "README.md's commands print what it shows" with scenarios {
  page = readme.utf8_lossy()
  [index, check, redline] = page.lines()
      .filter_map(line => line.strip_prefix("    tmp/unfamiliar "))
    else panic("it should show three commands")
  (beginning, ending) = (shown_after("It begins:"), shown_after("It ends:"))
  expect not beginning.is_empty() and not ending.is_empty()
  with_files(() => {
    write_file("demo/approved/supply.txt", demo.supply)
    write_file("demo/approved/trial.txt", demo.trial)
    write_file("demo/draft.txt", demo.draft)
    write_file("tmp/unfamiliar", "")
    expect run_command(index).exit_code == 0
    expect run_command(check).stdout.starts_with(beginning)
    expect run_command(redline).stdout.ends_with(ending)
  })
}

test "an index from the first version gives the demo's report, unless it's damaged" with scenarios {
  with_files(() => {
    write_file("demo.idx", demo.first_format_index)
    expect run_command("check demo.idx -", input: demo.draft)
      == CommandResult { exit_code: 1, stdout: demo.report.utf8_lossy() }

    var damaged = copy demo.first_format_index
    damaged[damaged.size - 20] ^= 1
    write_file("demo.idx", damaged)
    expect run_command("check demo.idx draft.txt")
      == refusal("demo.idx: the index is damaged, so make it again")
    expect run_command("index lib -o demo.idx").exit_code == 0
  })
}

test "an index from the first version gives the same redline as a new one" with scenarios {
  with_files(() => {
    write_file("first.idx", demo.first_format_index)
    without_files = run_command("redline first.idx -", input: demo.draft)
    expect without_files.stdout.contains("shall ⟦DROPPED, line 4: not⟧\nbe liable")

    write_file("demo/approved/supply.txt", demo.supply)
    write_file("demo/approved/trial.txt", demo.trial)
    expect run_command("index demo/approved -o demo.idx").exit_code == 0
    expect run_command("redline demo.idx -", input: demo.draft) == without_files
  })
}

test "an index from the first version works with plain brackets" with scenarios {
  with_files(() => {
    write_file("first.idx", demo.first_format_index)
    expect run_command("check first.idx - --plain-brackets", input: demo.draft).stdout
      == demo.report.utf8_lossy().replace("⟦", "[[").replace("⟧", "]]")
  })
}
