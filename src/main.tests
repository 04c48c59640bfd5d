// These tests run the real main on a simulated machine.
import server/scenarios { CommandResult, check_all_or_nothing, read_file, read_file_bytes }
import server/scenarios { run_command, write_file }

const supply = "Under this Agreement the Supplier of the Goods shall\nnot be liable for any delay of under 30 days.\n"
const law = "This Agreement is governed by the laws of England.\n"

fn with_tool(scene: fn()) {
  files: List<(Str, [u8])> = [
    ("approved/supply.txt", supply),
    ("approved/general/law.txt", law),
    ("approved/.old/law.txt", "withdrawn"),
    ("approved/general/.law.txt.swp", "unfinished"),
    ("draft.txt", "A draft that took a week to write."),
  ]

  scenarios.run(main, autostart: false, files: files, scene)
}

fn refusal(message: Str) -> CommandResult {
  CommandResult { exit_code: 2, stderr: "unfamiliar: {message}\n" }
}

test "a folder is indexed with its subfolders, and without hidden files" with scenarios {
  with_tool(() => {
    expect run_command("index approved/ -o all.idx") == CommandResult {
      stderr: "unfamiliar: indexed 28 words in 2 documents, as 6 nodes and 34 edges\n",
    }

    saved = index.decode(read_file_bytes("all.idx") else panic("nothing was saved"))
    expect saved.approved.cite(1, 2).document == "approved/general/law.txt"
    expect run_command("index approved draft.txt -o all.idx").stderr.contains("in 3 documents")
  })
}

test "an index never replaces a contract" with scenarios {
  with_tool(() => {
    expect run_command("index approved -o draft.txt")
      == refusal("draft.txt: not an index, so it won't be replaced")
    expect run_command("index approved -o approved/all.idx")
      == refusal("approved/all.idx: the index has to be outside the library")
    expect run_command("index draft.txt -o ./draft.txt")
      == refusal("./draft.txt: the index has to be outside the library")
    expect read_file("draft.txt") == "A draft that took a week to write."
  })
}

test "a library that can't all be read, or has no words, makes no index" with scenarios {
  with_tool(() => {
    write_file("approved/latin1.txt", [0xa3, '5'])
    write_file("blank.txt", " \n")
    expect run_command("index approved -o x") == refusal("approved/latin1.txt: it isn't UTF-8 text")
    expect run_command("index draft.txt typo -o x") == refusal("typo: no such file or folder")
    expect run_command("index blank.txt -o x")
      == refusal("x: not saved, since the library has no words")
    expect read_file_bytes("x") is none
  })
}

test "whatever fails, the index is the old one or the new one" with scenarios {
  with_tool(() => {
    expect run_command("index draft.txt -o all.idx").exit_code == 0
    check_all_or_nothing("index approved -o all.idx")
  })
}
