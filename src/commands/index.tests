// Runs `unfamiliar index`.
import server/scenarios {
  CommandResult, check_all_or_nothing, read_file, read_file_bytes, run_command, write_file,
}
import ../index
import ../main { lease, refusal, with_files, with_index_and }

test "a folder is indexed with its subfolders, and without hidden files" with scenarios {
  with_files(() => {
    expect run_command("index lib/ -o all.idx") == CommandResult {
      stderr: "unfamiliar: indexed 248 words in 6 documents, as 25 nodes and 265 edges\n",
    }

    saved = index.decode(read_file_bytes("all.idx") else panic("nothing was saved"))
    expect saved.approved.cite(1, 2).document == "lib/general/law.txt"
    expect run_command("index lib draft.txt -o all.idx").stderr.contains("in 7 documents")
  })
}

test "an index never replaces a contract" with scenarios {
  with_files(() => {
    expect run_command("index lib -o draft.txt")
      == refusal("draft.txt: not an index, so it won't be replaced")
    expect run_command("index lib -o lib/all.idx")
      == refusal("lib/all.idx: the index has to be outside the library")
    expect run_command("index draft.txt -o ./draft.txt")
      == refusal("./draft.txt: the index has to be outside the library")
    expect read_file("draft.txt") == "A draft that took a week to write."
  })
}

test "an index doesn't replace a contract that's beside the folder being indexed" with scenarios {
  with_index_and([lease, ("lib/pay/a.txt", "Pay the fee\n")], () => {
    expect run_command("index lib/pay -o lib/lease.txt")
      == refusal("lib/lease.txt: not an index, so it won't be replaced")
    expect read_file("lib/lease.txt") == lease.1
  })
}

test "a library that can't all be read, or has no words, makes no index" with scenarios {
  with_files(() => {
    write_file("lib/latin1.txt", [0xa3, '5'])
    write_file("blank.txt", " \n")
    expect run_command("index lib -o x") == refusal("lib/latin1.txt: it isn't UTF-8 text")
    expect run_command("index draft.txt typo -o x") == refusal("typo: no such file or folder")
    expect run_command("index blank.txt -o x")
      == refusal("x: not saved, since the library has no words")
    expect read_file_bytes("x") is none
  })
}

test "whatever fails, the index is the old one or the new one" with scenarios {
  with_files(() => {
    expect run_command("index draft.txt -o all.idx").exit_code == 0
    check_all_or_nothing("index lib -o all.idx")
  })
}
