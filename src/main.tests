// These tests run the real main on a simulated machine.
import server/scenarios { CommandResult, check_all_or_nothing, read_file, read_file_bytes }
import server/scenarios { check_concurrent, run_command, start_command, write_file }
import ./demo
import ./words

const nda_terms = """
  Mutual Confidentiality Terms
  Each party agrees that confidential information it receives will not be disclosed to any third party without consent.
  These duties last for five years.

  """

const slow_terms = """
  The Customer shall pay each undisputed invoice in full within sixty (60) days of delivery.

  """

const supply_terms = """
  Supply Terms
  The Customer shall pay each undisputed invoice in full within thirty (30) days of delivery.
  Except as this Agreement expressly provides, the Supplier shall not be liable for any indirect loss.
  On reasonable notice, auditors may inspect all records
  that relate to the Goods.
  English law governs this Agreement.

  """

const trial_terms = """
  During the trial the Customer may return the Goods
  without notice and without payment of any further fee.

  """

const law = "This Agreement is governed by the laws of England.\n"

fn part_numbers(count: Size) -> Text { List.filled_by(count, i => "P{i + 1}").join(" ") }

const parts_terms = """
  The Seller shall keep these spare parts in stock:
  {part_numbers(110)}
  Each part carries a warranty of twelve full months.

  """

// The machine has the library in lib/, and a draft that shares nothing with it.
fn with_files(scene: fn()) {
  files: List<(Str, [u8])> = [
    ("lib/.old/law.txt", "withdrawn"),
    ("lib/general/.law.txt.swp", "unfinished"),
    ("lib/general/law.txt", law),
    ("lib/nda.txt", nda_terms),
    ("lib/parts.txt", parts_terms),
    ("lib/slow.txt", slow_terms),
    ("lib/supply.txt", supply_terms),
    ("lib/trial.txt", trial_terms),
    ("draft.txt", "A draft that took a week to write."),
  ]

  scenarios.run(main, autostart: false, files: files, scene)
}

// The library has been indexed too, as all.idx.
fn with_index(scene: fn()) { with_index_and([], scene) }

// A test that turns on some particular documents adds them to the library first.
fn with_index_and(added: [(Str, Str)], scene: fn()) {
  with_files(() => {
    for (name, contents) in added { write_file(name, contents) }
    expect run_command("index lib -o all.idx").exit_code == 0
    scene()
  })
}

fn refusal(message: Str) -> CommandResult {
  CommandResult { exit_code: 2, stderr: "unfamiliar: {message}\n" }
}

test "a folder is indexed with its subfolders, and without hidden files" with scenarios {
  with_files(() => {
    expect run_command("index lib/ -o all.idx") == CommandResult {
      stderr: "unfamiliar: indexed 248 words in 6 documents, as 25 nodes and 265 edges\n",
    }

    saved = index.decode(read_file_bytes("all.idx") else panic("nothing was saved"))
    expect saved.approved.cite(1, 2).document == "lib/general/law.txt"
    expect run_command("index lib draft.txt -o all.idx").stderr.contains("in 7 documents")
  })
}

test "an index never replaces a contract" with scenarios {
  with_files(() => {
    expect run_command("index lib -o draft.txt")
      == refusal("draft.txt: not an index, so it won't be replaced")
    expect run_command("index lib -o lib/all.idx")
      == refusal("lib/all.idx: the index has to be outside the library")
    expect run_command("index draft.txt -o ./draft.txt")
      == refusal("./draft.txt: the index has to be outside the library")
    expect read_file("draft.txt") == "A draft that took a week to write."
  })
}

test "a library that can't all be read, or has no words, makes no index" with scenarios {
  with_files(() => {
    write_file("lib/latin1.txt", [0xa3, '5'])
    write_file("blank.txt", " \n")
    expect run_command("index lib -o x") == refusal("lib/latin1.txt: it isn't UTF-8 text")
    expect run_command("index draft.txt typo -o x") == refusal("typo: no such file or folder")
    expect run_command("index blank.txt -o x")
      == refusal("x: not saved, since the library has no words")
    expect read_file_bytes("x") is none
  })
}

test "whatever fails, the index is the old one or the new one" with scenarios {
  with_files(() => {
    expect run_command("index draft.txt -o all.idx").exit_code == 0
    check_all_or_nothing("index lib -o all.idx")
  })
}

test "an approved document passes, even with a byte-order mark and other line ends" with scenarios {
  with_index(() => {
    write_file("same.txt", "\u{feff}This Agreement is governed\r\nby the laws of England.")
    expect run_command("check all.idx same.txt") == CommandResult {
      stdout: """
        This Agreement is governed
        by the laws of England.⟦1⟧

        ⟦1⟧ lib/general/law.txt:1, 9 words

        ⟦9 words: 0 new, 0 joins, 0 cuts⟧

        """,
    }
  })
}

test "a dropped not is marked, and so is any other word that's dropped or changed" with scenarios {
  with_index(() => {
    expect run_command("check all.idx -", input: supply_terms.replace("not ", "")).stdout
      .contains("shall⟦1⟧ ⟦JOIN, dropped: not⟧ be liable")
    for word in words.split(supply_terms) {
      for replacement in ["", "60"] {
        draft = "{supply_terms[..word.start]}{replacement}{supply_terms[word.end..]}"
        expect run_command("check all.idx -", input: draft).exit_code == 1
      }
    }
  })
}

test "a passage needs eight words, or as many as were asked for" with scenarios {
  with_index(() => {
    seven = "This Agreement is governed by the laws"
    expect run_command("check all.idx -", input: seven).stdout.starts_with("⟦NEW: {seven}⟧\n")
    expect run_command("check all.idx -", input: "{seven} of").stdout.starts_with("{seven} of⟦1⟧")
    expect run_command("check all.idx - -m 7", input: seven).stdout.starts_with("{seven}⟦1⟧")
    expect run_command("check all.idx - -m 0", input: seven).exit_code == 2
  })
}

test "an unreadable draft or index is refused" with scenarios {
  with_index(() => {
    expect run_command("check all.idx -", input: " \n") == refusal("-: the draft has no words")
    expect run_command("check all.idx -", input: [0xff]) == refusal("-: it isn't UTF-8 text")
    expect run_command("check typo draft.txt") == refusal("typo: no such file or folder")
    expect run_command("check draft.txt draft.txt")
      == refusal("draft.txt: not an index, which `unfamiliar index` makes")
    write_file("all.idx", storage.signature)
    expect run_command("check all.idx draft.txt")
      == refusal("all.idx: the index is damaged, so make it again")
  })
}

test "a check during indexing sees the old index or the new one" with scenarios {
  with_index(() => {
    check_concurrent("index draft.txt -o all.idx", "check all.idx draft.txt")
  })
}

test "so does a check that reads the index a part at a time, on several cores" with scenarios {
  with_files(() => {
    // A larger draft than this would have the index loaded whole.
    write_file("long.txt", "{"x".repeat(8000)} a b")
    write_file("short.txt", "a ".repeat(40))
    expect run_command("index long.txt -o all.idx").exit_code == 0
    check_concurrent("index draft.txt -o all.idx", "check all.idx short.txt -m 1")
  })
}

test "a reader that goes away ends the tool quietly" with scenarios {
  with_index(() => {
    process = start_command("check all.idx draft.txt")
    process.close_output()
    expect process.wait_for_exit(1m) == 141 and process.stderr() == ""
  })
}

test "marks are colored on a terminal, or when that's asked for" with scenarios {
  with_index(() => {
    colored = "\u{1b}[1;33m⟦NEW: A draft that took a week to write.⟧\u{1b}[0m"
    expect run_command("check all.idx draft.txt --color on").stdout.starts_with(colored)
    for (option, has_color) in [("", true), ("--color off", false)] {
      process = start_command("check all.idx draft.txt {option}", has_terminal: true)
      expect process.wait_for_exit(1m) == 1
      expect process.terminal_output().starts_with(colored) == has_color
    }
  })
}

test "the demo prints its report" with scenarios {
  with_files(() => {
    write_file("demo/approved/supply.txt", demo.supply)
    write_file("demo/approved/trial.txt", demo.trial)
    expect run_command("index demo/approved -o demo.idx").exit_code == 0
    expect run_command("check demo.idx -", input: demo.draft)
      == CommandResult { exit_code: 1, stdout: demo.report.utf8_lossy() }
  })
}

test "so does the index that the first version made of it" with scenarios {
  with_files(() => {
    write_file("demo.idx", demo.first_format_index)
    expect run_command("check demo.idx -", input: demo.draft)
      == CommandResult { exit_code: 1, stdout: demo.report.utf8_lossy() }

    var damaged = copy demo.first_format_index
    damaged[damaged.size - 20] ^= 1
    write_file("demo.idx", damaged)
    expect run_command("check demo.idx draft.txt")
      == refusal("demo.idx: the index is damaged, so make it again")
    expect run_command("index lib -o demo.idx").exit_code == 0
  })
}

test "a redline shows a dropped word, a changed one and a deleted clause" with scenarios {
  draft = """
    Supply Terms
    The Customer shall pay each undisputed invoice in full within thirty (30) days of delivery.
    Except as this Agreement expressly provides, the Supplier shall be liable for any direct loss.
    English law governs this Agreement.

    """

  stdout = """
    Supply Terms
    The Customer shall pay each undisputed invoice in full within thirty (30) days of delivery.
    Except as this Agreement expressly provides, the Supplier shall ⟦DROPPED, line 3: not⟧ be liable for any ⟦NEW: direct loss.⟧ ⟦DROPPED, lines 3-5: indirect loss. On reasonable notice, auditors may inspect all records that relate to the Goods.⟧
    English law governs this Agreement.

    ⟦BASE: lib/supply.txt⟧
    ⟦37 words: 35 kept, 0 borrowed, 2 new, 16 dropped⟧

    """

  with_index(() => {
    expect run_command("redline all.idx -", input: draft) == CommandResult { exit_code: 1, stdout }
  })
}

test "it cites a borrowed number, and quotes what's dropped at both edges" with scenarios {
  draft = """
    The Customer shall pay each undisputed invoice in full within sixty (60) days of delivery.
    Except as this Agreement expressly provides, the Supplier shall not be liable for any indirect loss.
    On reasonable notice, auditors may inspect all records
    that relate to the Goods.

    """

  stdout = """
    ⟦DROPPED, line 1: Supply Terms⟧ The Customer shall pay each undisputed invoice in full within ⟦FROM 1: sixty (60)⟧ ⟦DROPPED, line 2: thirty (30)⟧ days of delivery. ⟦JOIN⟧
    Except as this Agreement expressly provides, the Supplier shall not be liable for any indirect loss.
    On reasonable notice, auditors may inspect all records
    that relate to the Goods. ⟦DROPPED, line 6: English law governs this Agreement.⟧

    ⟦1⟧ lib/slow.txt:1, 15 words

    ⟦BASE: lib/supply.txt⟧
    ⟦44 words: 42 kept, 2 borrowed, 0 new, 9 dropped⟧

    """

  with_index(() => {
    expect run_command("redline all.idx -", input: draft) == CommandResult { exit_code: 1, stdout }
  })
}

test "it marks the joins of a borrowed clause" with scenarios {
  draft = """
    Supply Terms
    The Customer shall pay each undisputed invoice in full within thirty (30) days of delivery.
    Except as this Agreement expressly provides, the Supplier shall not be liable for any indirect loss.
    Each party agrees that confidential information it receives will be disclosed to any third party without consent.
    No set-off
    is allowed.
    On reasonable notice, auditors may inspect all records
    that relate to the Goods.
    English law governs this Agreement.

    """

  stdout = """
    Supply Terms
    The Customer shall pay each undisputed invoice in full within thirty (30) days of delivery.
    Except as this Agreement expressly provides, the Supplier shall not be liable for any indirect loss. ⟦JOIN⟧
    ⟦FROM 1: Each party agrees that confidential information it receives will⟧ ⟦JOIN, dropped: not⟧ ⟦FROM 2: be disclosed to any third party without consent.⟧
    ⟦NEW: No set-off⟧
    ⟦NEW: is allowed.⟧
    On reasonable notice, auditors may inspect all records
    that relate to the Goods.
    English law governs this Agreement.

    ⟦1⟧ lib/nda.txt:2, 9 words
          before it: Mutual Confidentiality Terms
          after it: not be disclosed to any third
    ⟦2⟧ lib/nda.txt:2, 8 words
          before it: confidential information it receives will not
          after it: These duties last for five years.

    ⟦BASE: lib/supply.txt⟧
    ⟦72 words: 51 kept, 17 borrowed, 4 new, 0 dropped⟧

    """

  with_index(() => {
    expect run_command("redline all.idx -", input: draft) == CommandResult { exit_code: 1, stdout }
  })
}

test "it exits with 0 if only the layout has changed" with scenarios {
  draft = """
    Supply
    Terms
    The Customer shall pay each undisputed invoice in full within thirty (30) days of delivery.
    Except as this Agreement expressly provides, the Supplier shall not be liable for any indirect loss.
    On reasonable notice, auditors may inspect all records that relate to the Goods.
    English law governs this Agreement.

    """

  stdout = """
    Supply
    Terms
    The Customer shall pay each undisputed invoice in full within thirty (30) days of delivery.
    Except as this Agreement expressly provides, the Supplier shall not be liable for any indirect loss.
    On reasonable notice, auditors may inspect all records that relate to the Goods.
    English law governs this Agreement.

    ⟦BASE: lib/supply.txt⟧
    ⟦51 words: 51 kept, 0 borrowed, 0 new, 0 dropped⟧

    """

  with_index(() => {
    expect run_command("redline all.idx -", input: draft) == CommandResult { exit_code: 0, stdout }
  })
}

test "of two agreements that cover as much, it takes the nearer in length" with scenarios {
  draft = """
    The Customer shall pay each undisputed invoice in full within ten (10) days of delivery.

    """

  stdout = """
    The Customer shall pay each undisputed invoice in full within ⟦NEW: ten (10)⟧ ⟦DROPPED, line 1: sixty (60)⟧ days of delivery.

    ⟦BASE: lib/slow.txt⟧
    ⟦15 words: 13 kept, 0 borrowed, 2 new, 2 dropped⟧

    """

  with_index(() => {
    expect run_command("redline all.idx -", input: draft) == CommandResult { exit_code: 1, stdout }
  })
}

test "it takes the agreement that --against names" with scenarios {
  draft = """
    Our duties last for ⟦ten⟧ years.

    """

  stdout = """
    ⟦NEW: Our⟧ ⟦DROPPED, lines 1-3: Mutual Confidentiality Terms Each party agrees that confidential information it receives will not be disclosed to any third party without consent. These⟧ duties last for ⟦NEW: ⟦U+27E6⟧ten⟦U+27E7⟧⟧ ⟦DROPPED, line 3: five⟧ years.

    ⟦BASE: lib/nda.txt⟧
    ⟦6 words: 4 kept, 0 borrowed, 2 new, 23 dropped⟧

    """

  with_index(() => {
    expect run_command("redline all.idx - --against lib/nda.txt", input: draft)
      == CommandResult { exit_code: 1, stdout }
  })
}

test "it's refused if it has no base" with scenarios {
  with_index(() => {
    expect run_command("redline all.idx -", input: "Our duties last for ten years.\n")
      == refusal("-: no approved document shares a passage with it, so name one with --against")
    expect run_command("redline all.idx - --against nda.txt", input: nda_terms)
      == refusal("nda.txt: the index has no document of that name")
  })
}

test "it has a check's options, and refuses what a check does" with scenarios {
  with_index(() => {
    write_file("short.txt", "\u{feff}Our duties last for ten years.")
    expect run_command("redline all.idx short.txt -m 3 --color on").stdout
      .starts_with("\u{1b}[1;33m⟦NEW: Our⟧\u{1b}[0m")

    write_file("blank.txt", " \n")
    write_file("latin1.txt", [0xa3, '5'])
    write_file("damaged", storage.signature)
    for operands in [
      "all.idx blank.txt",
      "all.idx latin1.txt",
      "all.idx typo",
      "typo short.txt",
      "short.txt short.txt",
      "damaged short.txt",
    ] {
      refused = run_command("redline {operands}")
      expect refused.exit_code == 2 and refused == run_command("check {operands}")
    }
  })
}

test "a redline during indexing sees the old index or the new one" with scenarios {
  with_index(() => {
    check_concurrent("index lib/supply.txt -o all.idx", "redline all.idx lib/slow.txt")
  })
}

test "an index from the first version gives the same redline as a new one" with scenarios {
  with_files(() => {
    write_file("first.idx", demo.first_format_index)
    without_files = run_command("redline first.idx -", input: demo.draft)
    expect without_files.stdout.contains("shall ⟦DROPPED, line 4: not⟧\nbe liable")

    write_file("demo/approved/supply.txt", demo.supply)
    write_file("demo/approved/trial.txt", demo.trial)
    expect run_command("index demo/approved -o demo.idx").exit_code == 0
    expect run_command("redline demo.idx -", input: demo.draft) == without_files
  })
}

const edited_supply = supply_terms.replace("thirty (30)", "ninety (90)").replace("not ", "")

test "plain brackets are used in a check's marks, sources and summary" with scenarios {
  stdout = """
    Supply Terms
    The Customer shall pay each undisputed invoice in full within[[1]] [[NEW: ninety (90)]] [[WAS: thirty (30)]] days of delivery.
    Except as this Agreement expressly provides, the Supplier shall[[2]] [[JOIN, dropped: not]] be liable for any indirect loss.
    On reasonable notice, auditors may inspect all records
    that relate to the Goods.
    English law governs this Agreement.[[3]]

    [[1]] lib/supply.txt:1-2, 12 words
          after it: thirty (30) days of delivery. Except
    [[2]] lib/supply.txt:2-3, 12 words
          before it: invoice in full within thirty (30)
          after it: not be liable for any indirect
    [[3]] lib/supply.txt:3-6, 24 words
          before it: expressly provides, the Supplier shall not

    [[50 words: 2 new, 1 join, 0 cuts]]

    """

  with_index(() => {
    expect run_command("check all.idx - --plain-brackets", input: edited_supply)
      == CommandResult { exit_code: 1, stdout }
  })
}

test "and in a redline's, whose accents and curly quotes stay" with scenarios {
  draft = edited_supply + """
    Société “Nord” may cancel
    without notice and without payment of any further fee.

    """

  stdout = """
    Supply Terms
    The Customer shall pay each undisputed invoice in full within [[NEW: ninety (90)]] [[DROPPED, line 2: thirty (30)]] days of delivery.
    Except as this Agreement expressly provides, the Supplier shall [[DROPPED, line 3: not]] be liable for any indirect loss.
    On reasonable notice, auditors may inspect all records
    that relate to the Goods.
    English law governs this Agreement.
    [[NEW: Société “Nord” may cancel]]
    [[FROM 1: without notice and without payment of any further fee.]]

    [[1]] lib/trial.txt:2, 9 words
          before it: the Customer may return the Goods

    [[BASE: lib/supply.txt]]
    [[63 words: 48 kept, 9 borrowed, 6 new, 3 dropped]]

    """

  with_index(() => {
    expect run_command("redline all.idx - --plain-brackets", input: draft)
      == CommandResult { exit_code: 1, stdout }
  })
}

test "and for the count in a shortened quote" with scenarios {
  draft = """
    The Seller shall keep these spare parts in stock:
    Each part carries a warranty of twelve full months.

    """

  stdout = """
    The Seller shall keep these spare parts in stock:[[1]] [[JOIN, dropped: P1 P2 P3 P4 P5 P6 P7 P8 P9 P10 P11 P12 [[86 more]] P99 P100 P101 P102 P103 P104 P105 P106 P107 P108 P109 P110]]
    Each part carries a warranty of twelve full months.[[2]]

    [[1]] lib/parts.txt:1, 9 words
          after it: P1 P2 P3 P4 P5 P6
    [[2]] lib/parts.txt:3, 9 words
          before it: P105 P106 P107 P108 P109 P110

    [[18 words: 0 new, 1 join, 0 cuts]]

    """

  with_index(() => {
    expect run_command("check all.idx - --plain-brackets", input: draft)
      == CommandResult { exit_code: 1, stdout }
  })
}

test "and for a character that's spelled out" with scenarios {
  draft = """
    the Customer may return the Go\u{200b}ods without notice and without payment

    """

  stdout = """
    [[CUT]] the Customer may return the[[1]] [[NEW: Go[[U+200B]]ods]] [[WAS: Goods]] without notice and without payment[[2]] [[CUT]]

    [[1]] lib/trial.txt:1, 5 words
          before it: During the trial
          after it: Goods without notice and without payment
    [[2]] lib/trial.txt:2, 5 words
          before it: the Customer may return the Goods
          after it: of any further fee.

    [[11 words: 1 new, 0 joins, 2 cuts]]

    """

  with_index(() => {
    expect run_command("check all.idx - --plain-brackets --min-words 4", input: draft)
      == CommandResult { exit_code: 1, stdout }
  })
}

test "they go with --against and --color" with scenarios {
  draft = """
    During the trial the Customer may keep the Goods
    without notice and without payment of any further fee.

    """

  stdout = """
    During the trial the Customer may \u{1b}[1;33m[[NEW: keep]]\u{1b}[0m \u{1b}[1;31m[[DROPPED, line 1: return]]\u{1b}[0m the Goods
    without notice and without payment of any further fee.

    [[BASE: lib/trial.txt]]
    [[18 words: 17 kept, 0 borrowed, 1 new, 1 dropped]]

    """

  with_index(() => {
    expect run_command(
      "redline all.idx - --plain-brackets --against lib/trial.txt --color on",
      input: draft,
    ) == CommandResult { exit_code: 1, stdout }
  })
}

test "an approved document still passes with them" with scenarios {
  stdout = """
    Supply Terms
    The Customer shall pay each undisputed invoice in full within thirty (30) days of delivery.
    Except as this Agreement expressly provides, the Supplier shall not be liable for any indirect loss.
    On reasonable notice, auditors may inspect all records
    that relate to the Goods.
    English law governs this Agreement.[[1]]

    [[1]] lib/supply.txt:1-6, 51 words

    [[51 words: 0 new, 0 joins, 0 cuts]]

    """

  with_index(() => {
    expect run_command("check all.idx - --plain-brackets", input: supply_terms)
      == CommandResult { exit_code: 0, stdout }
  })
}

test "without the option, the brackets are as they were" with scenarios {
  stdout = """
    Supply Terms
    The Customer shall pay each undisputed invoice in full within ⟦NEW: ninety (90)⟧ ⟦DROPPED, line 2: thirty (30)⟧ days of delivery.
    Except as this Agreement expressly provides, the Supplier shall ⟦DROPPED, line 3: not⟧ be liable for any indirect loss.
    On reasonable notice, auditors may inspect all records
    that relate to the Goods.
    English law governs this Agreement.

    ⟦BASE: lib/supply.txt⟧
    ⟦50 words: 48 kept, 0 borrowed, 2 new, 3 dropped⟧

    """

  with_index(() => {
    expect run_command("redline all.idx -", input: edited_supply)
      == CommandResult { exit_code: 1, stdout }
  })
}

test "nothing in a draft, a document or its name can fake a plain mark" with scenarios {
  (opening, closing) = ("[[U+005B]]", "[[U+005D]]")
  with_files(() => {
    write_file("[[a]", "pay [the] fee]] by [[CUT]]")
    expect run_command("index [[a] -o all.idx").exit_code == 0
    draft = "pay [the] x[[1]] by"
    new = "[[NEW: x{opening}{opening}1{closing}{closing} by]]"
    dropped = "fee{closing}{closing} by {opening}{opening}CUT{closing}{closing}"
    expect run_command("check all.idx - -m 2 --plain-brackets", input: draft).stdout == """
      pay [the][[1]] {new}

      [[1]] {opening}{opening}a]:1, 2 words
            after it: {dropped}

      [[4 words: 2 new, 0 joins, 0 cuts]]

      """

    expect run_command("redline all.idx - -m 2 --plain-brackets", input: draft).stdout == """
      pay [the] {new} [[DROPPED, line 1: {dropped}]]

      [[BASE: {opening}{opening}a] ]]
      [[4 words: 2 kept, 0 borrowed, 2 new, 3 dropped]]

      """

    expect run_command("check all.idx - -m 2", input: draft).stdout
      .starts_with("pay [the]⟦1⟧ ⟦NEW: x[[1]] by⟧\n\n⟦1⟧ [[a]:1, 2 words\n")
  })
}

test "plain brackets change no error" with scenarios {
  with_index(() => {
    write_file("blank⟦.txt", " \n")
    for command in [
      "check all.idx blank⟦.txt",
      "check draft.txt draft.txt",
      "redline all.idx draft.txt",
      "redline all.idx draft.txt --against ⟦a⟧[[",
    ] {
      refused = run_command(command)
      expect refused.exit_code == 2 and run_command("{command} --plain-brackets") == refused
    }
  })
}

test "the option takes no value, is in the help, and isn't for indexing" with scenarios {
  with_index(() => {
    for command in ["check", "redline"] {
      expect run_command("{command} --plain-brackets all.idx lib/trial.txt").exit_code == 0
      expect run_command("{command} --plain-brackets=on all.idx lib/trial.txt").exit_code == 2
      expect run_command("{command} --help").stdout.contains("--plain-brackets")
    }

    expect run_command("index lib -o all.idx --plain-brackets")
      == refusal("unknown option --plain-brackets (see --help)")
  })
}

test "an index from the first version works with plain brackets" with scenarios {
  with_files(() => {
    write_file("first.idx", demo.first_format_index)
    expect run_command("check first.idx - --plain-brackets", input: demo.draft).stdout
      == demo.report.utf8_lossy().replace("⟦", "[[").replace("⟧", "]]")
  })
}

test "a number that was changed to another agreement's is quoted from its source" with scenarios {
  draft = """
    Supply Terms. Except as this Agreement expressly provides, the Supplier's total liability is limited to $5,000.

    """

  stdout = """
    Supply Terms. Except as this Agreement expressly provides,⟦1⟧ ⟦JOIN⟧ the Supplier's total liability is limited to $5,000.⟦2⟧

    ⟦1⟧ lib/d-supply.txt:1, 8 words
          after it: the Supplier's total liability is limited to $5,000,000. This limit covers all claims
    ⟦2⟧ lib/e-trial.txt:1, 8 words
          before it: Trial Terms. Except as this Agreement expressly provides,

    ⟦16 words: 0 new, 1 join, 0 cuts⟧

    """

  added: List<(Str, Str)> = [
    (
      "lib/d-supply.txt",
      "Supply Terms. Except as this Agreement expressly provides, the Supplier's total liability is limited to $5,000,000. This limit covers all claims made in any one year.\n",
    ),
    (
      "lib/e-trial.txt",
      "Trial Terms. Except as this Agreement expressly provides, the Supplier's total liability is limited to $5,000.\n",
    ),
  ]

  with_index_and(added, () => {
    expect run_command("check all.idx -", input: draft) == CommandResult { exit_code: 1, stdout }
  })
}

test "a dropped not is shown, though earlier agreements have each half of its clause"
    with scenarios {
  draft = """
    Except as this Agreement expressly provides, the Supplier shall be liable for any indirect or consequential loss.

    """

  stdout = """
    Except as this Agreement expressly provides, the Supplier shall⟦1⟧ ⟦JOIN, dropped: not⟧ be liable for any indirect or consequential loss.⟦2⟧

    ⟦1⟧ lib/c-supplier.txt:1, 9 words
          after it: not be liable for any indirect
    ⟦2⟧ lib/c-supplier.txt:1, 8 words
          before it: expressly provides, the Supplier shall not

    ⟦17 words: 0 new, 1 join, 0 cuts⟧

    """

  added: List<(Str, Str)> = [
    (
      "lib/a-deliver.txt",
      "Except as this Agreement expressly provides, the Supplier shall deliver the Goods on time.\n",
    ),
    (
      "lib/b-customer.txt",
      "The Customer shall be liable for any indirect or consequential loss.\n",
    ),
    (
      "lib/c-supplier.txt",
      "Except as this Agreement expressly provides, the Supplier shall not be liable for any indirect or consequential loss.\n",
    ),
  ]

  with_index_and(added, () => {
    expect run_command("check all.idx -", input: draft) == CommandResult { exit_code: 1, stdout }
  })
}

test "the agreement that fits the whole draft is cited, and not a longer one" with scenarios {
  draft = """
    The Customer shall pay each undisputed invoice in full within ninety (90) days of the date on which the Goods are delivered.

    """

  stdout = """
    The Customer shall pay each undisputed invoice in full within⟦1⟧ ⟦NEW: ninety (90)⟧ ⟦WAS: thirty (30)⟧ days of the date on which the Goods are delivered.⟦2⟧

    ⟦1⟧ lib/g-thirty.txt:1, 10 words
          after it: thirty (30) days of the date
    ⟦2⟧ lib/g-thirty.txt:1, 10 words
          before it: invoice in full within thirty (30)

    ⟦22 words: 2 new, 0 joins, 0 cuts⟧

    """

  added: List<(Str, Str)> = [
    (
      "lib/f-sixty.txt",
      "The Customer shall pay each undisputed invoice in full within sixty (60) days of the date on which the Goods are delivered.\nEnglish law governs this Agreement.\n",
    ),
    (
      "lib/g-thirty.txt",
      "The Customer shall pay each undisputed invoice in full within thirty (30) days of the date on which the Goods are delivered.\n",
    ),
  ]

  with_index_and(added, () => {
    expect run_command("check all.idx -", input: draft) == CommandResult { exit_code: 1, stdout }
  })
}

test "a redline doesn't call wording replaced when it's still there" with scenarios {
  draft = """
    Late sums owed by either party carry interest at the rate set by law.
    If the Buyer fails to pay, costs are added at the rate set by law.
    If the Buyer objects, it may sue.
    This Agreement ends on the last day of May.

    """

  stdout = """
    Late sums owed by either party carry interest at the rate set by law.
    If the Buyer fails to pay, costs are added at ⟦JOIN⟧ the rate set by law.
    ⟦FROM 1: If the Buyer⟧ ⟦NEW: objects, it may sue.⟧
    This Agreement ends on the last day of May.

    ⟦1⟧ lib/h-late.txt:1-2, 8 words
          before it: owed by either party carry interest at
          after it: fails to pay, costs are added

    ⟦BASE: lib/h-late.txt⟧
    ⟦45 words: 38 kept, 3 borrowed, 4 new, 0 dropped⟧

    """

  added: List<(Str, Str)> = [
    (
      "lib/h-late.txt",
      "Late sums owed by either party carry interest at the rate set by law.\nIf the Buyer fails to pay, costs are added at the rate set by law.\nThis Agreement ends on the last day of May.\n",
    ),
  ]

  with_index_and(added, () => {
    expect run_command("redline all.idx -", input: draft) == CommandResult { exit_code: 1, stdout }
  })
}

test "but a clause that was copied without its not keeps its warning" with scenarios {
  draft = nda_terms + """
    Each party agrees that confidential information it receives will be disclosed to any third party without consent.

    """

  stdout = """
    Mutual Confidentiality Terms
    Each party agrees that confidential information it receives will not be disclosed to any third party without consent.
    These duties last for five years. ⟦JOIN⟧
    ⟦FROM 1: Each party agrees that confidential information it receives will⟧ ⟦JOIN, dropped: not⟧ ⟦FROM 2: be disclosed to any third party without consent.⟧ ⟦CUT⟧

    ⟦1⟧ lib/nda.txt:2, 9 words
          before it: Mutual Confidentiality Terms
          after it: not be disclosed to any third
    ⟦2⟧ lib/nda.txt:2, 8 words
          before it: confidential information it receives will not
          after it: These duties last for five years.

    ⟦BASE: lib/nda.txt⟧
    ⟦44 words: 27 kept, 17 borrowed, 0 new, 0 dropped⟧

    """

  with_index(() => {
    expect run_command("redline all.idx -", input: draft) == CommandResult { exit_code: 1, stdout }
  })
}

const fee_schedule: (Str, Str) = (
  "lib/i-fee [v2]",
  "The fee for the Goods is set out in Schedules 1 2 and 3 and is to be paid at [Address]\n",
)

test "digits with only a hair space between them don't pass as two numbers" with scenarios {
  draft = """
    The fee for the Goods is set out in Schedules 1\u{200a}2 and 3 and is to be paid at [Address]

    """

  stdout = """
    The fee for the Goods is set out in Schedules⟦1⟧ ⟦NEW: 1⟦U+200A⟧2⟧ ⟦WAS: 1 2⟧ and 3 and is to be paid at [Address]⟦2⟧

    ⟦1⟧ lib/i-fee [v2]:1, 10 words
          after it: 1 2 and 3 and is
    ⟦2⟧ lib/i-fee [v2]:1, 9 words
          before it: set out in Schedules 1 2

    ⟦20 words: 1 new, 0 joins, 0 cuts⟧

    """

  with_index_and([fee_schedule], () => {
    expect run_command("check all.idx -", input: draft) == CommandResult { exit_code: 1, stdout }
  })
}

test "with plain brackets, a placeholder or a name can end with its own bracket" with scenarios {
  draft = """
    The fee for the Goods is set out in Schedules 1 2 and 3 and is to be paid at [Site]

    """

  stdout = """
    The fee for the Goods is set out in Schedules 1 2 and 3 and is to be paid at [[NEW: [Site] ]] [[DROPPED, line 1: [Address] ]]

    [[BASE: lib/i-fee [v2] ]]
    [[21 words: 20 kept, 0 borrowed, 1 new, 1 dropped]]

    """

  with_index_and([fee_schedule], () => {
    expect run_command(
      "redline all.idx - --plain-brackets --against 'lib/i-fee [v2]'",
      input: draft,
    ) == CommandResult { exit_code: 1, stdout }
  })
}
