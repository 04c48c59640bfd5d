// Runs `unfamiliar check`.
import server/scenarios { CommandResult, check_concurrent, run_command, start_command, write_file }
import ../main {
  fee_schedule, lease, part_numbers, refusal, supply_terms, with_files, with_index, with_index_and,
}
import ../storage
import ../words

test "an approved document passes, even with a byte-order mark and other line ends" with scenarios {
  with_index(() => {
    write_file("same.txt", "\u{feff}This Agreement is governed\r\nby the laws of England.")
    expect run_command("check all.idx same.txt") == CommandResult {
      stdout: """
        This Agreement is governed
        by the laws of England.⟦1⟧

        ⟦1⟧ lib/general/law.txt:1, 9 words

        ⟦9 words: 0 new, 0 joins, 0 cuts⟧

        """,
    }
  })
}

test "a dropped not is marked, and so is any other word that's dropped or changed" with scenarios {
  with_index(() => {
    expect run_command("check all.idx -", input: supply_terms.replace("not ", "")).stdout
      .contains("shall⟦1⟧ ⟦JOIN, dropped: not⟧ be liable")
    for word in words.split(supply_terms) {
      for replacement in ["", "60"] {
        draft = "{supply_terms[..word.start]}{replacement}{supply_terms[word.end..]}"
        expect run_command("check all.idx -", input: draft).exit_code == 1
      }
    }
  })
}

test "digits with only a hair space between them don't pass as two numbers" with scenarios {
  draft = """
    The fee for the Goods is set out in Schedules 1\u{200a}2 and 3 and is to be paid at [Address]

    """

  stdout = """
    The fee for the Goods is set out in Schedules⟦1⟧ ⟦NEW: 1⟦U+200A⟧2⟧ ⟦WAS: 1 2⟧ and 3 and is to be paid at [Address]⟦2⟧

    ⟦1⟧ lib/i-fee [v2]:1, 10 words
          after it: 1 2 and 3 and is
    ⟦2⟧ lib/i-fee [v2]:1, 9 words
          before it: set out in Schedules 1 2

    ⟦20 words: 1 new, 0 joins, 0 cuts⟧

    """

  with_index_and([fee_schedule], () => {
    expect run_command("check all.idx -", input: draft) == CommandResult { exit_code: 1, stdout }
  })
}

test "wording from a hidden file is new, and an excerpt is marked as cut" with scenarios {
  withdrawn = "The Tenant may sublet the premises to anyone without the Landlord's consent.\n"
  draft = "\u{feff}keep the premises clean and in good repair at all times.\r\n"
    + "The Tenant may sublet the premises\r\nto anyone without the Landlord's consent.\r\n"
  stdout = """
    ⟦CUT⟧ keep the premises clean and in good repair at all times.
    The⟦1⟧ ⟦NEW: Tenant may sublet the premises⟧
    ⟦NEW: to anyone without the Landlord's consent.⟧

    ⟦1⟧ lib/lease.txt:1-2, 12 words
          before it: The Tenant shall
          after it: Landlord may enter the premises on

    ⟦23 words: 11 new, 0 joins, 1 cut⟧

    """

  with_index_and([lease, ("lib/.withdrawn.txt", withdrawn)], () => {
    expect run_command("check all.idx -", input: draft) == CommandResult { exit_code: 1, stdout }
  })
}

test "a passage needs eight words, or as many as were asked for" with scenarios {
  with_index(() => {
    seven = "This Agreement is governed by the laws"
    expect run_command("check all.idx -", input: seven).stdout.starts_with("⟦NEW: {seven}⟧\n")
    expect run_command("check all.idx -", input: "{seven} of").stdout.starts_with("{seven} of⟦1⟧")
    expect run_command("check all.idx - -m 7", input: seven).stdout.starts_with("{seven}⟦1⟧")
    expect run_command("check all.idx - -m 0", input: seven).exit_code == 2
  })
}

test "a number that was changed to another agreement's is quoted from its source" with scenarios {
  draft = """
    Supply Terms. Except as this Agreement expressly provides, the Supplier's total liability is limited to $5,000.

    """

  stdout = """
    Supply Terms. Except as this Agreement expressly provides,⟦1⟧ ⟦JOIN⟧ the Supplier's total liability is limited to $5,000.⟦2⟧

    ⟦1⟧ lib/d-supply.txt:1, 8 words
          after it: the Supplier's total liability is limited to $5,000,000. This limit covers all claims
    ⟦2⟧ lib/e-trial.txt:1, 8 words
          before it: Trial Terms. Except as this Agreement expressly provides,

    ⟦16 words: 0 new, 1 join, 0 cuts⟧

    """

  added: List<(Str, Str)> = [
    (
      "lib/d-supply.txt",
      "Supply Terms. Except as this Agreement expressly provides, the Supplier's total liability is limited to $5,000,000. This limit covers all claims made in any one year.\n",
    ),
    (
      "lib/e-trial.txt",
      "Trial Terms. Except as this Agreement expressly provides, the Supplier's total liability is limited to $5,000.\n",
    ),
  ]

  with_index_and(added, () => {
    expect run_command("check all.idx -", input: draft) == CommandResult { exit_code: 1, stdout }
  })
}

test "a dropped not is shown, though earlier agreements have each half of its clause"
    with scenarios {
  draft = """
    Except as this Agreement expressly provides, the Supplier shall be liable for any indirect or consequential loss.

    """

  stdout = """
    Except as this Agreement expressly provides, the Supplier shall⟦1⟧ ⟦JOIN, dropped: not⟧ be liable for any indirect or consequential loss.⟦2⟧

    ⟦1⟧ lib/c-supplier.txt:1, 9 words
          after it: not be liable for any indirect
    ⟦2⟧ lib/c-supplier.txt:1, 8 words
          before it: expressly provides, the Supplier shall not

    ⟦17 words: 0 new, 1 join, 0 cuts⟧

    """

  added: List<(Str, Str)> = [
    (
      "lib/a-deliver.txt",
      "Except as this Agreement expressly provides, the Supplier shall deliver the Goods on time.\n",
    ),
    (
      "lib/b-customer.txt",
      "The Customer shall be liable for any indirect or consequential loss.\n",
    ),
    (
      "lib/c-supplier.txt",
      "Except as this Agreement expressly provides, the Supplier shall not be liable for any indirect or consequential loss.\n",
    ),
  ]

  with_index_and(added, () => {
    expect run_command("check all.idx -", input: draft) == CommandResult { exit_code: 1, stdout }
  })
}

test "the agreement that fits the whole draft is cited, and not a longer one" with scenarios {
  draft = """
    The Customer shall pay each undisputed invoice in full within ninety (90) days of the date on which the Goods are delivered.

    """

  stdout = """
    The Customer shall pay each undisputed invoice in full within⟦1⟧ ⟦NEW: ninety (90)⟧ ⟦WAS: thirty (30)⟧ days of the date on which the Goods are delivered.⟦2⟧

    ⟦1⟧ lib/g-thirty.txt:1, 10 words
          after it: thirty (30) days of the date
    ⟦2⟧ lib/g-thirty.txt:1, 10 words
          before it: invoice in full within thirty (30)

    ⟦22 words: 2 new, 0 joins, 0 cuts⟧

    """

  added: List<(Str, Str)> = [
    (
      "lib/f-sixty.txt",
      "The Customer shall pay each undisputed invoice in full within sixty (60) days of the date on which the Goods are delivered.\nEnglish law governs this Agreement.\n",
    ),
    (
      "lib/g-thirty.txt",
      "The Customer shall pay each undisputed invoice in full within thirty (30) days of the date on which the Goods are delivered.\n",
    ),
  ]

  with_index_and(added, () => {
    expect run_command("check all.idx -", input: draft) == CommandResult { exit_code: 1, stdout }
  })
}

test "of two agreements that fit a draft equally, the first indexed is cited" with scenarios {
  stdout = """
    Pay the fee⟦1⟧ ⟦NEW: late⟧ ⟦WAS: in full⟧ by bank transfer⟦2⟧

    ⟦1⟧ lib/pay/c.txt:1, 3 words
          after it: in full by bank transfer
    ⟦2⟧ lib/pay/c.txt:1, 3 words
          before it: Pay the fee in full

    ⟦7 words: 1 new, 0 joins, 0 cuts⟧

    """

  added: List<(Str, Str)> = [
    ("lib/pay/a.txt", "Pay the fee\n"),
    ("lib/pay/b.txt", "by bank transfer\n"),
    ("lib/pay/c.txt", "Pay the fee in full by bank transfer\n"),
    ("lib/pay/d.txt", "Pay the fee now by bank transfer\n"),
  ]

  with_index_and(added, () => {
    expect run_command(
      "check all.idx - --min-words 3",
      input: "Pay the fee late by bank transfer\n",
    ) == CommandResult { exit_code: 1, stdout }
  })
}

test "a source's quote is shortened if it takes over a hundred words to differ" with scenarios {
  parts = part_numbers(110)
  warranty = "All parts are covered by our usual warranty terms."
  stdout = """
    Basic list. {parts}⟦1⟧ ⟦JOIN⟧
    {warranty}⟦2⟧

    ⟦1⟧ lib/parts-basic.txt:1, 112 words
          after it: No returns.
    ⟦2⟧ lib/parts-full.txt:2, 9 words
          before it: Full list. P1 P2 P3 P4 P5 P6 P7 P8 P9 P10 ⟦88 more⟧ P99 P100 P101 P102 P103 P104 P105 P106 P107 P108 P109 P110

    ⟦121 words: 0 new, 1 join, 0 cuts⟧

    """

  (basic, full) = ("Basic list. {parts}\nNo returns.\n", "Full list. {parts}\n{warranty}\n")
  with_index_and([("lib/parts-basic.txt", basic), ("lib/parts-full.txt", full)], () => {
    expect run_command("check all.idx -", input: "Basic list. {parts}\n{warranty}\n")
      == CommandResult { exit_code: 1, stdout }
  })
}

test "marks are colored on a terminal, or when that's asked for" with scenarios {
  with_index(() => {
    colored = "\u{1b}[1;33m⟦NEW: A draft that took a week to write.⟧\u{1b}[0m"
    expect run_command("check all.idx draft.txt --color on").stdout.starts_with(colored)
    for (option, has_color) in [("", true), ("--color off", false)] {
      process = start_command("check all.idx draft.txt {option}", has_terminal: true)
      expect process.wait_for_exit(1m) == 1
      expect process.terminal_output().starts_with(colored) == has_color
    }
  })
}

test "an unreadable draft or index is refused" with scenarios {
  with_index(() => {
    expect run_command("check all.idx -", input: " \n") == refusal("-: the draft has no words")
    expect run_command("check all.idx -", input: [0xff]) == refusal("-: it isn't UTF-8 text")
    expect run_command("check typo draft.txt") == refusal("typo: no such file or folder")
    expect run_command("check draft.txt draft.txt")
      == refusal("draft.txt: not an index, which `unfamiliar index` makes")
    write_file("all.idx", storage.signature)
    expect run_command("check all.idx draft.txt")
      == refusal("all.idx: the index is damaged, so make it again")
  })
}

test "a reader that goes away ends the tool quietly" with scenarios {
  with_index(() => {
    process = start_command("check all.idx draft.txt")
    process.close_output()
    expect process.wait_for_exit(1m) == 141 and process.stderr() == ""
  })
}

test "a check during indexing sees the old index or the new one" with scenarios {
  with_index(() => {
    check_concurrent("index draft.txt -o all.idx", "check all.idx draft.txt")
  })
}

test "a check that reads its index in parts, on several cores, sees the old one or the new"
    with scenarios {
  with_files(() => {
    // A larger draft than this would have the index loaded whole.
    write_file("long.txt", "{"x".repeat(8000)} a b")
    write_file("short.txt", "a ".repeat(40))
    expect run_command("index long.txt -o all.idx").exit_code == 0
    check_concurrent("index draft.txt -o all.idx", "check all.idx short.txt -m 1")
  })
}
