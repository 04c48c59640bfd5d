// Runs `unfamiliar redline`.
import server/scenarios { CommandResult, check_concurrent, run_command, write_file }
import ../main { lease, nda_terms, refusal, with_index, with_index_and }
import ../storage

test "a redline shows a dropped word, a changed one and a deleted clause" with scenarios {
  draft = """
    Supply Terms
    The Customer shall pay each undisputed invoice in full within thirty (30) days of delivery.
    Except as this Agreement expressly provides, the Supplier shall be liable for any direct loss.
    English law governs this Agreement.

    """

  stdout = """
    Supply Terms
    The Customer shall pay each undisputed invoice in full within thirty (30) days of delivery.
    Except as this Agreement expressly provides, the Supplier shall ⟦DROPPED, line 3: not⟧ be liable for any ⟦NEW: direct loss.⟧ ⟦DROPPED, lines 3-5: indirect loss. On reasonable notice, auditors may inspect all records that relate to the Goods.⟧
    English law governs this Agreement.

    ⟦BASE: lib/supply.txt⟧
    ⟦37 words: 35 kept, 0 borrowed, 2 new, 16 dropped⟧

    """

  with_index(() => {
    expect run_command("redline all.idx -", input: draft) == CommandResult { exit_code: 1, stdout }
  })
}

test "a redline cites a borrowed number, and quotes what's dropped at both edges" with scenarios {
  draft = """
    The Customer shall pay each undisputed invoice in full within sixty (60) days of delivery.
    Except as this Agreement expressly provides, the Supplier shall not be liable for any indirect loss.
    On reasonable notice, auditors may inspect all records
    that relate to the Goods.

    """

  stdout = """
    ⟦DROPPED, line 1: Supply Terms⟧ The Customer shall pay each undisputed invoice in full within ⟦FROM 1: sixty (60)⟧ ⟦DROPPED, line 2: thirty (30)⟧ days of delivery. ⟦JOIN⟧
    Except as this Agreement expressly provides, the Supplier shall not be liable for any indirect loss.
    On reasonable notice, auditors may inspect all records
    that relate to the Goods. ⟦DROPPED, line 6: English law governs this Agreement.⟧

    ⟦1⟧ lib/slow.txt:1, 15 words

    ⟦BASE: lib/supply.txt⟧
    ⟦44 words: 42 kept, 2 borrowed, 0 new, 9 dropped⟧

    """

  with_index(() => {
    expect run_command("redline all.idx -", input: draft) == CommandResult { exit_code: 1, stdout }
  })
}

test "a redline marks the joins of a borrowed clause" with scenarios {
  draft = """
    Supply Terms
    The Customer shall pay each undisputed invoice in full within thirty (30) days of delivery.
    Except as this Agreement expressly provides, the Supplier shall not be liable for any indirect loss.
    Each party agrees that confidential information it receives will be disclosed to any third party without consent.
    No set-off
    is allowed.
    On reasonable notice, auditors may inspect all records
    that relate to the Goods.
    English law governs this Agreement.

    """

  stdout = """
    Supply Terms
    The Customer shall pay each undisputed invoice in full within thirty (30) days of delivery.
    Except as this Agreement expressly provides, the Supplier shall not be liable for any indirect loss. ⟦JOIN⟧
    ⟦FROM 1: Each party agrees that confidential information it receives will⟧ ⟦JOIN, dropped: not⟧ ⟦FROM 2: be disclosed to any third party without consent.⟧
    ⟦NEW: No set-off⟧
    ⟦NEW: is allowed.⟧
    On reasonable notice, auditors may inspect all records
    that relate to the Goods.
    English law governs this Agreement.

    ⟦1⟧ lib/nda.txt:2, 9 words
          before it: Mutual Confidentiality Terms
          after it: not be disclosed to any third
    ⟦2⟧ lib/nda.txt:2, 8 words
          before it: confidential information it receives will not
          after it: These duties last for five years.

    ⟦BASE: lib/supply.txt⟧
    ⟦72 words: 51 kept, 17 borrowed, 4 new, 0 dropped⟧

    """

  with_index(() => {
    expect run_command("redline all.idx -", input: draft) == CommandResult { exit_code: 1, stdout }
  })
}

test "a redline shows a moved clause as dropped, and as borrowed from its base" with scenarios {
  draft = """
    The Landlord may enter the premises on two days' written notice to inspect them.
    The Tenant shall keep the premises clean and in good repair at all times.

    """

  stdout = """
    ⟦DROPPED, line 1: The Tenant shall keep the premises clean and in good repair at all times.⟧ The Landlord may enter the premises on two days' written notice to inspect them. ⟦JOIN⟧
    ⟦FROM 1: The Tenant shall keep the premises clean and in good repair at all times.⟧ ⟦CUT⟧

    ⟦1⟧ lib/lease.txt:1, 14 words
          after it: The Landlord may enter the premises

    ⟦BASE: lib/lease.txt⟧
    ⟦28 words: 14 kept, 14 borrowed, 0 new, 14 dropped⟧

    """

  with_index_and([lease], () => {
    expect run_command("redline all.idx -", input: draft) == CommandResult { exit_code: 1, stdout }
  })
}

test "a redline doesn't call wording replaced when it's still there" with scenarios {
  draft = """
    Late sums owed by either party carry interest at the rate set by law.
    If the Buyer fails to pay, costs are added at the rate set by law.
    If the Buyer objects, it may sue.
    This Agreement ends on the last day of May.

    """

  stdout = """
    Late sums owed by either party carry interest at the rate set by law.
    If the Buyer fails to pay, costs are added at ⟦JOIN⟧ the rate set by law.
    ⟦FROM 1: If the Buyer⟧ ⟦NEW: objects, it may sue.⟧
    This Agreement ends on the last day of May.

    ⟦1⟧ lib/h-late.txt:1-2, 8 words
          before it: owed by either party carry interest at
          after it: fails to pay, costs are added

    ⟦BASE: lib/h-late.txt⟧
    ⟦45 words: 38 kept, 3 borrowed, 4 new, 0 dropped⟧

    """

  added: List<(Str, Str)> = [
    (
      "lib/h-late.txt",
      "Late sums owed by either party carry interest at the rate set by law.\nIf the Buyer fails to pay, costs are added at the rate set by law.\nThis Agreement ends on the last day of May.\n",
    ),
  ]

  with_index_and(added, () => {
    expect run_command("redline all.idx -", input: draft) == CommandResult { exit_code: 1, stdout }
  })
}

test "a redline warns of a clause that was copied without its not" with scenarios {
  draft = nda_terms + """
    Each party agrees that confidential information it receives will be disclosed to any third party without consent.

    """

  stdout = """
    Mutual Confidentiality Terms
    Each party agrees that confidential information it receives will not be disclosed to any third party without consent.
    These duties last for five years. ⟦JOIN⟧
    ⟦FROM 1: Each party agrees that confidential information it receives will⟧ ⟦JOIN, dropped: not⟧ ⟦FROM 2: be disclosed to any third party without consent.⟧ ⟦CUT⟧

    ⟦1⟧ lib/nda.txt:2, 9 words
          before it: Mutual Confidentiality Terms
          after it: not be disclosed to any third
    ⟦2⟧ lib/nda.txt:2, 8 words
          before it: confidential information it receives will not
          after it: These duties last for five years.

    ⟦BASE: lib/nda.txt⟧
    ⟦44 words: 27 kept, 17 borrowed, 0 new, 0 dropped⟧

    """

  with_index(() => {
    expect run_command("redline all.idx -", input: draft) == CommandResult { exit_code: 1, stdout }
  })
}

test "a redline exits with 0 if only the layout has changed" with scenarios {
  draft = """
    Supply
    Terms
    The Customer shall pay each undisputed invoice in full within thirty (30) days of delivery.
    Except as this Agreement expressly provides, the Supplier shall not be liable for any indirect loss.
    On reasonable notice, auditors may inspect all records that relate to the Goods.
    English law governs this Agreement.

    """

  stdout = """
    Supply
    Terms
    The Customer shall pay each undisputed invoice in full within thirty (30) days of delivery.
    Except as this Agreement expressly provides, the Supplier shall not be liable for any indirect loss.
    On reasonable notice, auditors may inspect all records that relate to the Goods.
    English law governs this Agreement.

    ⟦BASE: lib/supply.txt⟧
    ⟦51 words: 51 kept, 0 borrowed, 0 new, 0 dropped⟧

    """

  with_index(() => {
    expect run_command("redline all.idx -", input: draft) == CommandResult { exit_code: 0, stdout }
  })
}

test "of two agreements that cover as much, the nearer in length is the base" with scenarios {
  draft = """
    The Customer shall pay each undisputed invoice in full within ten (10) days of delivery.

    """

  stdout = """
    The Customer shall pay each undisputed invoice in full within ⟦NEW: ten (10)⟧ ⟦DROPPED, line 1: sixty (60)⟧ days of delivery.

    ⟦BASE: lib/slow.txt⟧
    ⟦15 words: 13 kept, 0 borrowed, 2 new, 2 dropped⟧

    """

  with_index(() => {
    expect run_command("redline all.idx -", input: draft) == CommandResult { exit_code: 1, stdout }
  })
}

test "the agreement that --against names is the base" with scenarios {
  draft = """
    Our duties last for ⟦ten⟧ years.

    """

  stdout = """
    ⟦NEW: Our⟧ ⟦DROPPED, lines 1-3: Mutual Confidentiality Terms Each party agrees that confidential information it receives will not be disclosed to any third party without consent. These⟧ duties last for ⟦NEW: ⟦U+27E6⟧ten⟦U+27E7⟧⟧ ⟦DROPPED, line 3: five⟧ years.

    ⟦BASE: lib/nda.txt⟧
    ⟦6 words: 4 kept, 0 borrowed, 2 new, 23 dropped⟧

    """

  with_index(() => {
    expect run_command("redline all.idx - --against lib/nda.txt", input: draft)
      == CommandResult { exit_code: 1, stdout }
  })
}

test "--against needs a document's whole name, with its folder" with scenarios {
  draft = "The Tenant shall keep the premises clean and in good repair at all times.\n"
  with_index_and([lease], () => {
    expect run_command("redline all.idx - --against lease.txt", input: draft)
      == refusal("lease.txt: the index has no document of that name")
  })
}

test "a redline is refused if it has no base" with scenarios {
  with_index(() => {
    expect run_command("redline all.idx -", input: "Our duties last for ten years.\n")
      == refusal("-: no approved document shares a passage with it, so name one with --against")
    expect run_command("redline all.idx - --against nda.txt", input: nda_terms)
      == refusal("nda.txt: the index has no document of that name")
  })
}

test "a redline has a check's options, and refuses what a check does" with scenarios {
  with_index(() => {
    write_file("short.txt", "\u{feff}Our duties last for ten years.")
    expect run_command("redline all.idx short.txt -m 3 --color on").stdout
      .starts_with("\u{1b}[1;33m⟦NEW: Our⟧\u{1b}[0m")

    write_file("blank.txt", " \n")
    write_file("latin1.txt", [0xa3, '5'])
    write_file("damaged", storage.signature)
    for operands in [
      "all.idx blank.txt",
      "all.idx latin1.txt",
      "all.idx typo",
      "typo short.txt",
      "short.txt short.txt",
      "damaged short.txt",
    ] {
      refused = run_command("redline {operands}")
      expect refused.exit_code == 2 and refused == run_command("check {operands}")
    }
  })
}

test "a redline during indexing sees the old index or the new one" with scenarios {
  with_index(() => {
    check_concurrent("index lib/supply.txt -o all.idx", "redline all.idx lib/slow.txt")
  })
}
