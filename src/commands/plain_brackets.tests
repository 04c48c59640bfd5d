// Runs both kinds of report with --plain-brackets.
import server/scenarios { CommandResult, run_command, write_file }
import ../main { fee_schedule, refusal, supply_terms, with_files, with_index, with_index_and }

const edited_supply = supply_terms.replace("thirty (30)", "ninety (90)").replace("not ", "")

test "plain brackets are used in a check's marks, sources and summary" with scenarios {
  stdout = """
    Supply Terms
    The Customer shall pay each undisputed invoice in full within[[1]] [[NEW: ninety (90)]] [[WAS: thirty (30)]] days of delivery.
    Except as this Agreement expressly provides, the Supplier shall[[2]] [[JOIN, dropped: not]] be liable for any indirect loss.
    On reasonable notice, auditors may inspect all records
    that relate to the Goods.
    English law governs this Agreement.[[3]]

    [[1]] lib/supply.txt:1-2, 12 words
          after it: thirty (30) days of delivery. Except
    [[2]] lib/supply.txt:2-3, 12 words
          before it: invoice in full within thirty (30)
          after it: not be liable for any indirect
    [[3]] lib/supply.txt:3-6, 24 words
          before it: expressly provides, the Supplier shall not

    [[50 words: 2 new, 1 join, 0 cuts]]

    """

  with_index(() => {
    expect run_command("check all.idx - --plain-brackets", input: edited_supply)
      == CommandResult { exit_code: 1, stdout }
  })
}

test "plain brackets are used in a redline, whose accents and curly quotes stay" with scenarios {
  draft = edited_supply + """
    Société “Nord” may cancel
    without notice and without payment of any further fee.

    """

  stdout = """
    Supply Terms
    The Customer shall pay each undisputed invoice in full within [[NEW: ninety (90)]] [[DROPPED, line 2: thirty (30)]] days of delivery.
    Except as this Agreement expressly provides, the Supplier shall [[DROPPED, line 3: not]] be liable for any indirect loss.
    On reasonable notice, auditors may inspect all records
    that relate to the Goods.
    English law governs this Agreement.
    [[NEW: Société “Nord” may cancel]]
    [[FROM 1: without notice and without payment of any further fee.]]

    [[1]] lib/trial.txt:2, 9 words
          before it: the Customer may return the Goods

    [[BASE: lib/supply.txt]]
    [[63 words: 48 kept, 9 borrowed, 6 new, 3 dropped]]

    """

  with_index(() => {
    expect run_command("redline all.idx - --plain-brackets", input: draft)
      == CommandResult { exit_code: 1, stdout }
  })
}

test "a redline has no plain brackets unless they were asked for" with scenarios {
  stdout = """
    Supply Terms
    The Customer shall pay each undisputed invoice in full within ⟦NEW: ninety (90)⟧ ⟦DROPPED, line 2: thirty (30)⟧ days of delivery.
    Except as this Agreement expressly provides, the Supplier shall ⟦DROPPED, line 3: not⟧ be liable for any indirect loss.
    On reasonable notice, auditors may inspect all records
    that relate to the Goods.
    English law governs this Agreement.

    ⟦BASE: lib/supply.txt⟧
    ⟦50 words: 48 kept, 0 borrowed, 2 new, 3 dropped⟧

    """

  with_index(() => {
    expect run_command("redline all.idx -", input: edited_supply)
      == CommandResult { exit_code: 1, stdout }
  })
}

test "plain brackets are used for the count in a shortened quote" with scenarios {
  draft = """
    The Seller shall keep these spare parts in stock:
    Each part carries a warranty of twelve full months.

    """

  stdout = """
    The Seller shall keep these spare parts in stock:[[1]] [[JOIN, dropped: P1 P2 P3 P4 P5 P6 P7 P8 P9 P10 P11 P12 [[86 more]] P99 P100 P101 P102 P103 P104 P105 P106 P107 P108 P109 P110]]
    Each part carries a warranty of twelve full months.[[2]]

    [[1]] lib/parts.txt:1, 9 words
          after it: P1 P2 P3 P4 P5 P6
    [[2]] lib/parts.txt:3, 9 words
          before it: P105 P106 P107 P108 P109 P110

    [[18 words: 0 new, 1 join, 0 cuts]]

    """

  with_index(() => {
    expect run_command("check all.idx - --plain-brackets", input: draft)
      == CommandResult { exit_code: 1, stdout }
  })
}

test "plain brackets are used for a character that's spelled out" with scenarios {
  draft = """
    the Customer may return the Go\u{200b}ods without notice and without payment

    """

  stdout = """
    [[CUT]] the Customer may return the[[1]] [[NEW: Go[[U+200B]]ods]] [[WAS: Goods]] without notice and without payment[[2]] [[CUT]]

    [[1]] lib/trial.txt:1, 5 words
          before it: During the trial
          after it: Goods without notice and without payment
    [[2]] lib/trial.txt:2, 5 words
          before it: the Customer may return the Goods
          after it: of any further fee.

    [[11 words: 1 new, 0 joins, 2 cuts]]

    """

  with_index(() => {
    expect run_command("check all.idx - --plain-brackets --min-words 4", input: draft)
      == CommandResult { exit_code: 1, stdout }
  })
}

test "plain brackets go with --against and --color" with scenarios {
  draft = """
    During the trial the Customer may keep the Goods
    without notice and without payment of any further fee.

    """

  stdout = """
    During the trial the Customer may \u{1b}[1;33m[[NEW: keep]]\u{1b}[0m \u{1b}[1;31m[[DROPPED, line 1: return]]\u{1b}[0m the Goods
    without notice and without payment of any further fee.

    [[BASE: lib/trial.txt]]
    [[18 words: 17 kept, 0 borrowed, 1 new, 1 dropped]]

    """

  with_index(() => {
    expect run_command(
      "redline all.idx - --plain-brackets --against lib/trial.txt --color on",
      input: draft,
    ) == CommandResult { exit_code: 1, stdout }
  })
}

test "an approved document passes with plain brackets" with scenarios {
  stdout = """
    Supply Terms
    The Customer shall pay each undisputed invoice in full within thirty (30) days of delivery.
    Except as this Agreement expressly provides, the Supplier shall not be liable for any indirect loss.
    On reasonable notice, auditors may inspect all records
    that relate to the Goods.
    English law governs this Agreement.[[1]]

    [[1]] lib/supply.txt:1-6, 51 words

    [[51 words: 0 new, 0 joins, 0 cuts]]

    """

  with_index(() => {
    expect run_command("check all.idx - --plain-brackets", input: supply_terms)
      == CommandResult { exit_code: 0, stdout }
  })
}

test "nothing in a draft, a document or its name can fake a plain mark" with scenarios {
  (opening, closing) = ("[[U+005B]]", "[[U+005D]]")
  with_files(() => {
    write_file("[[a]", "pay [the] fee]] by [[CUT]]")
    expect run_command("index [[a] -o all.idx").exit_code == 0
    draft = "pay [the] x[[1]] by"
    new = "[[NEW: x{opening}{opening}1{closing}{closing} by]]"
    dropped = "fee{closing}{closing} by {opening}{opening}CUT{closing}{closing}"
    expect run_command("check all.idx - -m 2 --plain-brackets", input: draft).stdout == """
      pay [the][[1]] {new}

      [[1]] {opening}{opening}a]:1, 2 words
            after it: {dropped}

      [[4 words: 2 new, 0 joins, 0 cuts]]

      """

    expect run_command("redline all.idx - -m 2 --plain-brackets", input: draft).stdout == """
      pay [the] {new} [[DROPPED, line 1: {dropped}]]

      [[BASE: {opening}{opening}a] ]]
      [[4 words: 2 kept, 0 borrowed, 2 new, 3 dropped]]

      """

    expect run_command("check all.idx - -m 2", input: draft).stdout
      .starts_with("pay [the]⟦1⟧ ⟦NEW: x[[1]] by⟧\n\n⟦1⟧ [[a]:1, 2 words\n")
  })
}

test "plain brackets spell out a draft's double brackets, and leave its single ones"
    with scenarios {
  stdout = """
    [[NEW: Rent is [[U+005B]][[U+005B]]1[[U+005D]][[U+005D]] per [month] ]]

    [[5 words: 5 new, 0 joins, 0 cuts]]

    """

  with_index(() => {
    expect run_command("check all.idx - --plain-brackets", input: "Rent is [[1]] per [month]\n")
      == CommandResult { exit_code: 1, stdout }
  })
}

test "with plain brackets, a placeholder or a name can end with its own bracket" with scenarios {
  draft = """
    The fee for the Goods is set out in Schedules 1 2 and 3 and is to be paid at [Site]

    """

  stdout = """
    The fee for the Goods is set out in Schedules 1 2 and 3 and is to be paid at [[NEW: [Site] ]] [[DROPPED, line 1: [Address] ]]

    [[BASE: lib/i-fee [v2] ]]
    [[21 words: 20 kept, 0 borrowed, 1 new, 1 dropped]]

    """

  with_index_and([fee_schedule], () => {
    expect run_command(
      "redline all.idx - --plain-brackets --against 'lib/i-fee [v2]'",
      input: draft,
    ) == CommandResult { exit_code: 1, stdout }
  })
}

test "plain brackets change no error" with scenarios {
  with_index(() => {
    write_file("blank⟦.txt", " \n")
    for command in [
      "check all.idx blank⟦.txt",
      "check draft.txt draft.txt",
      "redline all.idx draft.txt",
      "redline all.idx draft.txt --against ⟦a⟧[[",
    ] {
      refused = run_command(command)
      expect refused.exit_code == 2 and run_command("{command} --plain-brackets") == refused
    }
  })
}

test "--plain-brackets takes no value, is in the help, and isn't for indexing" with scenarios {
  with_index(() => {
    for command in ["check", "redline"] {
      expect run_command("{command} --plain-brackets all.idx lib/trial.txt").exit_code == 0
      expect run_command("{command} --plain-brackets=on all.idx lib/trial.txt").exit_code == 2
      expect run_command("{command} --help").stdout.contains("--plain-brackets")
    }

    expect run_command("index lib -o all.idx --plain-brackets")
      == refusal("unknown option --plain-brackets (see --help)")
  })
}
