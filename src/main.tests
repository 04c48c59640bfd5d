// The tests in commands/ run the real main on a simulated machine. This sets that up, with one
// library of agreements for them all.
import server/scenarios { CommandResult, run_command, write_file }

pub const nda_terms = """
  Mutual Confidentiality Terms
  Each party agrees that confidential information it receives will not be disclosed to any third party without consent.
  These duties last for five years.

  """

const slow_terms = """
  The Customer shall pay each undisputed invoice in full within sixty (60) days of delivery.

  """

pub const supply_terms = """
  Supply Terms
  The Customer shall pay each undisputed invoice in full within thirty (30) days of delivery.
  Except as this Agreement expressly provides, the Supplier shall not be liable for any indirect loss.
  On reasonable notice, auditors may inspect all records
  that relate to the Goods.
  English law governs this Agreement.

  """

const trial_terms = """
  During the trial the Customer may return the Goods
  without notice and without payment of any further fee.

  """

const law = "This Agreement is governed by the laws of England.\n"

pub fn part_numbers(count: Size) -> Text { List.filled_by(count, i => "P{i + 1}").join(" ") }

const parts_terms = """
  The Seller shall keep these spare parts in stock:
  {part_numbers(110)}
  Each part carries a warranty of twelve full months.

  """

// These two are only in the library of a test that adds them.
pub const lease: (Str, Str) = (
  "lib/lease.txt",
  "The Tenant shall keep the premises clean and in good repair at all times.\r\nThe Landlord may enter the premises on two days' written notice to inspect them.\r\n",
)

pub const fee_schedule: (Str, Str) = (
  "lib/i-fee [v2]",
  "The fee for the Goods is set out in Schedules 1 2 and 3 and is to be paid at [Address]\n",
)

// The machine has the library in lib/, and a draft that shares nothing with it.
pub fn with_files(scene: fn()) {
  files: List<(Str, [u8])> = [
    ("lib/.old/law.txt", "withdrawn"),
    ("lib/general/.law.txt.swp", "unfinished"),
    ("lib/general/law.txt", law),
    ("lib/nda.txt", nda_terms),
    ("lib/parts.txt", parts_terms),
    ("lib/slow.txt", slow_terms),
    ("lib/supply.txt", supply_terms),
    ("lib/trial.txt", trial_terms),
    ("draft.txt", "A draft that took a week to write."),
  ]

  scenarios.run(main, autostart: false, files: files, scene)
}

// The library has been indexed too, as all.idx.
pub fn with_index(scene: fn()) { with_index_and([], scene) }

// A test that turns on some particular documents adds them to the library first.
pub fn with_index_and(added: [(Str, Str)], scene: fn()) {
  with_files(() => {
    for (name, contents) in added { write_file(name, contents) }
    expect run_command("index lib -o all.idx").exit_code == 0
    scene()
  })
}

pub fn refusal(message: Str) -> CommandResult {
  CommandResult { exit_code: 2, stderr: "unfamiliar: {message}\n" }
}
