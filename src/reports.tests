import ./board { Wire }
import ./replay { Effects, Rejection }
import ./samples { route, sample_board, sample_pegs }

expect csv.rows(cut_sheet(sample_board(), sample_board(), [], []), ',') == [
  ["wire", "cut_mm", "tolerance_mm", "routed_mm", "path", "change", "old_cut_mm", "notice"],
  ["W1", "700.000", "50.000", "700.000", "A B C", "", "", ""],
  ["W2", "400.000", "100.000", "400.000", "A B", "", "", ""],
]

expect describe(Fault { wire: "W1", reason: :too_long(500_000.001, 500) })
  == "wire W1 is 500.001 mm, over its maximum of 500.000"

expect describe(Fault { wire: "W1", reason: :too_short(499_999.999, 500) })
  == "wire W1 is 499.999 mm, under its minimum of 500.000"

test "a spreadsheet can't run a wire's name as a formula, or change it as a number" {
  name = each("=1+1", "3-4", "007")
  wire = Wire { cut: 400, tolerance: 0, path: route("A B") }
  board = Board(sample_pegs(), Map.of_pairs([(Text(name), wire)]))
  expect csv.rows(cut_sheet(board, board, [], []), ',')[1][0] == "'{name}"
}

fn sample_notice(subject: Str) -> Notice {
  Notice {
    number: 4,
    id: "a@shop",
    parent_ids: [],
    role: :fresh,
    sent: Moment.epoch(),
    sender: "Ann",
    subject,
    content: :no_changes,
  }
}

test "a rejected notice has a row for each wire at fault" {
  faults: List<Fault> = [
    Fault { wire: "W1", reason: :too_long(700_000, 500) },
    Fault { wire: "W2", reason: :unknown_peg("Z") },
  ]
  verdicts = [
    Verdict { index: 0, outcome: :applied(Effects {}) },
    Verdict { index: 1, outcome: :rejected(:faults(faults)) },
  ]
  rows = csv.rows(rejections(verdicts, [sample_notice("Good"), sample_notice("Bad")]), ',')
  expect rows.map(row => row.join("|")) == [
    "message|message_id|sent|from|subject|wire|length_mm|reason",
    "4|a@shop|1970-01-01T00:00:00.000Z|Ann|Bad|W1|700.000|wire W1 is 700.000 mm, over its maximum of 500.000",
    "4|a@shop|1970-01-01T00:00:00.000Z|Ann|Bad|W2||wire W2 runs through peg Z, which isn't on the board",
  ]
}

test "any rejection is listed, whatever its subject holds" (rejection: Rejection, subject: Text) {
  verdicts = [Verdict { index: 0, outcome: :rejected(rejection) }]
  row_count = if rejection is :faults(faults) { faults.size } else { 1 }
  expect csv.rows(rejections(verdicts, [sample_notice(subject)]), ',').size == 1 + row_count
  expect summary(verdicts, [sample_notice(subject)]).lines().size == 2 + row_count
}

test "a subject can't forge a line or drive the terminal" {
  text = summary(
    [Verdict { index: 0, outcome: :applied(Effects {}) }],
    [sample_notice("a\nb\r\u{1b}[2J")],
  )
  expect text.count("\n") == 2 and not text.contains("\r") and not text.contains("\u{1b}")
}
