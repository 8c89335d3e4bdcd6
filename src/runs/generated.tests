// Runs on generated archives, which are compared with the model or with each other.
import csv
import server/scenarios { CommandResult, read_file, run_command, write_file }
import ../generators/archives { Few, Mail, Peg, Recut, Run, Step }
import ../model
import ./helpers { command, saved_rows, saved_text, with_board }

fn expect_like_model(mails: [Mail], until: Few? = none) {
  messages = archives.messages(mails)
  expected = model.expected(messages, until)
  first_command = until.map(hour => "{command} {archives.until_option(hour)}") else Text(command)
  with_board(archives.board_json(), () => {
    write_file("notices.mbox", archives.mbox(messages))
    exit_code: u8 = if expected.rejected.is_empty() { 0 } else { 1 }
    expect run_command(first_command) == CommandResult { exit_code, stdout: expected.summary }
    expect saved_rows("cut-sheet.csv") == expected.cut_sheet
    expect saved_rows("rejected.csv") == expected.rejected

    // The board that was saved is the one on the cut sheet.
    write_file("empty.mbox", "")
    _ = run_command("new/board.json empty.mbox --out same")
    expect csv.rows(read_file("same/cut-sheet.csv") else "", ',')[1..].map(row => row.join("|"))
      == csv.rows(saved_text("cut-sheet.csv"), ',')[1..].map(row => row[..5].join("|") + "|||")

    // Only an archive that has a recut or a held message may change the board the second time.
    second_summary = model.second_summary(messages, until)
    expect run_command("new/board.json notices.mbox --out again").stdout == second_summary
    if expected.summary.contains("held         #") { return }
    if "{expected.summary}{second_summary}".contains("is now cut to") { return }
    expect read_file("again/board.json") == saved_text("board.json")
  })
}

// Each message's lines in a summary, with its number.
fn entries_of(summary: Str) -> List<(Int, Text)> {
  var entries = List<(Int, Text)>()
  lines = summary.lines()
  for line in lines[..lines.size - 1] {
    if line.starts_with(" ") {
      entries[entries.size - 1].1.add(line)
    } else {
      number = line.cut('#').1?.cut(' ').0.to_int() else panic("a message has no number")
      entries.push((number, Text(line)))
    }
  }

  entries
}

test "matches a simple model" (mails: List<Mail>) with scenarios { expect_like_model(mails) }

test "matches the model with no recuts, and a second replay changes nothing" (mails: List<Mail>)
    with scenarios {
  expect_like_model(mails.map(drawn_mail => Mail {
    ..drawn_mail,
    recut_above: none,
    recut_below: none,
  }))
}

test "matches the model on a thread of resubmits" (
  first: (Run?, Run, Recut?),
  steps: List<(Step, Few, Few?)>,
) with scenarios {
  expect_like_model(
    archives.thread_of([(Step.notice(first.0, first.1, first.2), Few(1), none)] + steps)
  )
}

test "matches the model on every path of two or three pegs" with scenarios {
  from = each(Peg.all)
  var mails = List<Mail>()
  for to in Peg.all {
    for via in [none] + Peg.all.map(peg => some(peg)) {
      run = Run { from, via, to }
      mails.push(Mail { w1: run })
      mails.push(Mail { w2: run })
    }
  }

  expect_like_model(mails)
}

test "matches the model with a cut-off" (mails: List<Mail>, until: Few) with scenarios {
  expect_like_model(mails, until)
}

test "matches the model on a thread that crosses the cut-off" (
  steps: List<(Step, Few, Few?)>,
  until: Few,
) with scenarios {
  expect_like_model(archives.thread_of(steps), until)
}

test "a cut-off shows each message once, and alters nothing about those that it doesn't hold" (
  steps: List<(Step, Few, Few?)>,
  others: List<Mail>,
  until: Few,
) with scenarios {
  with_board(archives.board_json(), () => {
    write_file("notices.mbox", archives.mbox(archives.messages(archives.thread_of(steps) + others)))
    whole = entries_of(run_command("board.json notices.mbox --out whole").stdout)
    stopped = entries_of(run_command("{command} {archives.until_option(until)}").stdout)
    held = whole
      .map(entry => (entry.0, "held         #{entry.0} ECN"))
      .filter(entry => stopped.has(entry))
      .sorted()
    expect stopped == whole.filter(entry => not held.any(other => other.0 == entry.0)) + held
  })
}
