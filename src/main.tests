// Whole runs that test the command itself: its inputs, its exit codes and its saving. Those for
// each rule of the replay are in runs/.
import server/scenarios {
  CommandResult, check_all_or_nothing, check_concurrent, read_file, run_command, write_file,
}
import ./sample_mail { email }
import ./samples { route, sample_board }
import ./runs/helpers {
  command, example_board, reroute_power, run_on, saved_rows, saved_text, two_wires, with_board,
}

const example_archive: [u8] = embed "../example/notices.mbox"

fn good_notice() -> Text { email("a", 1, reroute_power) }

test "the example" with scenarios {
  with_board(example_board, () => {
    write_file("notices.mbox", example_archive)
    stdout = """
      applied      #2 ECN 101: clear the bracket
      applied      #1 Re: ECN 101: clear the bracket
      REJECTED     #3 ECN 102: bundle through P3
                     wire POWER is 503.592 mm, under its minimum of 695.000
      no reroutes  #4 Re: ECN 102: bundle through P3
      2 applied, 1 rejected, 1 with no reroutes

      """
    expect run_command(command) == CommandResult { exit_code: 1, stdout }
    expect saved_rows("cut-sheet.csv") == [
      "POWER|700.000|5.000|700.000|J1 P2 J2|rerouted|700.000|#2 ECN 101: clear the bracket",
      "GROUND|700.000|5.000|700.000|J1 P1 J2|||",
      "SENSE|502.500|2.500|500.000|J1 J2|||",
    ]
    expect saved_rows("rejected.csv") == [
      "3|102@shop.example|2027-01-06T09:00:00.000Z|Cy <cy@shop.example>|ECN 102: bundle through P3"
        + "|POWER|503.592|wire POWER is 503.592 mm, under its minimum of 695.000",
    ]
    expect board_file.decode(saved_text("board.json")).wires["POWER"].path == route("J1 P2 J2")
  })
}

test "a run that rejects nothing exits with 0, and leaves its input alone" with scenarios {
  with_board(two_wires, () => {
    expect run_on([good_notice()]) == CommandResult {
      stdout: "applied      #1 ECN a\n1 applied, 0 rejected, 0 with no reroutes\n",
    }

    expect saved_rows("rejected.csv").is_empty()
    expect read_file("board.json") == two_wires
  })
}

test "an archive that can't be read stops the run, and nothing is written" with scenarios {
  with_board(two_wires, () => {
    result = run_command("board.json {each("board.json", "missing")} --out new")
    expect result.exit_code == 2
    expect result.stderr.starts_with("replay-notices: can't read the archive: ")
    expect read_file("new/board.json") is none
  })
}

test "a bad board stops the run, and nothing is written" with scenarios {
  (good, bad, message) = each(
    ("700.000", "800", "is already wrong: wire W1 is 700.000 mm, under its minimum of 750.000"),
    ("700.000", "-1", `is malformed: "wires.*.cut, line 26": must be 0 to 1000000000`),
  )
  with_board(board_file.encode(sample_board()).replace(good, bad), () => {
    expect run_on([good_notice()])
      == CommandResult { exit_code: 2, stderr: "replay-notices: the board {message}\n" }
    expect read_file("new/board.json") is none
  })
}

test "a board that's out of tolerance stops the run, though a notice would mend it" with scenarios {
  with_board(two_wires.replace(`"POWER": {"cut": 700`, `"POWER": {"cut": 800`), () => {
    result = run_on([email("1", 1, "Recut POWER: 700")])
    expect result.exit_code == 2 and result.stdout == "" and result.stderr.contains("POWER")
    expect read_file("new/board.json") is none
  })
}

test "an earlier run's results are never overwritten" with scenarios {
  with_board(two_wires, () => {
    write_file("new/board.json", "earlier")
    expect run_on([good_notice()]) == CommandResult {
      exit_code: 3,
      stderr: "replay-notices: can't save the results: new: it already exists\n",
    }

    expect read_file("new/board.json") == "earlier"
    expect read_file("new/cut-sheet.csv") is none
  })
}

test "a second run into the same folder leaves the first one's results alone" with scenarios {
  names = ["board.json", "cut-sheet.csv", "rejected.csv"]
  with_board(two_wires, () => {
    _ = run_on([good_notice()])
    first = names.map(name => saved_text(name))
    result = run_on([email("b", 2, "Recut POWER: 702\nReroute GROUND: J1")])
    expect result.exit_code == 3 and result.stdout == "" and result.stderr.contains("exists")
    expect names.map(name => saved_text(name)) == first
  })
}

test "whatever fails, the results appear together or not at all" with scenarios {
  with_board(two_wires, () => {
    write_file("notices.mbox", good_notice())
    check_all_or_nothing(command)
  })
}

test "two runs into one folder act as if one ran after the other" with scenarios {
  with_board(two_wires, () => {
    write_file("notices.mbox", good_notice())
    check_concurrent(command, command, busy: ["busy"])
  })
}
