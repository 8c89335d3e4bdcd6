// These tests run the real main on a simulated machine.
import server/scenarios {
  CommandResult, check_all_or_nothing, check_concurrent, read_file, run_command, write_file,
}
import ./samples { sample_board }

fn with_tool(scene: fn()) {
  scenarios.run(
    main,
    autostart: false,
    files: [("board.json", board_file.encode(sample_board()))],
    scene,
  )
}

const command = "board.json --out new"

test "the board and its cut sheet are written" with scenarios {
  with_tool(() => {
    expect run_command(command) == CommandResult {}
    expect read_file("new/board.json") == read_file("board.json")
    expect read_file("new/cut-sheet.csv") == reports.cut_sheet(sample_board())
  })
}

test "a bad board stops the run, and nothing is written" with scenarios {
  (good, bad, message) = each(
    ("700.000", "800", "is already wrong: wire W1 is 700.000 mm, under its minimum of 750.000"),
    ("700.000", "-1", `is malformed: "wires.*.cut, line 26": must be 0 to 1000000000`),
  )
  with_tool(() => {
    write_file("board.json", board_file.encode(sample_board()).replace(good, bad))
    expect run_command(command)
      == CommandResult { exit_code: 2, stderr: "replay-notices: the board {message}\n" }
    expect read_file("new/board.json") is none
  })
}

test "an earlier run's results are never overwritten" with scenarios {
  with_tool(() => {
    write_file("new/board.json", "earlier")
    expect run_command(command) == CommandResult {
      exit_code: 3,
      stderr: "replay-notices: can't save the results: new: it already exists\n",
    }

    expect read_file("new/board.json") == "earlier"
    expect read_file("new/cut-sheet.csv") is none
  })
}

test "whatever fails, the results appear together or not at all" with scenarios {
  with_tool(() => check_all_or_nothing(command))
}

test "two runs into one folder act as if one ran after the other" with scenarios {
  with_tool(() => check_concurrent(command, command, busy: ["busy"]))
}
