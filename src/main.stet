// The command. It reads and writes the files, and leaves every decision to the other modules.
import cli
import file_trees
import io
import json
import system
import ./board { Board, Faults }
import ./board_file
import ./reports

// Writes a board and its cut sheet.
data Options {
  board: cli.File,  // the current board, as JSON
  out: cli.File,    // a new folder for the results
}

Options is cli.Cli { board as "BOARD", out as "-o --out FOLDER" }

// Each holds the message for the user.
type Failure = bad_input(Text) | not_saved(Text)

fn read_board(path: Path) -> Board {
  board_file.decode(io.read(path)) catch e {
    fail Failure.bad_input(match e {
      io.Error(reason) => "can't read the board: {reason}"
      json.Error(reason) => "the board is malformed: {reason}"
      Faults(faults) => "the board is already wrong: {faults.all.map(reports.describe).join("; ")}"
    })
  }
}

// The folder appears whole or not at all, so a cut sheet is never beside another run's board.
fn save_results(folder: Path, files: [(Str, Text)]) {
  options = system.TreeOptions {
    max_total_bytes: system.no_limit,
    mode: 0o666,
    allow_empty_target: true,
  }

  file_trees.save_tree_with(folder, options, tree => {
    for (name, contents) in files { tree.add_file(name, fill: add => add(contents)) }
  }) catch e {
    fail Failure.not_saved("can't save the results: {e.operator_message()}")
  }
}

fn run(options: Options) -> u8 {
  board = read_board(options.board.path())
  save_results(options.out.path(), [
    ("board.json", board_file.encode(board)),
    ("cut-sheet.csv", reports.cut_sheet(board)),
  ])
  0
}

fn report_error(exit_code: u8, message: Str) -> u8 {
  io.report(exit_code, "replay-notices: {system.unquoted_line(message)}")
}

fn main() -> u8 {
  options = cli.read<Options>("replay-notices") catch e { return cli.report(e) }
  run(options) catch failure {
    match failure {
      :bad_input(message) => report_error(2, message)
      :not_saved(message) => report_error(3, message)
    }
  }
}
