// The command. It reads and writes the files, and leaves every decision to the other modules.
import cli
import file_trees
import io
import json
import system
import time
import ./archive
import ./board { Board, Faults }
import ./board_file
import ./notice { Notice, may_change_board }
import ./replay { replay }
import ./replay_terms { is_replayed }
import ./reports

// Replays emailed change notices onto a routed board. Exits with 1 if any notice is rejected.
data Options {
  board: cli.File,         // the current board, as JSON
  archive: cli.File,       // the notices, as an mbox file
  out: cli.File,           // a new folder for board.json, cut-sheet.csv and rejected.csv
  until: time.Timestamp?,  // hold messages dated after this, such as 2027-01-05T17:00:00+01:00
}

Options is cli.Cli {
  board as "BOARD", archive as "ARCHIVE", out as "-o --out FOLDER", until as "--until TIME"
}

// Each holds the message for the user.
type Failure = bad_input(Text) | write_failed(Text)

// Nothing is written but the results, and `run` says what goes in them.
claim never uses files except [io.read, io.reader, io.Reader.next, save_results]
claim never uses save_results except [run]

fn read_board(path: Path) -> Board {
  claim if succeeds {
    last board_file.decode returned board and identical(result, board)
  }

  board_file.decode(io.read(path)) catch e {
    fail Failure.bad_input(match e {
      io.Error(reason) => "can't read the board: {reason}"
      json.Error(reason) => "the board is malformed: {reason}"
      Faults(faults) => "the board is already wrong: {faults.all.map(reports.describe).join("; ")}"
    })
  }
}

fn read_archive(path: Path) -> List<Notice> {
  claim if succeeds {
    last archive.read_notices returned notices and identical(result, notices)
  }

  {
    var file = io.reader(path)
    archive.read_notices(() => file.next())
  } catch e {
    fail Failure.bad_input("can't read the archive: {e}")
  }
}

// The folder appears whole or not at all, so a cut sheet is never beside another run's board.
fn save_results(folder: Path, files: [(Str, Text)]) {
  options = system.TreeOptions {
    max_total_bytes: system.no_limit,
    mode: 0o666,
    allow_empty_target: true,
  }

  file_trees.save_tree_with(folder, options, tree => {
    for (name, contents) in files { tree.add_file(name, fill: add => add(contents)) }
  }) catch e {
    fail Failure.write_failed("can't save the results: {e.operator_message()}")
  }
}

fn run(options: Options) -> u8 {
  // What was read is replayed once, and the three files are made from what that leaves.
  claim before replay(board, notices, cut_off) {
    replay never called
      and cut_off == options.until?.moment()
      and (last read_board returned first and identical(board, first))
      and (last read_archive returned archived and identical(notices, archived))
  }

  claim before board_file.encode(board) {
    last read_board returned first
      and last read_archive returned notices
      and last replay returned verdicts
      and is_replayed(board, first, verdicts, notices)
  }

  claim before reports.cut_sheet(board, given, verdicts, notices) {
    (any board_file.encode(saved) returned _ { identical(board, saved) })
      and (last read_board returned first and identical(given, first))
      and (last replay returned judged and identical(verdicts, judged))
      and (last read_archive returned archived and identical(notices, archived))
  }

  claim before reports.rejections(verdicts, notices) {
    (last replay returned given and identical(verdicts, given))
      and (last read_archive returned archived and identical(notices, archived))
  }

  claim before save_results(_, files) {
    last board_file.encode returned board
      and last reports.cut_sheet returned cut_sheet
      and last reports.rejections returned rejections
      and files
        == [("board.json", board), ("cut-sheet.csv", cut_sheet), ("rejected.csv", rejections)]
  }

  // No forward or automatic reply is applied, or has its changes taken over.
  claim before save_results(_, _) {
    last read_archive returned notices
      and last replay returned verdicts
      and every verdict in verdicts {
        if verdict.outcome is :applied(_) or verdict.takeover is not none {
          may_change_board(notices[verdict.index])
            and may_change_board(notices[verdict.takeover?.from else verdict.index])
        }
      }
  }

  // The exit code says whether anything was rejected.
  claim if succeeds {
    save_results returned _
      and last replay returned verdicts
      and result == if any verdict in verdicts { verdict.outcome is :rejected(_) } { 1 } else { 0 }
  }

  given_board = read_board(options.board.path())
  notices = read_archive(options.archive.path())
  var board = copy given_board
  until = options.until?.moment()
  verdicts = replay(edit board, notices, until)
  save_results(options.out.path(), [
    ("board.json", board_file.encode(board)),
    ("cut-sheet.csv", reports.cut_sheet(board, given_board, verdicts, notices)),
    ("rejected.csv", reports.rejections(verdicts, notices)),
  ])
  io.with_stdout(add => add(reports.summary(verdicts, notices, until))) catch e {
    fail Failure.write_failed("the results are saved, but the summary was lost: {e}")
  }

  if verdicts.any(verdict => verdict.outcome is :rejected(_)) { 1 } else { 0 }
}

fn report_error(exit_code: u8, message: Str) -> u8 {
  io.report(exit_code, "replay-notices: {system.unquoted_line(message)}")
}

pub fn main() -> u8 {
  claim if run called { (result == 0) == (run returned 0) }

  options = cli.read<Options>("replay-notices") catch e { return cli.report(e) }
  run(options) catch failure {
    match failure {
      :bad_input(message) => report_error(2, message)
      :write_failed(message) => report_error(3, message)
    }
  }
}
