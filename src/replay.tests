import ./notice_text { Request }
import ./samples { reroutes, route, sample_board }

// A notice's id is its number.
fn notice_of(number: Int, day: Int, parent: Int?, paths: [(Str, Str)]) -> Notice {
  Notice {
    number,
    id: "{number}",
    parent_ids: if parent is some(id) { ["{id}"] } else { [] },
    role: if parent is none { :fresh } else { :reply },
    sent: Moment.epoch() + 24h * day,
    sender: "",
    subject: "",
    content: if paths.is_empty() {
      :no_changes
    } else {
      :request(Request { changes: reroutes(paths) })
    },
  }
}

test "an amendment wins, though its sender's clock was behind, and prose comes between" {
  var board = sample_board()
  verdicts = replay(edit board, [
    notice_of(1, 1, 2, [("W2", "D C")]),
    notice_of(2, 6, 3, []),
    notice_of(3, 5, none, [("W1", "A D C"), ("W2", "A C")]),
  ])
  expect verdicts.map(verdict => (verdict.index, verdict.outcome)) == [
    (2, :applied(Effects { altered: ["W1", "W2"] })),
    (1, :no_changes),
    (0, :applied(Effects { altered: ["W2"] })),
  ]
  expect board.wires["W1"].path == route("A D C") and board.wires["W2"].path == route("D C")
}

test "a correction is applied without the rest of the notice that was rejected" {
  var board = sample_board()
  verdicts = replay(edit board, [
    notice_of(1, 1, none, [("W1", "A D C"), ("W2", "A B C")]),
    notice_of(2, 2, 1, [("W2", "A C")]),
  ])
  expect verdicts[0].outcome is :rejected(:faults(_)) and verdicts[1].outcome is :applied(_)
  expect board.wires["W1"].path == route("A B C") and board.wires["W2"].path == route("A C")
}

test "nothing is applied below a missing notice" {
  var board = sample_board()
  verdicts = replay(edit board, [
    notice_of(1, 1, 9, [("W2", "A C")]),
    notice_of(2, 2, 1, []),
    notice_of(3, 3, 2, [("W2", "A D")]),
  ])
  expect verdicts.map(verdict => verdict.outcome)
    == [:rejected(:missing_parent("9")), :no_changes, :rejected(:broken_thread)]
  expect board == sample_board()
}

// Each notice's index and outcome, if the cut-off is on this day.
fn outcomes_until(day: Int, edit board: Board, notices: [Notice]) -> List<(Size, Outcome)> {
  replay(edit board, notices, Moment.epoch() + 24h * day)
    .map(verdict => (verdict.index, verdict.outcome))
}

test "a message that's dated after the cut-off is held, even if its parent is missing" {
  var board = sample_board()
  outcomes = outcomes_until(2, edit board, [
    notice_of(1, 3, none, [("W1", "A D C")]),
    notice_of(2, 2, none, [("W2", "A C")]),
    notice_of(3, 4, 9, [("W1", "A D C")]),
    notice_of(4, 5, none, []),
  ])
  expect outcomes
    == [(1, :applied(Effects { altered: ["W2"] })), (0, :held), (3, :held), (2, :held)]
  expect board.wires["W1"].path == route("A B C") and board.wires["W2"].path == route("A C")
}

test "an amendment whose sender's clock was behind is held with the notice above it" {
  var board = sample_board()
  outcomes = outcomes_until(4, edit board, [
    notice_of(1, 5, none, [("W1", "A D C")]),
    notice_of(2, 1, 1, [("W2", "D C")]),
    notice_of(3, 2, 1, []),
    notice_of(4, 3, 3, [("W2", "A C")]),
  ])
  expect outcomes == [(0, :held), (1, :held), (2, :no_changes), (3, :held)]
  expect board == sample_board()
}
