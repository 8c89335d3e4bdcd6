import ./notice_text { Request }
import ./samples { reroutes, route, sample_board }

// A notice's id is its number.
fn notice_of(number: Int, day: Int, parent: Int?, paths: [(Str, Str)]) -> Notice {
  Notice {
    number,
    id: "{number}",
    parent_ids: if parent is some(id) { ["{id}"] } else { [] },
    role: if parent is none { :fresh } else { :reply },
    sent: Moment.epoch() + 24h * day,
    sender: "",
    subject: "",
    content: if paths.is_empty() {
      :no_reroutes
    } else {
      :request(Request { changes: reroutes(paths) })
    },
  }
}

test "an amendment wins, though its sender's clock was behind, and prose comes between" {
  var board = sample_board()
  verdicts = replay(edit board, [
    notice_of(1, 1, 2, [("W2", "D C")]),
    notice_of(2, 6, 3, []),
    notice_of(3, 5, none, [("W1", "A D C"), ("W2", "A C")]),
  ])
  expect verdicts.map(verdict => (verdict.index, verdict.outcome)) == [
    (2, :applied(Effects { altered: ["W1", "W2"] })),
    (1, :no_reroutes),
    (0, :applied(Effects { altered: ["W2"] })),
  ]
  expect board.wires["W1"].path == route("A D C") and board.wires["W2"].path == route("D C")
}

test "a correction is applied without the rest of the notice that was rejected" {
  var board = sample_board()
  verdicts = replay(edit board, [
    notice_of(1, 1, none, [("W1", "A D C"), ("W2", "A B C")]),
    notice_of(2, 2, 1, [("W2", "A C")]),
  ])
  expect verdicts[0].outcome is :rejected(:faults(_)) and verdicts[1].outcome is :applied(_)
  expect board.wires["W1"].path == route("A B C") and board.wires["W2"].path == route("A C")
}

test "nothing is applied below a missing notice" {
  var board = sample_board()
  verdicts = replay(edit board, [
    notice_of(1, 1, 9, [("W2", "A C")]),
    notice_of(2, 2, 1, []),
    notice_of(3, 3, 2, [("W2", "A D")]),
  ])
  expect verdicts.map(verdict => verdict.outcome)
    == [:rejected(:missing_parent("9")), :no_reroutes, :rejected(:broken_thread)]
  expect board == sample_board()
}
