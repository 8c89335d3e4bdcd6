// Replays notices onto a board, and says what became of each.
import ./board { Board, Fault, Route, Wire, paths_decide_nothing }
import ./notice { Flaw, Notice }
import ./order { replay_order }

// `index` is the notice's place in the list that was replayed.
pub data Verdict { index: Size, outcome: Outcome }

pub type Outcome = applied | no_reroutes | rejected(Rejection)

pub type Rejection =
  | faults(List<Fault>)
  | unusable(Flaw)
  | missing_parent(Text)
  | broken_thread  // It answers a notice that couldn't have a turn either.

// The path that a wire was given by the last applied notice that names it.
pub spec fn last_path(wire: Text, verdicts: [Verdict], notices: [Notice]) -> Route? {
  verdict = try verdicts.last()
  if verdict.outcome is :applied
      and notices.get(verdict.index) is some(notice)
      and notice.content is :reroutes(reroutes)
      and reroutes.get(wire) is some(path) {
    return path
  }

  last_path(wire, verdicts[..verdicts.size - 1], notices)
}

// Whether `board` is `first` with the applied notices made in turn, and nothing else changed.
pub spec fn is_replayed(
  board: Board,
  first: Board,
  verdicts: [Verdict],
  notices: [Notice],
) -> Bool {
  board.is_cut_like(first) and every name, wire in first.wires {
    board.wires.get(name)?.path == (last_path(name, verdicts, notices) else wire.path)
  }
}

// What has to become of a notice that has its turn on this board.
pub spec fn is_due(outcome: Outcome, notice: Notice, board: Board) -> Bool {
  match notice.content {
    :no_reroutes | :skipped_reroutes => outcome is :no_reroutes
    :unusable(flaw) => outcome is :rejected(:unusable(given)) and given == flaw
    :reroutes(reroutes) => if board.allows_all(reroutes) {
      outcome is :applied
    } else {
      outcome is :rejected(:faults(faults))
        and not faults.is_empty()
        and board.has_faults(faults, reroutes)
    }
  }
}

pub spec fn is_archived(id: Text, notices: [Notice]) -> Bool {
  any notice in notices { notice.id == id }
}

// What has to become of a notice that gets no turn.
pub spec fn is_due_without_turn(outcome: Outcome, notice: Notice, notices: [Notice]) -> Bool {
  if notice.content is :no_reroutes { return outcome is :no_reroutes }
  match outcome {
    :rejected(:missing_parent(id)) => notice.parent_ids.has(id) and not is_archived(id, notices)
    :rejected(:broken_thread) => every id in notice.parent_ids { is_archived(id, notices) }
    else => false
  }
}

fn take_turn(edit board: Board, notice: Notice) -> Outcome {
  claim is_due(result, notice, old board)
  claim if result is :applied and notice.content is :reroutes(reroutes) {
    board.is_rerouted(old board, reroutes)
  } else {
    identical(board, old board)
  }

  match notice.content {
    :no_reroutes | :skipped_reroutes => :no_reroutes
    :unusable(flaw) => :rejected(:unusable(flaw))
    :reroutes(reroutes) => {
      faults = board.reroute(reroutes)
      if faults.is_empty() { :applied } else { :rejected(:faults(faults)) }
    }
  }
}

fn outcome_without_turn(notice: Notice, archived_ids: Set<Text>) -> Outcome {
  if notice.content is :no_reroutes { return :no_reroutes }
  missing = notice.parent_ids.first_where(id => not archived_ids.has(id))
  :rejected(if missing is some(id) { :missing_parent(id) } else { :broken_thread })
}

// Returns a verdict for each notice, in the order of their turns. Those that got none come last.
pub fn replay(edit board: Board, notices: [Notice]) -> List<Verdict> {
  claim every turn, index in replay_order(notices) { result.get(turn)?.index == index }

  // No notice goes missing, or has two verdicts.
  claim every verdict in result { verdict.index < notices.size }
  claim every index in 0..notices.size { result.count(verdict => verdict.index == index) == 1 }

  // Each gets the right one. It's judged by the board's pegs and cuts, which no turn changes.
  claim every turn, verdict in result {
    if turn < replay_order(notices).size {
      is_due(verdict.outcome, notices[verdict.index], old board)
    } else {
      is_due_without_turn(verdict.outcome, notices[verdict.index], notices)
    }
  }

  // A reply is never applied before its parent has been judged.
  claim every turn, verdict in result {
    if verdict.outcome is :applied {
      verdict.index < notices.size and every parent in notices[verdict.index].parent_ids {
        any earlier in result[..turn] {
          earlier.index < notices.size and notices[earlier.index].id == parent
        }
      }
    }
  }

  // Only the applied notices change the board, and each wire ends where the last of them put it.
  claim is_replayed(board, old board, result, notices)

  turns = replay_order(notices)
  var verdicts = List<Verdict>()
  for turn, index in turns {
    invariant verdicts.size == turn
    invariant every at in 0..turn { verdicts[at].index == turns[at] }
    invariant every at in 0..turn { is_due(verdicts[at].outcome, notices[turns[at]], old board) }
    invariant every i in 0..notices.size {
      verdicts.count(verdict => verdict.index == i) == turns[..turn].count_of(i)
    }

    invariant is_replayed(board, old board, verdicts, notices)

    spec before = board
    outcome = take_turn(edit board, notices[index])
    proof same_is_due(outcome, notices[index], before, old board)
    verdicts.push(Verdict { index, outcome })
  }

  replayed = Set.of(turns)
  archived_ids = Set.of(notices.filter_map(notice => notice.id))
  prove every id: Text { archived_ids.has(id) == is_archived(id, notices) }
  spec judged = verdicts
  for index, notice in notices {
    invariant judged.is_prefix_of(verdicts)
    invariant every at in judged.size..verdicts.size {
      verdicts[at].index < notices.size
        and is_due_without_turn(verdicts[at].outcome, notices[verdicts[at].index], notices)
    }

    invariant every i in 0..notices.size {
      verdicts.count(verdict => verdict.index == i) == if i < index or turns.has(i) { 1 } else { 0 }
    }

    invariant is_replayed(board, old board, verdicts, notices)

    if not replayed.has(index) {
      verdicts.push(Verdict { index, outcome: outcome_without_turn(notice, archived_ids) })
    }
  }

  verdicts
}

proof fn same_is_due(outcome: Outcome, notice: Notice, board: Board, first: Board) {
  require board.is_cut_like(first), is_due(outcome, notice, board)
  claim is_due(outcome, notice, first)

  if notice.content is :reroutes(reroutes) {
    paths_decide_nothing(
      board,
      first,
      reroutes,
      if outcome is :rejected(:faults(faults)) { faults } else { [] },
    )
  }
}
