// Replays notices onto a board, and says what became of each.
import ./board { Board, Fault }
import ./notice { Flaw, Notice }
import ./order { replay_order }

// `index` is the notice's place in the list that was replayed.
pub data Verdict { index: Size, outcome: Outcome }

pub type Outcome = applied | no_reroutes | rejected(Rejection)

pub type Rejection =
  | faults(List<Fault>)
  | unusable(Flaw)
  | missing_parent(Text)
  | broken_thread  // It answers a notice that couldn't have a turn either.

pub spec fn moves(verdict: Verdict, wire: Text, notices: [Notice]) -> Bool {
  verdict.outcome is :applied
    and notices.get(verdict.index) is some(notice)
    and notice.content is :reroutes(reroutes)
    and reroutes.has(wire)
}

// What has to become of a notice that has its turn on this board.
pub spec fn is_due(outcome: Outcome, notice: Notice, board: Board) -> Bool {
  match notice.content {
    :no_reroutes => outcome is :no_reroutes
    :unusable(flaw) => outcome is :rejected(:unusable(given)) and given == flaw
    :reroutes(reroutes) => if board.allows_all(reroutes) {
      outcome is :applied
    } else {
      outcome is :rejected(:faults(faults))
        and not faults.is_empty()
        and board.has_faults(faults, reroutes)
    }
  }
}

fn take_turn(edit board: Board, notice: Notice) -> Outcome {
  claim is_due(result, notice, old board)
  claim if result is :applied and notice.content is :reroutes(reroutes) {
    board.is_rerouted(old board, reroutes)
  } else {
    identical(board, old board)
  }

  match notice.content {
    :no_reroutes => :no_reroutes
    :unusable(flaw) => :rejected(:unusable(flaw))
    :reroutes(reroutes) => {
      faults = board.reroute(reroutes)
      if faults.is_empty() { :applied } else { :rejected(:faults(faults)) }
    }
  }
}

fn outcome_without_turn(notice: Notice, archived_ids: Set<Text>) -> Outcome {
  if notice.content is :no_reroutes { return :no_reroutes }
  missing = notice.parent_ids.first_where(id => not archived_ids.has(id))
  :rejected(if missing is some(id) { :missing_parent(id) } else { :broken_thread })
}

// Returns a verdict for each notice, in the order of their turns. Those that got none come last.
pub fn replay(edit board: Board, notices: [Notice]) -> List<Verdict> {
  claim every turn, index in replay_order(notices) { result.get(turn)?.index == index }

  // No notice goes missing.
  claim every index in 0..notices.size {
    any verdict in result { verdict.index == index }
  }

  // A reply is never applied before its parent has been judged.
  claim every turn, verdict in result {
    if verdict.outcome is :applied {
      verdict.index < notices.size and every parent in notices[verdict.index].parent_ids {
        any earlier in result[..turn] {
          earlier.index < notices.size and notices[earlier.index].id == parent
        }
      }
    }
  }

  // A wire never changes unless a notice that was applied names it.
  claim every name: Text {
    board.wires.get(name) == (old board).wires.get(name)
      or any verdict in result { moves(verdict, name, notices) }
  }

  turns = replay_order(notices)
  var verdicts = List<Verdict>()
  for turn, index in turns {
    invariant verdicts.size == turn
    invariant every at in 0..turn { verdicts[at].index == turns[at] }
    invariant every name: Text {
      board.wires.get(name) == (old board).wires.get(name)
        or any verdict in verdicts { moves(verdict, name, notices) }
    }

    verdicts.push(Verdict { index, outcome: take_turn(edit board, notices[index]) })
  }

  replayed = Set.of(turns)
  archived_ids = Set.of(notices.filter_map(notice => notice.id))
  spec judged = verdicts
  for index, notice in notices {
    invariant judged.is_prefix_of(verdicts)
    invariant every at in judged.size..verdicts.size { verdicts[at].outcome is not :applied }
    invariant every done in 0..index {
      any verdict in verdicts { verdict.index == done }
    }

    if not replayed.has(index) {
      verdicts.push(Verdict { index, outcome: outcome_without_turn(notice, archived_ids) })
    }
  }

  verdicts
}
