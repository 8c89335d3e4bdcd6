// Replays notices onto a board, and says what became of each.
import ./board { Board, Fault }
import ./notice { Flaw, Notice }
import ./order { replay_order }

// `index` is the notice's place in the list that was replayed.
pub data Verdict { index: Size, outcome: Outcome }

pub type Outcome = applied | no_reroutes | rejected(Rejection)

pub type Rejection =
  | faults(List<Fault>)
  | unusable(Flaw)
  | missing_parent(Text)
  | broken_thread  // It answers a notice that couldn't have a turn either.

fn take_turn(edit board: Board, notice: Notice) -> Outcome {
  claim result is :applied or identical(board, old board)

  match notice.content {
    :no_reroutes => :no_reroutes
    :unusable(flaw) => :rejected(:unusable(flaw))
    :reroutes(reroutes) => {
      faults = board.reroute(reroutes)
      if faults.is_empty() { :applied } else { :rejected(:faults(faults)) }
    }
  }
}

fn outcome_without_turn(notice: Notice, archived_ids: Set<Text>) -> Outcome {
  if notice.content is :no_reroutes { return :no_reroutes }
  missing = notice.parent_ids.first_where(id => not archived_ids.has(id))
  :rejected(if missing is some(id) { :missing_parent(id) } else { :broken_thread })
}

// Returns a verdict for each notice, in the order of their turns. Those that got none come last.
pub fn replay(edit board: Board, notices: [Notice]) -> List<Verdict> {
  turns = replay_order(notices)
  var verdicts = List<Verdict>()
  for index in turns {
    verdicts.push(Verdict { index, outcome: take_turn(edit board, notices[index]) })
  }

  replayed = Set.of(turns)
  archived_ids = Set.of(notices.filter_map(notice => notice.id))
  for index, notice in notices {
    if not replayed.has(index) {
      verdicts.push(Verdict { index, outcome: outcome_without_turn(notice, archived_ids) })
    }
  }

  verdicts
}
