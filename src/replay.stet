// Replays notices onto a board, and says what became of each.
import ./board { Board, Changes, Fault, Wire, changed }
import ./geometry { Extent }
import ./notice { Flaw, Notice }
import ./order { replay_order }

// `index` is the notice's place in the list that was replayed.
pub data Verdict { index: Size, outcome: Outcome }

pub type Outcome = applied(Effects) | no_reroutes | rejected(Rejection)

// What an applied notice did to the board.
pub data Effects {
  new_cuts: List<NewCut> = [],
  altered: List<Text> = [],  // the wires that it didn't leave just as they were
}

pub data NewCut { wire: Text, cut: Extent, tolerance: Extent }

pub type Rejection =
  | faults(List<Fault>)
  | unusable(Flaw)
  | missing_parent(Text)
  | broken_thread  // It answers a notice that couldn't have a turn either.

// What the applied notices make of a wire that starts as `first`.
pub spec fn wire_after(name: Text, first: Wire, verdicts: [Verdict], notices: [Notice]) -> Wire {
  verdict = verdicts.last() else return first
  wire = wire_after(name, first, verdicts[..verdicts.size - 1], notices)
  if verdict.outcome is :applied(_)
      and notices.get(verdict.index) is some(notice)
      and notice.content is :changes(changes)
      and changes.get(name) is some(change) {
    return changed(wire, change)
  }

  wire
}

// Whether `board` is `first` with the applied notices made in turn, and nothing else changed.
pub spec fn is_replayed(
  board: Board,
  first: Board,
  verdicts: [Verdict],
  notices: [Notice],
) -> Bool {
  identical(board.pegs, first.pegs)
    and board.wires.keys() == first.wires.keys()
    and every name, wire in first.wires {
      board.wires.get(name) == wire_after(name, wire, verdicts, notices)
    }
}

// What has to become of a notice that has its turn on this board.
pub spec fn is_due(outcome: Outcome, notice: Notice, board: Board) -> Bool {
  match notice.content {
    :no_reroutes | :skipped_reroutes => outcome is :no_reroutes
    :unusable(flaw) => outcome is :rejected(:unusable(given)) and given == flaw
    :changes(changes) => if board.allows_all(changes) {
      outcome is :applied(_)
    } else {
      outcome is :rejected(:faults(faults))
        and not faults.is_empty()
        and board.has_faults(faults, changes)
    }
  }
}

// Whether a verdict is right for the turn that follows `earlier`.
pub spec fn is_due_after(
  earlier: [Verdict],
  verdict: Verdict,
  first: Board,
  notices: [Notice],
) -> Bool {
  notices.get(verdict.index) is some(notice) and any board: Board {
    is_replayed(board, first, earlier, notices) and is_due(verdict.outcome, notice, board)
  }
}

pub spec fn is_archived(id: Text, notices: [Notice]) -> Bool {
  any notice in notices { notice.id == id }
}

// What has to become of a notice that gets no turn.
pub spec fn is_due_without_turn(outcome: Outcome, notice: Notice, notices: [Notice]) -> Bool {
  if notice.content is :no_reroutes { return outcome is :no_reroutes }
  match outcome {
    :rejected(:missing_parent(id)) => notice.parent_ids.has(id) and not is_archived(id, notices)
    :rejected(:broken_thread) => every id in notice.parent_ids { is_archived(id, notices) }
    else => false
  }
}

// What these changes would do to the board, if they fit.
fn effects_of(changes: Changes, board: Board) -> Effects {
  var effects = Effects {}
  for name, change in changes {
    wire = board.wires.get(name) else continue
    after = wire.after(change)
    if after != wire { effects.altered.push(name) }
    if change.recut is not none {
      effects.new_cuts.push(NewCut { wire: name, cut: after.cut, tolerance: after.tolerance })
    }
  }

  effects
}

fn take_turn(edit board: Board, notice: Notice) -> Outcome {
  claim is_due(result, notice, old board)
  claim if result is :applied(_) and notice.content is :changes(changes) {
    board.is_changed(old board, changes)
  } else {
    identical(board, old board)
  }

  match notice.content {
    :no_reroutes | :skipped_reroutes => :no_reroutes
    :unusable(flaw) => :rejected(:unusable(flaw))
    :changes(changes) => {
      effects = effects_of(changes, board)
      faults = board.apply(changes)
      if faults.is_empty() { :applied(effects) } else { :rejected(:faults(faults)) }
    }
  }
}

fn outcome_without_turn(notice: Notice, archived_ids: Set<Text>) -> Outcome {
  if notice.content is :no_reroutes { return :no_reroutes }
  missing = notice.parent_ids.first_where(id => not archived_ids.has(id))
  :rejected(if missing is some(id) { :missing_parent(id) } else { :broken_thread })
}

// Returns a verdict for each notice, in the order of their turns. Those that got none come last.
pub fn replay(edit board: Board, notices: [Notice]) -> List<Verdict> {
  claim every turn, index in replay_order(notices) { result.get(turn)?.index == index }

  // No notice goes missing, or has two verdicts.
  claim every verdict in result { verdict.index < notices.size }
  claim every index in 0..notices.size { result.count(verdict => verdict.index == index) == 1 }

  // Each gets the right one, on the board as the turns before it left it.
  claim every turn, verdict in result {
    if turn < replay_order(notices).size {
      is_due_after(result[..turn], verdict, old board, notices)
    } else {
      is_due_without_turn(verdict.outcome, notices[verdict.index], notices)
    }
  }

  // A reply is never applied before its parent has been judged.
  claim every turn, verdict in result {
    if verdict.outcome is :applied(_) {
      verdict.index < notices.size and every parent in notices[verdict.index].parent_ids {
        any earlier in result[..turn] {
          earlier.index < notices.size and notices[earlier.index].id == parent
        }
      }
    }
  }

  // Only the applied notices change the board, and they do so in turn.
  claim is_replayed(board, old board, result, notices)

  turns = replay_order(notices)
  var verdicts = List<Verdict>()
  for turn, index in turns {
    invariant verdicts.size == turn
    invariant every at in 0..turn { verdicts[at].index == turns[at] }
    invariant every at in 0..turn {
      is_due_after(verdicts[..at], verdicts[at], old board, notices)
    }

    invariant every i in 0..notices.size {
      verdicts.count(verdict => verdict.index == i) == turns[..turn].count_of(i)
    }

    invariant is_replayed(board, old board, verdicts, notices)

    verdicts.push(Verdict { index, outcome: take_turn(edit board, notices[index]) })
  }

  replayed = Set.of(turns)
  archived_ids = Set.of(notices.filter_map(notice => notice.id))
  prove every id: Text { archived_ids.has(id) == is_archived(id, notices) }
  spec judged = verdicts
  for index, notice in notices {
    invariant judged.is_prefix_of(verdicts)
    invariant every at in judged.size..verdicts.size {
      verdicts[at].index < notices.size
        and is_due_without_turn(verdicts[at].outcome, notices[verdicts[at].index], notices)
    }

    invariant every i in 0..notices.size {
      verdicts.count(verdict => verdict.index == i) == if i < index or turns.has(i) { 1 } else { 0 }
    }

    invariant is_replayed(board, old board, verdicts, notices)

    if not replayed.has(index) {
      verdicts.push(Verdict { index, outcome: outcome_without_turn(notice, archived_ids) })
    }
  }

  verdicts
}
