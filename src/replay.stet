// Replays notices onto a board, and says what became of each. The terms that its claims use are in
// replay_terms.stet.
import ./board { Board, Changes, Fault }
import ./cut_off { CutOff, is_late }
import ./geometry { Extent }
import ./notice { Flaw, Notice }
import ./order {
  goes_by_date, has_late, is_dated_after, late_threads_come_last, parents_come_first, replay_order,
}
import ./replay_terms {
  cut_changes_by_recut, has_request, is_applied_recut, is_archived, is_due_after, is_due_hold,
  is_due_without_turn, is_held, is_replayed, only_applied_change_wire, wire_after,
}
import ./resubmits { Resubmission, Sources, changes_of, resubmission_of }

// `index` is the notice's place in the list that was replayed.
pub data Verdict { index: Size, outcome: Outcome, takeover: Takeover? = none }

// A reply took over the notice at the index `from`. `changes` has both that one's and its own. They
// aren't really kept, since a long chain of resubmits would fill the memory with them.
pub data Takeover { from: Size, changes: ProofOnly<Changes> }

pub type Outcome = applied(Effects) | no_changes | rejected(Rejection) | held

// What an applied notice did to the board.
pub data Effects {
  new_cuts: List<NewCut> = [],
  altered: List<Text> = [],  // the wires that it didn't leave just as they were
}

pub data NewCut { wire: Text, cut: Extent, tolerance: Extent }

pub type Rejection =
  | faults(List<Fault>)
  | unusable(Flaw)
  | nothing_to_resubmit
  | missing_parent(Text)
  | broken_thread  // It answers a notice that couldn't have a turn either.

// Returns a verdict for each notice, in the order of their turns. Those that got none come last.
// A message that's held by the cut-off `until` keeps its place in that order.
pub fn replay(edit board: Board, notices: [Notice], until: Moment? = none) -> List<Verdict> {
  claim every turn, index in replay_order(notices) { result.get(turn)?.index == index }

  // No notice goes missing, or has two verdicts.
  claim every verdict in result { verdict.index < notices.size }
  claim every index in 0..notices.size { result.count(verdict => verdict.index == index) == 1 }

  // Each gets the right one, on the board as the turns before it left it.
  claim every turn, verdict in result {
    if is_dated_after(verdict.index, notices, until)
        or is_due_hold(turn, replay_order(notices), notices, until) {
      is_held(verdict)
    } else if turn < replay_order(notices).size {
      is_due_after(result[..turn], verdict, old board, notices)
    } else {
      is_due_without_turn(verdict.outcome, notices[verdict.index], notices)
    }
  }

  // Nothing is held unless there's a cut-off, and some message is dated after it.
  claim every verdict in result {
    if verdict.outcome is :held {
      until is some(cut_off)
        and any notice in notices { notice.sent is some(sent) and sent > cut_off }
    }
  }

  // A reply is never applied before its parent has been judged, or while that's held.
  claim every turn, verdict in result {
    if verdict.outcome is :applied(_) {
      verdict.index < notices.size and every parent in notices[verdict.index].parent_ids {
        any earlier in result[..turn] {
          earlier.index < notices.size
            and notices[earlier.index].id == parent
            and earlier.outcome is not :held
        }
      }
    }
  }

  // Changes are only applied or taken over from a message that can be used.
  claim every verdict in result {
    if verdict.outcome is :applied(_) { has_request(verdict.index, notices) }
  }

  claim every verdict in result {
    if verdict.takeover is some(takeover) {
      has_request(verdict.index, notices) and has_request(takeover.from, notices)
    }
  }

  // Only the applied notices change the board, and they do so in turn.
  claim is_replayed(board, old board, result, notices) by {
    prove every name, wire in (old board).wires {
      board.wires.get(name) == wire_after(name, wire, result, notices)
    } by {
      only_applied_change_wire(name, wire, replay_order(notices).size, result, notices)
    }
  }

  // A cut or tolerance only changes by an applied notice's recut of that wire.
  claim every name, wire in (old board).wires {
    board.wires.get(name) is some(now)
      and ((now.cut == wire.cut and now.tolerance == wire.tolerance)
        or any verdict in result { is_applied_recut(verdict, name, notices) })
  } by {
    cut_changes_by_recut(name, wire, result, notices)
  }

  turns = replay_order(notices)
  var verdicts = take_turns(edit board, turns, notices, until)
  verdicts.append(verdicts_without_turn(turns, notices, until))
  verdicts
}

// Gives each of these turns a verdict, and makes the changes of the notices that are applied.
fn take_turns(
  edit board: Board,
  turns: [Size],
  notices: [Notice],
  until: Moment?,
) -> List<Verdict> {
  proved require parents_come_first(turns, notices), goes_by_date(turns, notices)
  proved require every index in 0..notices.size { turns.count_of(index) <= 1 }
  claim result.size == turns.size
  claim every at in 0..turns.size { result[at].index == turns[at] }
  claim every i in 0..notices.size {
    result.count(verdict => verdict.index == i) == turns.count_of(i)
  }

  claim is_replayed(board, old board, result, notices)
  claim every at in 0..turns.size {
    if is_due_hold(at, turns, notices, until) {
      is_held(result[at])
    } else {
      is_due_after(result[..at], result[at], old board, notices)
    }
  }

  // Nothing is held unless some message is late, and nothing is applied after one is held.
  claim every at in 0..turns.size {
    if result[at].outcome is :held { has_late(turns, notices, until) }
  }

  claim every at in 0..turns.size {
    if result[at].outcome is :applied(_) {
      every before in 0..at { result[before].outcome is not :held }
    }
  }

  var verdicts = List<Verdict>(), cut_off = CutOff(until), sources = Sources(turns, notices)
  for turn, index in turns {
    invariant verdicts.size == turn, cut_off.until == until
    invariant every at in 0..turn { verdicts[at].index == turns[at] }
    invariant cut_off.is_passed == any at in 0..turn { is_dated_after(turns[at], notices, until) }
    invariant every at in 0..turn {
      if is_due_hold(at, turns, notices, until) {
        is_held(verdicts[at])
      } else {
        is_due_after(verdicts[..at], verdicts[at], old board, notices)
      }
    }

    invariant every at in 0..turn {
      if verdicts[at].outcome is :held { cut_off.is_passed }
    }

    invariant every at in 0..turn {
      if verdicts[at].outcome is :applied(_) {
        every before in 0..at { verdicts[before].outcome is not :held }
      }
    }

    invariant every i in 0..notices.size {
      verdicts.count(verdict => verdict.index == i) == turns[..turn].count_of(i)
    }

    invariant is_replayed(board, old board, verdicts, notices)
    invariant cut_off.is_passed or sources.follows(verdicts, notices)

    notice = notices[index]
    proof late_threads_come_last(turn, turns, notices, until)
    if cut_off.holds_next(notice) {
      verdicts.push(Verdict { index, outcome: :held })
      continue
    }

    above = sources.take_above(turn, notice)
    resubmission = resubmission_of(notice, above)
    outcome = take_turn(edit board, notice, resubmission)
    sources.record(index, notice, above, resubmission)
    verdicts.push(Verdict { index, outcome, takeover: takeover_of(resubmission) })
  }

  verdicts
}

fn take_turn(edit board: Board, notice: Notice, resubmission: Resubmission?) -> Outcome {
  claim if result is :applied(_) and changes_of(notice, resubmission) is some(changes) {
    board.is_changed(old board, changes)
  } else {
    identical(board, old board)
  }

  match notice.content {
    :no_changes | :skipped_changes => :no_changes
    :unusable(flaw) => :rejected(:unusable(flaw))
    :request(_) => {
      changes = changes_of(notice, resubmission) else return :rejected(:nothing_to_resubmit)
      effects = effects_of(changes, board)
      faults = board.apply(changes)
      if faults.is_empty() { :applied(effects) } else { :rejected(:faults(faults)) }
    }
  }
}

// What these changes would do to the board, if they fit.
fn effects_of(changes: Changes, board: Board) -> Effects {
  var effects = Effects {}
  for name, change in changes {
    wire = board.wires.get(name) else continue
    after = wire.after(change)
    if after != wire { effects.altered.push(name) }
    if change.recut is not none {
      effects.new_cuts.push(NewCut { wire: name, cut: after.cut, tolerance: after.tolerance })
    }
  }

  effects
}

fn takeover_of(resubmission: Resubmission?) -> Takeover? {
  taken = try resubmission
  Takeover { from: taken.from, changes: proof_only(taken.changes) }
}

// The verdicts of the messages that get no turn, in the archive's order.
fn verdicts_without_turn(turns: [Size], notices: [Notice], until: Moment?) -> List<Verdict> {
  claim every i in 0..notices.size {
    result.count(verdict => verdict.index == i) == if turns.has(i) { 0 } else { 1 }
  }

  claim every verdict in result {
    verdict.index < notices.size
      and verdict.takeover is none
      and if is_dated_after(verdict.index, notices, until) {
        is_held(verdict)
      } else {
        is_due_without_turn(verdict.outcome, notices[verdict.index], notices)
      }
  }

  replayed = Set.of(turns)
  archived_ids = Set.of(notices.filter_map(notice => notice.id))
  prove every id: Text { archived_ids.has(id) == is_archived(id, notices) }
  var verdicts = List<Verdict>()
  for index, notice in notices {
    invariant every i in 0..notices.size {
      verdicts.count(verdict => verdict.index == i)
        == if i < index and not turns.has(i) { 1 } else { 0 }
    }

    if not replayed.has(index) {
      verdicts.push(Verdict { index, outcome: outcome_without_turn(notice, archived_ids, until) })
    }
  }

  verdicts
}

fn outcome_without_turn(notice: Notice, archived_ids: Set<Text>, until: Moment?) -> Outcome {
  if is_late(notice, until) { return :held }
  if notice.content is :no_changes { return :no_changes }
  missing = notice.parent_ids.first_where(id => not archived_ids.has(id))
  :rejected(if missing is some(id) { :missing_parent(id) } else { :broken_thread })
}
