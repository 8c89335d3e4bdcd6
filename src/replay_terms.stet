// Defines the terms that the claims about a replay use. None of this is ever run.
import ./board { Board, Changes, Wire, changed }
import ./notice { Notice }
import ./order { is_dated_after, is_late_or_below }
import ./replay { Outcome, Verdict }
import ./resubmits { only_parent }

// The changes that a verdict is about, whether they're the notice's own or taken over.
pub spec fn judged_on(verdict: Verdict, notices: [Notice]) -> Changes? {
  :request(request) = (try notices.get(verdict.index)).content else return none
  if not request.resubmits { return request.changes }
  if verdict.takeover is some(takeover) { takeover.changes } else { none }
}

// What the applied notices make of a wire that starts as `first`.
pub spec fn wire_after(name: Text, first: Wire, verdicts: [Verdict], notices: [Notice]) -> Wire {
  verdict = verdicts.last() else return first
  wire = wire_after(name, first, verdicts[..verdicts.size - 1], notices)
  if verdict.outcome is :applied(_)
      and judged_on(verdict, notices) is some(changes)
      and changes.get(name) is some(change) {
    return changed(wire, change)
  }

  wire
}

// Whether `board` is `first` with the applied notices made in turn, and nothing else changed.
pub spec fn is_replayed(
  board: Board,
  first: Board,
  verdicts: [Verdict],
  notices: [Notice],
) -> Bool {
  identical(board.pegs, first.pegs)
    and board.wires.keys() == first.wires.keys()
    and every name, wire in first.wires {
      board.wires.get(name) == wire_after(name, wire, verdicts, notices)
    }
}

// What has to become of a notice that has its turn on this board.
pub spec fn is_due(verdict: Verdict, notices: [Notice], board: Board) -> Bool {
  outcome = verdict.outcome
  notice = notices.get(verdict.index) else return false
  match notice.content {
    :no_changes | :skipped_changes => outcome is :no_changes
    :unusable(flaw) => outcome is :rejected(:unusable(given)) and given == flaw
    :request(_) => if judged_on(verdict, notices) is some(changes) {
      is_due_for(outcome, changes, board)
    } else {
      outcome is :rejected(:nothing_to_resubmit)
    }
  }
}

pub spec fn is_due_for(outcome: Outcome, changes: Changes, board: Board) -> Bool {
  if board.allows_all(changes) { return outcome is :applied(_) }
  outcome is :rejected(:faults(faults))
    and not faults.is_empty()
    and board.has_faults(faults, changes)
}

// The turn of the nearest message, from this id up its thread, that isn't shown as "no reroutes".
// It's none if that one can't be resubmitted, or a message on the way answers several.
pub spec fn source_at(id: Text, verdicts: [Verdict], notices: [Notice]) -> Int? {
  claim if result is some(turn) {
    0 <= turn < verdicts.size and verdicts[turn].outcome is :applied(_) | :rejected(:faults(_))
  }

  verdict = try verdicts.last()
  earlier = verdicts[..verdicts.size - 1]
  notice = try notices.get(verdict.index)
  if notice.id != id { return source_at(id, earlier, notices) }
  if verdict.outcome is :no_changes { return source_at(try only_parent(notice), earlier, notices) }
  if verdict.outcome is :applied(_) | :rejected(:faults(_)) { earlier.size } else { none }
}

// Whether a message takes over just what it has to, in the turn that follows `earlier`.
pub spec fn is_due_takeover(verdict: Verdict, earlier: [Verdict], notices: [Notice]) -> Bool {
  notice = notices.get(verdict.index) else return false
  if notice.content is :request(request)
      and request.resubmits
      and notice.role is :reply
      and only_parent(notice) is some(parent)
      and source_at(parent, earlier, notices) is some(turn) {
    earlier.get(turn) is some(source)
      and judged_on(source, notices) is some(taken)
      and verdict.takeover is some(takeover)
      and takeover.from == source.index
      and is_amended(takeover.changes, taken, request.changes)
  } else {
    verdict.takeover is none
  }
}

// Whether `all` has each reroute and recut of `own`, and those of `taken` that they don't replace.
pub spec fn is_amended(all: Changes, taken: Changes, own: Changes) -> Bool {
  every name: Text {
    all.has(name) == (own.has(name) or taken.has(name))
      and all.get(name)?.path == (own.get(name)?.path else taken.get(name)?.path)
      and all.get(name)?.recut == (own.get(name)?.recut else taken.get(name)?.recut)
  }
}

// Whether a verdict is right for the turn that follows `earlier`.
pub spec fn is_due_after(
  earlier: [Verdict],
  verdict: Verdict,
  first: Board,
  notices: [Notice],
) -> Bool {
  is_due_takeover(verdict, earlier, notices) and any board: Board {
    is_replayed(board, first, earlier, notices) and is_due(verdict, notices, board)
  }
}

// Whether the message that has this turn has to be held.
pub spec fn is_due_hold(turn: Size, turns: [Size], notices: [Notice], until: Moment?) -> Bool {
  index = turns.get(turn) else return false
  is_dated_after(index, notices, until)
    or (notices.get(index)?.content is some(:request(_))
      and is_late_or_below(turn, turns, notices, until))
}

pub spec fn is_held(verdict: Verdict) -> Bool {
  verdict.outcome is :held and verdict.takeover is none
}

pub spec fn has_request(index: Size, notices: [Notice]) -> Bool {
  notices.get(index)?.content is some(:request(_))
}

pub spec fn is_archived(id: Text, notices: [Notice]) -> Bool {
  any notice in notices { notice.id == id }
}

// What has to become of a notice that gets no turn.
pub spec fn is_due_without_turn(outcome: Outcome, notice: Notice, notices: [Notice]) -> Bool {
  if notice.content is :no_changes { return outcome is :no_changes }
  match outcome {
    :rejected(:missing_parent(id)) => notice.parent_ids.has(id) and not is_archived(id, notices)
    :rejected(:broken_thread) => every id in notice.parent_ids { is_archived(id, notices) }
    else => false
  }
}

pub spec fn is_applied_recut(verdict: Verdict, name: Text, notices: [Notice]) -> Bool {
  verdict.outcome is :applied(_)
    and judged_on(verdict, notices) is some(changes)
    and changes.get(name)?.recut is not none
}

pub proof fn cut_changes_by_recut(name: Text, first: Wire, verdicts: [Verdict], notices: [Notice]) {
  claim (wire_after(name, first, verdicts, notices).cut == first.cut
      and wire_after(name, first, verdicts, notices).tolerance == first.tolerance)
    or any verdict in verdicts { is_applied_recut(verdict, name, notices) }

  if not verdicts.is_empty() {
    cut_changes_by_recut(name, first, verdicts[..verdicts.size - 1], notices)
  }
}

// Verdicts that apply nothing leave a wire as the first `count` left it.
pub proof fn only_applied_change_wire(
  name: Text,
  first: Wire,
  count: Int,
  verdicts: [Verdict],
  notices: [Notice],
) {
  require 0 <= count <= verdicts.size
  require every at in count..verdicts.size { verdicts[at].outcome is not :applied(_) }
  claim wire_after(name, first, verdicts, notices)
    == wire_after(name, first, verdicts[..count], notices)

  if count < verdicts.size {
    only_applied_change_wire(name, first, count, verdicts[..verdicts.size - 1], notices)
  }
}
