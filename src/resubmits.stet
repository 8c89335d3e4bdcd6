// Works out what a reply with a "Resubmit:" line takes over.
import ./board { Change, Changes }
import ./notice { Notice }
import ./replay { Verdict }
import ./replay_terms { is_amended, judged_on, source_at }

// A notice that can be resubmitted, with all that it was judged on.
pub type Source { index: Size, changes: Frozen<Changes> }

// A reply takes over the notice at the index `from`. `changes` has both that one's and its own.
pub data Resubmission { from: Size, changes: Changes }

// What a reply to each id would take over, so that none has to search its thread. That's only kept
// until the id's last reply has had its turn.
pub type Sources { by_id: Map<Text, Source?>, pub readonly last_reply: Map<Text, Size> }

// If no notice resubmits, nothing needs to be kept.
pub fn Sources.new(turns: [Size], notices: [Notice]) -> Sources {
  require every index in turns { index < notices.size }

  is_needed = notices.any(notice => notice.content is :request(request) and request.resubmits)
  Sources { by_id: Map(), last_reply: if is_needed { last_replies(turns, notices) } else { Map() } }
}

// What the message that has this turn would take over, if it resubmitted.
pub fn Sources.take_above(edit self, turn: Size, notice: Notice) -> Source? {
  parent = try only_parent(notice)
  last = try @last_reply.get(parent)
  source = @by_id.get(parent) else none
  if last == turn { @by_id.swap_remove(parent) }
  source
}

// Notes what a reply to a message would take over, once that has had its turn. A message with no
// changes passes on what was `above` it.
pub fn Sources.record(
  edit self,
  index: Size,
  notice: Notice,
  take above: Source?,
  resubmission: Resubmission?,
) {
  id = notice.id else return
  if not @last_reply.has(id) { return }
  @by_id[id] = if notice.content is :no_changes | :skipped_changes {
    above
  } else if changes_of(notice, resubmission) is some(changes) {
    Source { index, changes: Frozen.of(copy changes) }
  } else {
    none
  }
}

// Returns none unless the message is a reply with a "Resubmit:" line, and has a source above it.
pub fn resubmission_of(notice: Notice, above: Source?) -> Resubmission? {
  source = try above
  :request(request) = notice.content else return none
  if not request.resubmits or notice.role is not :reply { return none }
  Resubmission { from: source.index, changes: amended(source.changes, request.changes) }
}

// The changes that a message is judged on. Returns none if it resubmits and has nothing to take
// over, or if it asks for nothing.
pub fn changes_of(notice: Notice, resubmission: Resubmission?) -> read Changes? {
  :request(request) = notice.content else return none
  if not request.resubmits { return request.changes }
  if resubmission is some(taken) { taken.changes } else { none }
}

// A header may name one parent twice.
pub fn only_parent(notice: Notice) -> read Text? {
  claim every id: Text {
    (result == id)
      == (notice.parent_ids.has(id) and every other in notice.parent_ids { other == id })
  }

  first = try notice.parent_ids.first()
  if notice.parent_ids.all(id => id == first) { first } else { none }
}

// A wire that's in both keeps its place, since what's taken over counts as written first.
fn amended(taken: Changes, own: Changes) -> Changes {
  claim is_amended(result, taken, own)

  var all = copy taken
  for name, change in own {
    invariant every other: Text {
      if own.get(other) is some(made) and not _rest.has(other) {
        all.get(other) is some(both)
          and both.path == (made.path else taken.get(other)?.path)
          and both.recut == (made.recut else taken.get(other)?.recut)
      } else {
        all.get(other) == taken.get(other)
      }
    }

    edit kept = all.get_or_insert(name, Change {})
    if change.path is not none { kept.path = change.path }
    if change.recut is not none { kept.recut = change.recut }
  }

  all
}

// For each id, the turn of the last message that answers it and no other.
fn last_replies(turns: [Size], notices: [Notice]) -> Map<Text, Size> {
  require every index in turns { index < notices.size }
  claim every turn, index in turns {
    if only_parent(notices[index]) is some(id) { result.get(id) is some(last) and last >= turn }
  }

  var last_reply = Map<Text, Size>()
  for turn, index in turns {
    if only_parent(notices[index]) is some(id) { last_reply[id] = turn }
  }

  last_reply
}

// The rest of this file is for the proof of `take_turns`.

// Whether each id that has a reply still to come has the right source, after these verdicts.
pub spec fn Sources.follows(self, verdicts: [Verdict], notices: [Notice]) -> Bool {
  every id, last in @last_reply {
    if last >= verdicts.size {
      is_source_at(@by_id.get(id) else none, id, verdicts, notices)
    }
  }
}

spec fn is_source_at(source: Source?, id: Text, verdicts: [Verdict], notices: [Notice]) -> Bool {
  turn = source_at(id, verdicts, notices) else return source is none
  source is some(kept)
    and verdicts.get(turn) is some(verdict)
    and kept.index == verdict.index
    and judged_on(verdict, notices) is some(changes)
    and identical(changes, kept.changes)
}
