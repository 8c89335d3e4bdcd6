// Decides the order in which notices are replayed.
import ./notice { Notice }

// Whether the notice with this id is among those that `turns` lists.
pub spec fn had_turn(id: Text, turns: [Size], notices: [Notice]) -> Bool {
  any index in turns { index < notices.size and notices[index].id == id }
}

pub spec fn parents_come_first(turns: [Size], notices: [Notice]) -> Bool {
  every turn, index in turns {
    index < notices.size
      and every parent in notices[index].parent_ids { had_turn(parent, turns[..turn], notices) }
  }
}

// Whether a notice may have the next turn after these.
pub spec fn is_ready(index: Size, turns: [Size], notices: [Notice]) -> Bool {
  index < notices.size
    and not turns.has(index)
    and every parent in notices[index].parent_ids { had_turn(parent, turns, notices) }
}

// Whether one notice has to go ahead of another when both are ready.
pub spec fn has_priority(a: Size, b: Size, notices: [Notice]) -> Bool {
  a < notices.size and b < notices.size and match (notices[a].sent, notices[b].sent) {
    (some(a_date), some(b_date)) => a_date < b_date or (a_date == b_date and a < b)
    (some(_), none) => false
    (none, some(_)) => true
    (none, none) => a < b
  }
}

pub spec fn goes_by_date(turns: [Size], notices: [Notice]) -> Bool {
  every turn, index in turns {
    every other in 0..notices.size {
      if other != index and is_ready(other, turns[..turn], notices) {
        has_priority(index, other, notices)
      }
    }
  }
}

pub spec fn is_dated_after(index: Size, notices: [Notice], until: Moment?) -> Bool {
  sent = notices.get(index)?.sent else return false
  cut_off = until else return false
  not (sent <= cut_off)
}

pub spec fn answers(reply: Size, parent: Size, notices: [Notice]) -> Bool {
  reply < notices.size and notices.get(parent)?.id is some(id) and notices[reply].parent_ids.has(id)
}

// Whether this turn's message is dated after the cut-off, or is below one in its thread that is.
pub spec fn is_late_or_below(turn: Size, turns: [Size], notices: [Notice], until: Moment?) -> Bool {
  decreases turn

  index = turns.get(turn) else return false
  is_dated_after(index, notices, until) or any at in 0..turn {
    answers(index, turns[at], notices) and is_late_or_below(at, turns, notices, until)
  }
}

// A notice with no date is never applied. It goes first, so that it can't hold up its replies.
fn rank(notice: Notice) -> Int { notice.sent?.micros() else Int.min_value() }

// The archive's order settles a tie.
fn is_earlier(notices: [Notice], a: Size, b: Size) -> Bool {
  (rank(notices[a]), a) < (rank(notices[b]), b)
}

// Returns indexes into `notices`. Each turn goes to the earliest notice whose parents have all had
// theirs. A reply is left out if its thread leads back to a missing notice or runs in a circle.
pub fn replay_order(notices: [Notice]) -> List<Size> {
  claim every index in result { index < notices.size }
  claim parents_come_first(result, notices)
  claim goes_by_date(result, notices)

  // No notice has two turns, and none that could have one is left out.
  claim every index in 0..notices.size { result.count_of(index) <= 1 }
  claim every index in 0..notices.size { not is_ready(index, result, notices) }

  var order = List<Size>(), done = Set<Text>()
  var queue = Heap<Size>(), waiting_for = Map<Text, List<Size>>()
  for index in 0..notices.size {
    invariant every i in 0..notices.size {
      queue.items().count_of(i) == if i < index { 1 } else { 0 }
    }

    queue.push(index, (a, b) => is_earlier(notices, a, b))
  }

  // How many of each notice's parents, from its first on, are known to have had their turns.
  var passed = List.filled(notices.size, Size(0))
  loop {
    // The turns so far keep both rules.
    invariant parents_come_first(order, notices), goes_by_date(order, notices)

    // A reply only waits for a parent that hasn't had its turn.
    invariant lists_done_ids(done, order, notices), all_wait_for_parents(waiting_for, done, notices)
    invariant counts_done_parents(passed, done, notices)
    invariant every queued in queue.items() { queued < notices.size }
    invariant is_heap(queue.items(), (a, b) => is_earlier(notices, a, b))
    invariant every i in 0..notices.size { places_of(i, order, queue.items(), waiting_for) == 1 }

    proof ready_notices_are_queued(order, done, queue.items(), waiting_for, notices)
    index = queue.pop((a, b) => is_earlier(notices, a, b)) else break

    // Every ready notice was in the queue, so none is earlier than the one that came out.
    prove every i in 0..notices.size {
      if is_ready(i, order, notices) { not is_earlier(notices, i, index) }
    }

    notice = notices[index]
    if notice.parent_ids[passed[index]..].find_where(id => not done.has(id)) is some(ahead) {
      passed[index] += ahead
      waiting_for.get_or_insert(notice.parent_ids[passed[index]], []).push(index)
      continue
    }

    order.push(index)
    id = notice.id else continue
    done.add(id)
    released = waiting_for.swap_remove(id) else []
    spec before = queue.items()
    for at, reply in released {
      invariant every i in 0..notices.size {
        queue.items().count_of(i) == before.count_of(i) + released[..at].count_of(i)
      }

      queue.push(reply, (a, b) => is_earlier(notices, a, b))
    }
  }

  order
}

// A message that's on time only follows a late one if it was still waiting for a parent.
proof fn waits_for_a_parent(
  late: Size,
  turn: Size,
  turns: [Size],
  notices: [Notice],
  until: Moment?,
) {
  require late < turn < turns.size, parents_come_first(turns, notices), goes_by_date(turns, notices)
  require turns.count_of(turns[turn]) <= 1
  require is_dated_after(turns[late], notices, until)
  require not is_dated_after(turns[turn], notices, until)
  claim any at in late..turn { answers(turns[turn], turns[at], notices) }

  // If it had been ready, it would have gone ahead of the late one.
  prove not is_ready(turns[turn], turns[..late], notices)
}

pub spec fn has_late(turns: [Size], notices: [Notice], until: Moment?) -> Bool {
  any index in turns { is_dated_after(index, notices, until) }
}

// From the first late message on, every turn goes to one that's late or is below a late one.
pub proof fn late_threads_come_last(turn: Size, turns: [Size], notices: [Notice], until: Moment?) {
  require turn < turns.size, parents_come_first(turns, notices), goes_by_date(turns, notices)
  require every index in 0..notices.size { turns.count_of(index) <= 1 }
  decreases turn
  claim is_late_or_below(turn, turns, notices, until) == has_late(turns[..turn + 1], notices, until)

  prove every at in 0..turn {
    is_late_or_below(at, turns, notices, until) == has_late(turns[..at + 1], notices, until)
  } by {
    late_threads_come_last(at, turns, notices, until)
  }

  if not is_dated_after(turns[turn], notices, until)
      and turns[..turn].find_where(index => is_dated_after(index, notices, until)) is some(late) {
    waits_for_a_parent(late, turn, turns, notices, until)
  }
}

// The rest of this file is for the proof of `replay_order`.

spec fn lists_done_ids(done: Set<Text>, order: [Size], notices: [Notice]) -> Bool {
  (every id in done { had_turn(id, order, notices) }) and every index in order {
    index < notices.size and if notices[index].id is some(id) { done.has(id) } else { true }
  }
}

spec fn all_wait_for_parents(
  waiting_for: Map<Text, List<Size>>,
  done: Set<Text>,
  notices: [Notice],
) -> Bool {
  every id, replies in waiting_for {
    not done.has(id)
      and every reply in replies { reply < notices.size and notices[reply].parent_ids.has(id) }
  }
}

spec fn counts_done_parents(passed: [Size], done: Set<Text>, notices: [Notice]) -> Bool {
  passed.size == notices.size and every index, notice in notices {
    passed[index] <= notice.parent_ids.size
      and every at in 0..passed[index] { done.has(notice.parent_ids[at]) }
  }
}

// A notice has had its turn, is queued or is waiting.
spec fn places_of(
  index: Size,
  order: [Size],
  queue: [Size],
  waiting_for: Map<Text, List<Size>>,
) -> Int {
  order.count_of(index)
    + queue.count_of(index)
    + waiting_for.values().sum(replies => replies.count_of(index))
}

proof fn ready_notices_are_queued(
  order: [Size],
  done: Set<Text>,
  queue: [Size],
  waiting_for: Map<Text, List<Size>>,
  notices: [Notice],
) {
  require notices.size <= Size.largest()
  require lists_done_ids(done, order, notices), all_wait_for_parents(waiting_for, done, notices)
  require every i in 0..notices.size { places_of(i, order, queue, waiting_for) == 1 }
  claim every i in 0..notices.size {
    if is_ready(i, order, notices) { queue.has(i) }
  } by {
    prove every parent in notices[i].parent_ids { done.has(parent) }
  }
}
