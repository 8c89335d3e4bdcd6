// Decides the order in which notices are replayed.
import ./notice { Notice }

// Whether the notice with this id is among those that `turns` lists.
pub spec fn had_turn(id: Text, turns: [Size], notices: [Notice]) -> Bool {
  any index in turns { index < notices.size and notices[index].id == id }
}

pub spec fn parents_come_first(turns: [Size], notices: [Notice]) -> Bool {
  every turn, index in turns {
    index < notices.size
      and every parent in notices[index].parent_ids { had_turn(parent, turns[..turn], notices) }
  }
}

// The archive's order settles a tie. A notice with no date is never applied, so any date will do
// for it.
fn is_earlier(notices: [Notice], a: Size, b: Size) -> Bool {
  (notices[a].sent else Moment.epoch(), a) < (notices[b].sent else Moment.epoch(), b)
}

// Returns indexes into `notices`. Each turn goes to the earliest notice whose parents have all had
// theirs. A reply is left out if its thread leads back to a missing notice or runs in a circle.
pub fn replay_order(notices: [Notice]) -> List<Size> {
  claim every index in result { index < notices.size }
  claim parents_come_first(result, notices)

  var order = List<Size>(), done = Set<Text>()
  var queue = Heap<Size>(), waiting_for = Map<Text, List<Size>>()
  for index in 0..notices.size { queue.push(index, (a, b) => is_earlier(notices, a, b)) }

  while queue.pop((a, b) => is_earlier(notices, a, b)) is some(index) {
    invariant every listed in order { listed < notices.size }
    invariant every id in done { had_turn(id, order, notices) }
    invariant parents_come_first(order, notices)

    notice = notices[index]
    if notice.parent_ids.first_where(id => not done.has(id)) is some(parent) {
      waiting_for.get_or_insert(parent, []).push(index)
      continue
    }

    order.push(index)
    id = notice.id else continue
    done.add(id)
    for reply in waiting_for.swap_remove(id) else [] {
      queue.push(reply, (a, b) => is_earlier(notices, a, b))
    }
  }

  order
}
