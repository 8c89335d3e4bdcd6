// A notice's id is its index.
fn notices_of(posts: [(Int?, List<Int>)]) -> List<Notice> {
  List.filled_by(posts.size, index => Notice {
    number: index + 1,
    id: "{index}",
    parent_ids: posts[index].1.map(parent => "{parent}"),
    role: if posts[index].1.is_empty() { :fresh } else { :reply },
    sent: posts[index].0.map(day => Moment.epoch() + 24h * day),
    sender: "",
    subject: "",
    content: :no_changes,
  })
}

// Each post is a day from 1970 if it has a date, and the indexes of its parents.
fn order_of(posts: [(Int?, List<Int>)]) -> List<Size> { replay_order(notices_of(posts)) }

expect order_of([]) == []
expect order_of([(3, []), (-1, []), (2_000_000, []), (3, [])]) == [1, 0, 3, 2]

test "threads are interleaved by date" {
  expect order_of([(1, []), (4, [0]), (2, []), (3, [2])]) == [0, 2, 3, 1]
}

test "a reply that's dated before its parent comes straight after it" {
  expect order_of([(1, [1]), (2, [2]), (5, []), (3, []), (6, [])]) == [3, 2, 1, 0, 4]
}

test "a parent with no date doesn't hold up its reply, even before 1970" {
  expect order_of([(-1, []), (-2, [2]), (none, [])]) == [2, 1, 0]
}

test "a reply to two notices waits for both" {
  expect order_of([(1, [1, 2]), (2, []), (3, []), (4, [])]) == [1, 2, 0, 3]
}

test "a thread with a missing parent or a circle is left out" {
  expect order_of([(1, [9]), (2, [0]), (3, [3]), (4, [2]), (5, [4]), (6, [])]) == [5]
}

type Few = Int where 0 <= it <= 5
data Post { day: Few?, parent: Few?, other_parent: Few? }

test "matches picking the earliest ready notice again and again" (drawn: List<Post>) {
  posts: List<(Int?, List<Int>)> = drawn.map(post => {
    (
      post.day.map(day => day - 3),
      [post.parent, post.other_parent].filter_map(parent => parent.map(n => Int(n))),
    )
  })

  var expected = List<Size>()
  loop {
    var best: Size? = none
    for index, (day, parents) in posts {
      is_ready =
        not expected.has(index) and parents.all(parent => expected.any(done => done == parent))
      if is_ready and not (best is some(other) and (posts[other].0 else -99) <= (day else -99)) {
        best = index
      }
    }

    expected.push(best else break)
  }

  expect order_of(posts) == expected
}
