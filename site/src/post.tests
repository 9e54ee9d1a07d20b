// Desks 1 and 2 are on both lists, and desks 0 and 3 have no list in common.
fn small_office() -> Post { Post(Directory { lists: [[0, 1, 2], [1, 2, 3]] }, 4, 0) }

fn run(edit post: Post, ticks: Int, is_paused: Bool = false) {
  for _ in 0..ticks { post.tick(is_paused) }
}

test "the opener reaches everyone else after a second" {
  var post = small_office()
  run(edit post, 19)
  expect post.inboxes == [[], [], [], []]
  run(edit post, 1)
  expect post.inboxes == [[], [0], [0], [0]]
}

test "a reply goes to its author's lists, with one copy for someone on both" {
  var post = small_office()
  run(edit post, 20)
  post.send_reply(1, 0)
  post.send_reply(3, 0)
  run(edit post, 20)
  expect post.inboxes == [[1], [0, 2], [0, 1, 2], [0, 1]]
}

test "held mail arrives together and in order, and urgent mail doesn't jump the queue" {
  var post = small_office()
  run(edit post, 20)
  post.send_reply(1, 0)
  run(edit post, 10, is_paused: true)
  post.send_urgent(0, 2, 0)
  run(edit post, 10, is_paused: true)
  post.send_reply(3, 0)
  run(edit post, 100, is_paused: true)
  expect post.inboxes[2] == [0]
  run(edit post, 1)
  expect post.inboxes == [[1], [0, 3], [0, 1, 2, 3], [0, 1]]
  expect post.delivered_at == [20, 141, 141, 141]
}

test "a flush delivers even what's still in the air" {
  var post = small_office()
  post.flush()
  expect post.inboxes == [[], [0], [0], [0]]
}

test "a bundle is known by its newest message about the mug, and only as it arrives" {
  var post = small_office()
  run(edit post, 20)
  post.send_reply(1, 0)
  post.send_reply(3, 0)
  post.send_urgent(0, 2, 0)
  run(edit post, 20)
  expect [0, 1, 2, 3].map(desk => post.just_received(desk)) == [1, 2, 2, 1]
  expect post.bundle_size(2, 2) == 2 and post.bundle_size(2, 0) == 1
  run(edit post, 1)
  expect post.just_received(2) is none
}
