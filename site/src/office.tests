import ./plan { Errand, Rug }
import ./worker { Seat }

// Maud, Gary and Dev share a list. Maud is two interruptions from replying, and the others one.
fn trio(errands: List<Errand> = []) -> Office {
  Office(Plan {
    columns: 3,
    seats: [
      Seat { person: :maud, dots: 1 },
      Seat { person: :gary, dots: 1 },
      Seat { person: :dev, dots: 1 },
    ],
    rugs: [Rug { address: "all", left: 0, top: 0, right: 2, bottom: 0 }],
    errands,
  })
}

// Runs up to and including the tick `until`.
fn run(edit office: Office, until: Int, is_paused: Bool = false) {
  while office.post.now < until and not office.is_over() { office.tick(is_paused) }
}

fn replies(office: Office) -> List<(Text, Int, Size)> {
  office.post.sent.filter_map(message => {
    (Text(office.plan.name_at(message.author)), message.sent_at, try message.parent())
  })
}

test "two replies that arrive apart are two interruptions, and set off a third" {
  var office = trio()
  run(edit office, 960)
  expect replies(office)
    == [("Gary", 45, 0), ("Dev", 51, 0), ("Maud", 114, 2), ("Gary", 159, 3), ("Dev", 165, 3)]
  expect office.ending == :cleared
}

test "two replies that arrive in a bundle are one interruption, and the thread dies" {
  var office = trio()
  run(edit office, 60)
  run(edit office, 75, is_paused: true)
  run(edit office, 960)
  expect replies(office) == [("Gary", 45, 0), ("Dev", 51, 0)]
  expect office.workers.map(worker => worker.dots) == [2, 1, 1]
  expect office.ending == :cleared and office.post.now == 76
}

test "urgent mail annoys nobody" {
  var office = trio([Errand(5, 60, :gary, :maud, "Payroll")])
  run(edit office, 30)
  expect office.post.inboxes[0] == [1] and office.workers[0].dots == trio().workers[0].dots
}

test "holding all day doesn't end the thread, and the mail is still delivered at closing" {
  var office = trio()
  run(edit office, 2000, is_paused: true)
  expect office.ending == :out_of_time and office.post.now == 960
  expect office.post.inboxes == [[], [0], [0]] and replies(office).is_empty()
}

test "urgent mail is sent on time during a pause, and waits like any other" {
  var office = trio([Errand(5, 60, :gary, :maud, "Payroll")])
  run(edit office, 50, is_paused: true)
  expect office.post.sent.map(message => message.sent_at) == [0, 5]
  run(edit office, 51)
  expect office.post.inboxes[0] == [1] and office.post.delivered_at == [51, 51]
}

test "urgent mail that's planned for 9:00 sharp is sent" {
  var office = trio([Errand(0, 60, :gary, :maud, "Payroll")])
  run(edit office, 20)
  expect office.post.inboxes[0] == [1]
}
