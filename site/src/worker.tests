// Returns the ticks on which a reply was finished, each with its parent.
fn work_through(edit worker: Worker, from: Int, to: Int) -> List<(Int, Size)> {
  var replies = List<(Int, Size)>()
  for now in from..=to {
    if worker.work(now) is some(parent) { replies.push((now, parent)) }
  }

  replies
}

test "Gary answers the second interruption once, whatever comes while he types" {
  var gary = Worker(Seat { person: :gary })
  gary.read(4)
  expect gary.is_on_edge() and gary.draft is none
  gary.read(7)
  gary.read(9)
  expect work_through(edit gary, 1, 200) == [(26, 7)]
  expect gary.dots == 0
}

test "a dot fades after four quiet seconds, which an interruption starts over" {
  var ines = Worker(Seat { person: :ines, dots: 2 })
  _ = work_through(edit ines, 1, 79)
  ines.read(0)
  _ = work_through(edit ines, 80, 158)
  expect ines.dots == 3
  _ = work_through(edit ines, 159, 159)
  expect ines.dots == 2
  _ = work_through(edit ines, 160, 900)
  expect ines.dots == 0
}

test "someone who is away stays cross, and starts typing when they're back" {
  var gary = Worker(Seat { person: :gary, dots: 1, back_at: 300 })
  _ = work_through(edit gary, 1, 200)
  gary.read(3)
  expect work_through(edit gary, 201, 400) == [(325, 3)]
}
