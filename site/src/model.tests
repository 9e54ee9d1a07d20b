// A slow, plain version of the rules in README.md, which the game has to agree with on made-up
// offices. It shares no code with the game, and keeps deadlines where the game counts down.
import ./office { Office }
import ./people { Person }
import ./plan { Errand, Plan, Rug }
import ./score { Score }
import ./week { Day }
import ./worker { Seat }

data Letter {
  author: Size,
  sent_at: Int,
  readers: List<Size>,
  parent: Size? = none,
  due: Int? = none,
  arrived_at: Int? = none,
}

data Clerk { dots: Int, fades_at: Int, answering: Size? = none, sends_at: Int = 0 }

type Model {
  plan: Plan,
  now: Int = 0,
  letters: List<Letter> = [],
  clerks: List<Clerk>,
  is_cleared: Bool = false,
  died_at: Int? = none,
}

fn Model.new(plan: Plan) -> Model {
  clerks = plan.seats.map(seat => Clerk { dots: seat.dots, fades_at: max(seat.back_at, 1) + 79 })
  var model = Model { plan, clerks }
  maud = model.desk_of(:maud)
  model.letters.push(Letter {
    author: maud,
    sent_at: 0,
    readers: model.desks().filter(desk => desk != maud),
  })

  model.send_errands()
  model
}

fn Model.desks(self) -> List<Size> { List.filled_by(@clerks.size, desk => desk) }

fn Model.desk_of(self, person: Person) -> Size {
  @desks().filter(desk => @plan.seats[desk].person == person)[0]
}

fn Model.colleagues(self, author: Size) -> List<Size> {
  var found = Set<Size>()
  for rug in @plan.rugs {
    var members = List<Size>()
    for row in rug.top..=rug.bottom {
      for column in rug.left..=min(rug.right, @plan.columns - 1) {
        members.push(row * @plan.columns + column)
      }
    }

    if not members.has(author) { continue }
    for desk in members { found.add(desk) }
  }

  @desks().filter(desk => desk != author and found.has(desk))
}

fn Model.send_errands(edit self) {
  for errand in @plan.errands.filter(errand => errand.sent_at == @now) {
    @letters.push(Letter {
      author: @desk_of(errand.from),
      sent_at: @now,
      readers: [@desk_of(errand.to)],
      due: @now + errand.allowed,
    })
  }
}

// Returns the last mug mail that each desk got.
fn Model.deliver(edit self) -> Map<Size, Size> {
  var newest = Map<Size, Size>()
  for id in 0..@letters.size {
    edit letter = @letters[id]
    if letter.arrived_at is not none or @now - letter.sent_at < 20 { continue }
    letter.arrived_at = @now
    if letter.due is not none { continue }
    for desk in letter.readers { newest[desk] = id }
  }

  newest
}

fn Model.react(edit self, desk: Size, mail: Size?) {
  (person, starts_at) = (@plan.seats[desk].person, max(@now, @plan.seats[desk].back_at))
  edit clerk = @clerks[desk]
  if clerk.answering is some(parent) {
    if @now < clerk.sends_at { return }
    (clerk.dots, clerk.answering) = (0, none)
    @letters.push(Letter { author: desk, sent_at: @now, readers: @colleagues(desk), parent })
  } else if mail is not none {
    (clerk.dots, clerk.fades_at) = (clerk.dots + 1, starts_at + 79)
    if clerk.dots == person.tolerance {
      (clerk.answering, clerk.sends_at) = (mail, starts_at + person.typing - 1)
    }
  } else if clerk.dots > 0 and @now == clerk.fades_at {
    (clerk.dots, clerk.fades_at) = (clerk.dots - 1, @now + 80)
  }
}

fn Model.is_over(self) -> Bool { @is_cleared or @now == 960 }

fn Model.tick(edit self, is_paused: Bool) {
  @now += 1
  newest = if is_paused { Map<Size, Size>() } else { @deliver() }
  for desk in 0..@clerks.size { @react(desk, newest.get(desk)) }
  waiting = @letters.filter(letter => letter.arrived_at is none)
  is_dead =
    waiting.all(letter => letter.due is not none) and @clerks.all(clerk => clerk.answering is none)
  if is_dead and @died_at is none { @died_at = @now }
  @is_cleared = is_dead and waiting.is_empty()
  if not @is_over() {
    @send_errands()
    return
  }

  for edit letter in @letters { letter.arrived_at = letter.arrived_at else @now }
}

// Holds and lets go by turns, for as many ticks as each number says, and then leaves the button.
// With `stays_down`, it's left held.
fn expect_same_day(plan: Plan, rhythm: [u8], stays_down: Bool) {
  var pause_log = List<Bool>()
  for index, length in rhythm { pause_log.grow_by(length, index % 2 == 1) }
  if stays_down { pause_log.grow_by(960, true) }

  var office = Office(plan), model = Model(plan)
  while not model.is_over() {
    is_paused = pause_log.get(model.now) else false
    office.tick(is_paused)
    model.tick(is_paused)
    expect office.workers.map(worker => worker.dots) == model.clerks.map(clerk => clerk.dots)
    expect office.is_over() == model.is_over()
  }

  (post, letters) = (office.post, model.letters)
  expect post.sent.map(message => (message.author, message.sent_at, message.parent()))
    == letters.map(letter => (letter.author, letter.sent_at, letter.parent))
  expect post.delivered_at == letters.filter_map(letter => letter.arrived_at)

  ids = List<Size>.filled_by(letters.size, id => id)
  expect post.inboxes == model.desks().map(desk => ids.filter(id => letters[id].readers.has(desk)))
  expect (office.ending == :cleared) == model.is_cleared

  score = Score(office)
  late = letters.count(letter => letter.due is some(due) and (letter.arrived_at else 0) > due)
  expect score.outcome.died_at() == model.died_at
  expect score.is_won() == (model.is_cleared and late == 0) and score.late == late
  expect score.replies == letters.count(letter => letter.parent is not none)
  expect score.held_ticks
    == pause_log[..min(pause_log.size, model.now)].count(is_paused => is_paused)
}

test "each day of the week agrees with the model" (day: Day, rhythm: List<u8>, stays_down: Bool) {
  expect_same_day(day.plan(), rhythm, stays_down)
}

// Monday's storm is broken, and the thread then dies on tick 297 unless that's held.
test "a last hold agrees with the model, on whichever tick round the thread's death it begins" {
  expect_same_day(Day.monday.plan(), [60, 60, u8(each(140..=190))], true)
}

type Cell = Int where 0 <= it <= 5
data Hire { person: Person, temper: Cell, back_at: u8 }
data Patch { left: Cell, top: Cell, width: Cell, height: Cell }
data Job { sent_at: u8, allowed: u8, from: u8, to: u8 }

// Rugs may run off the floor, the last row may be short, and the urgent mail is in any order.
test "a made-up office agrees with the model" (
  columns: Cell,
  hires: List<Hire>,
  patches: List<Patch>,
  jobs: List<Job>,
  rhythm: List<u8>,
  stays_down: Bool,
) {
  var seats = List<Seat>()
  for hire in hires + [Hire { person: :maud, temper: 0, back_at: 0 }] {
    if seats.any(seat => seat.person == hire.person) { continue }

    // Most start on edge, so that there's a storm to compare.
    dots = hire.person.tolerance - 1 - hire.temper / 4 % hire.person.tolerance
    seats.push(Seat { person: hire.person, dots, back_at: hire.back_at })
  }

  rugs = patches.map(patch => {
    (left, top) = (patch.left / 2, patch.top / 2)
    Rug { address: "", left, top, right: left + patch.width, bottom: top + patch.height }
  })

  errands = jobs.map(job => {
    (from, to) = (seats[job.from % seats.size].person, seats[job.to % seats.size].person)
    Errand(Int(job.sent_at) * 4, job.allowed, from, to, "")
  })

  expect_same_day(Plan { columns: columns + 1, seats, rugs, errands }, rhythm, stays_down)
}
