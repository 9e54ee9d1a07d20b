// What a day has in store: who sits where, which lists they're on, and the real work to be done.
import ./message { Directory, Message }
import ./people { Person }
import ./worker { Seat }

// A mailing list is a rug on the floor, and whoever sits on it is a member. It covers the columns
// from `left` to `right` and the rows from `top` to `bottom`, inclusive.
pub data Rug { address: Text, left: Int, top: Int, right: Int, bottom: Int }

// An urgent message, which has `allowed` ticks to get from one person to another.
pub data Errand { sent_at: Int, allowed: Int, from: Person, to: Person, subject: Text }
  where sent_at >= 0

pub fn Errand.new(sent_at: Int, allowed: Int, from: Person, to: Person, subject: Str) -> Errand {
  Errand { sent_at, allowed, from, to, subject }
}

pub fn Errand.due(self) -> Int { @sent_at + @allowed }

// The seats go row by row.
pub data Plan { columns: Int, seats: List<Seat>, rugs: List<Rug>, errands: List<Errand> }
  where columns >= 1
    and has_seat(seats, :maud)
    and errands.all(errand => has_seat(seats, errand.from) and has_seat(seats, errand.to))

fn has_seat(seats: [Seat], person: Person) -> Bool { seats.any(seat => seat.person == person) }

pub fn Plan.has_auto_reply(self) -> Bool { has_seat(@seats, :robot) }

pub fn Plan.rows(self) -> Int { Int(@seats.size).ceil_div(@columns) }

pub fn Plan.name_at(self, desk: Size) -> Str { @seats[desk].person.title }

pub fn Plan.desk_of(self, person: Person) -> Size {
  claim result < @seats.size and @seats[result].person == person

  @seats.find_where(seat => seat.person == person) else panic("{person.title} has no desk today")
}

pub fn Plan.is_on(self, rug: Rug, desk: Size) -> Bool {
  rug.left <= desk % @columns <= rug.right and rug.top <= desk / @columns <= rug.bottom
}

// Who should get a message, going by what the player sees on the floor. This is the yardstick for
// Directory.is_for and Plan.is_on, so it mustn't call either.
pub spec fn Plan.should_get(self, desk: Size, message: Message) -> Bool {
  match message.kind {
    :opener => desk != message.author
    :reply(_) => desk != message.author
      and any rug in @rugs { @stands_on(rug, desk) and @stands_on(rug, message.author) }
    :urgent(to, _) => desk == to
  }
}

spec fn Plan.stands_on(self, rug: Rug, desk: Size) -> Bool {
  (row, column) = (desk / @columns, desk % @columns)
  desk < @seats.size and rug.top <= row <= rug.bottom and rug.left <= column <= rug.right
}

// Whether each list has just the desks that stand on its rug.
pub spec fn Plan.is_listed_in(self, directory: Directory) -> Bool {
  directory.lists.size == @rugs.size and every index, rug in @rugs {
    every desk: Size { directory.lists[index].has(desk) == @stands_on(rug, desk) }
  }
}

pub fn Plan.directory(self) -> Directory {
  claim @is_listed_in(result)

  var lists = List<List<Size>>()
  for rug in @rugs {
    var members = List<Size>()
    for desk in 0..@seats.size {
      if @is_on(rug, desk) { members.push(desk) }
    }

    lists.push(members)
  }

  Directory { lists }
}
