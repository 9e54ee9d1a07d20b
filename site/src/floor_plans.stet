// The floor plan of each day. The moods and deadlines are tuned together, and week.tests checks
// that each day still rages if it's left alone, and can still be won by a human hand, though not
// by just holding Maud's message.
import ./clock { at }
import ./plan { Errand, Plan, Rug }
import ./worker { Seat }

pub const monday = Plan {
  columns: 4,
  seats: [
    Seat { person: :gary, dots: 1 },
    Seat { person: :priya, dots: 2 },
    Seat { person: :maud },
    Seat { person: :tom },
    Seat { person: :bea, dots: 1, back_at: at(11) },
    Seat { person: :kofi, dots: 2 },
    Seat { person: :ines, dots: 3 },
    Seat { person: :dev, dots: 1, back_at: at(11) },
  ],
  rugs: [
    Rug { address: "sales", left: 0, top: 0, right: 2, bottom: 1 },
    Rug { address: "design", left: 1, top: 0, right: 3, bottom: 1 },
  ],
  errands: [
    Errand(0, 60, :kofi, :ines, "Your taxi is outside"),
    Errand(40, 100, :priya, :tom, "Approve payroll"),
    Errand(170, 100, :gary, :kofi, "Client is in the lobby"),
    Errand(280, 100, :bea, :priya, "Sign the lease"),
    Errand(400, 90, :gary, :dev, "Door code for the courier"),
    Errand(500, 100, :kofi, :tom, "Invoice is overdue"),
    Errand(600, 90, :dev, :gary, "Logo is upside down"),
    Errand(720, 90, :tom, :priya, "Call the bank back"),
    Errand(840, 90, :gary, :ines, "Lock up tonight?"),
  ],
}

pub const tuesday = Plan {
  columns: 4,
  seats: [
    Seat { person: :gary, dots: 1 },
    Seat { person: :priya, dots: 2 },
    Seat { person: :olga, dots: 1, back_at: at(11) },
    Seat { person: :tom, dots: 1 },
    Seat { person: :bea, dots: 1 },
    Seat { person: :maud },
    Seat { person: :kofi, dots: 1 },
    Seat { person: :dev, dots: 1, back_at: at(13) },
    Seat { person: :hank, dots: 1, back_at: at(11) },
    Seat { person: :ines, dots: 3 },
    Seat { person: :zara, dots: 1, back_at: at(13) },
    Seat { person: :ravi, dots: 2 },
  ],
  rugs: [
    Rug { address: "sales", left: 0, top: 0, right: 1, bottom: 2 },
    Rug { address: "design", left: 1, top: 0, right: 3, bottom: 1 },
    Rug { address: "book-club", left: 1, top: 1, right: 3, bottom: 2 },
  ],
  errands: [
    Errand(0, 60, :bea, :priya, "Dial in, we've started"),
    Errand(40, 90, :ravi, :tom, "Your car is being towed"),
    Errand(130, 90, :priya, :ravi, "Renew the domain"),
    Errand(230, 100, :gary, :kofi, "Slides for the board"),
    Errand(310, 90, :kofi, :hank, "Wrong attachment!"),
    Errand(430, 100, :ravi, :tom, "Lunch order closes"),
    Errand(510, 100, :priya, :ines, "Candidate is waiting"),
    Errand(610, 100, :bea, :zara, "Refund for Mrs. Okafor"),
    Errand(720, 100, :bea, :dev, "Book the flights"),
    Errand(830, 90, :hank, :olga, "Timesheets due"),
  ],
}

pub const wednesday = Plan {
  columns: 6,
  seats: [
    Seat { person: :gary },
    Seat { person: :priya, dots: 2 },
    Seat { person: :olga, dots: 1, back_at: at(11) },
    Seat { person: :tom },
    Seat { person: :yuki, dots: 2 },
    Seat { person: :otto, dots: 1, back_at: at(14) },
    Seat { person: :bea, dots: 1, back_at: at(12, minute: 30) },
    Seat { person: :maud },
    Seat { person: :sam, dots: 2 },
    Seat { person: :kofi, dots: 2 },
    Seat { person: :dev, dots: 1, back_at: at(12, minute: 30) },
    Seat { person: :abe, dots: 2 },
    Seat { person: :hank, dots: 1, back_at: at(11) },
    Seat { person: :ines, dots: 1 },
    Seat { person: :zara, dots: 1, back_at: at(14) },
    Seat { person: :ravi, dots: 2 },
    Seat { person: :lucia, dots: 2 },
    Seat { person: :finn, dots: 1 },
  ],
  rugs: [
    Rug { address: "sales", left: 0, top: 0, right: 2, bottom: 1 },
    Rug { address: "launch", left: 2, top: 0, right: 5, bottom: 1 },
    Rug { address: "book-club", left: 0, top: 1, right: 3, bottom: 2 },
    Rug { address: "support", left: 3, top: 1, right: 5, bottom: 2 },
  ],
  errands: [
    Errand(40, 60, :yuki, :sam, "Go or no-go?"),
    Errand(90, 70, :sam, :gary, "Typo in the price"),
    Errand(170, 60, :ravi, :finn, "Press release, final"),
    Errand(240, 60, :ravi, :abe, "Press release, FINAL"),
    Errand(280, 60, :lucia, :sam, "The site is down"),
    Errand(340, 80, :olga, :ravi, "The site is back"),
    Errand(400, 60, :tom, :priya, "The site is down again"),
    Errand(480, 80, :sam, :tom, "Reporter on line 2"),
    Errand(550, 70, :hank, :finn, "Roll it back"),
    Errand(630, 60, :otto, :hank, "Roll it forward"),
    Errand(700, 60, :zara, :abe, "Legal has concerns"),
    Errand(770, 60, :tom, :priya, "Order more servers"),
    Errand(840, 80, :sam, :tom, "Order the cake"),
  ],
}

pub const thursday = Plan {
  columns: 5,
  seats: [
    Seat { person: :gary },
    Seat { person: :priya, dots: 2 },
    Seat { person: :olga, dots: 1, back_at: at(11) },
    Seat { person: :tom, dots: 1, back_at: at(13, minute: 30) },
    Seat { person: :yuki },
    Seat { person: :bea },
    Seat { person: :maud },
    Seat { person: :kofi, dots: 2 },
    Seat { person: :dev, dots: 1 },
    Seat { person: :robot },
    Seat { person: :hank, dots: 1, back_at: at(11) },
    Seat { person: :ines, dots: 3 },
    Seat { person: :zara, dots: 1, back_at: at(13, minute: 30) },
    Seat { person: :ravi, dots: 1 },
    Seat { person: :lucia, dots: 1 },
  ],
  rugs: [
    Rug { address: "sales", left: 0, top: 0, right: 2, bottom: 1 },
    Rug { address: "support", left: 2, top: 0, right: 4, bottom: 2 },
    Rug { address: "book-club", left: 0, top: 1, right: 3, bottom: 2 },
  ],
  errands: [
    Errand(40, 90, :dev, :yuki, "Who has Nigel's keys?"),
    Errand(140, 90, :kofi, :ravi, "Leak in the server room"),
    Errand(220, 90, :gary, :lucia, "Plumber needs a PO"),
    Errand(310, 80, :kofi, :priya, "Bid closes at noon"),
    Errand(380, 90, :bea, :kofi, "Reset my password"),
    Errand(450, 80, :olga, :dev, "Customs form"),
    Errand(540, 80, :priya, :yuki, "Contract, page 9"),
    Errand(630, 80, :ines, :tom, "Insurance lapses today"),
    Errand(710, 80, :kofi, :ines, "Backup failed"),
    Errand(790, 80, :olga, :bea, "Visa letter"),
  ],
}

pub const friday = Plan {
  columns: 6,
  seats: [
    Seat { person: :gary, dots: 1, back_at: at(14) },
    Seat { person: :priya, dots: 2 },
    Seat { person: :olga, dots: 1, back_at: at(11) },
    Seat { person: :tom, dots: 1, back_at: at(12, minute: 30) },
    Seat { person: :yuki, dots: 1 },
    Seat { person: :otto, dots: 1, back_at: at(14) },
    Seat { person: :bea },
    Seat { person: :maud },
    Seat { person: :boss, dots: 1 },
    Seat { person: :kofi, dots: 1 },
    Seat { person: :dev, dots: 1 },
    Seat { person: :abe, dots: 2 },
    Seat { person: :hank, dots: 1, back_at: at(11) },
    Seat { person: :ines, dots: 1 },
    Seat { person: :zara, dots: 1, back_at: at(12, minute: 30) },
    Seat { person: :ravi, dots: 1 },
    Seat { person: :lucia, dots: 2 },
    Seat { person: :finn },
    Seat { person: :sam, dots: 2 },
    Seat { person: :noor, dots: 2 },
    Seat { person: :cleo },
    Seat { person: :wen, dots: 4 },
    Seat { person: :mina, dots: 3 },
    Seat { person: :robot },
  ],
  rugs: [
    Rug { address: "sales", left: 0, top: 0, right: 2, bottom: 1 },
    Rug { address: "launch", left: 2, top: 0, right: 5, bottom: 1 },
    Rug { address: "book-club", left: 0, top: 1, right: 2, bottom: 3 },
    Rug { address: "support", left: 2, top: 1, right: 5, bottom: 3 },
  ],
  errands: [
    Errand(40, 70, :priya, :dev, "Auditors are here"),
    Errand(130, 80, :yuki, :ines, "Where are the receipts?"),
    Errand(200, 80, :dev, :mina, "Quarterly numbers"),
    Errand(250, 70, :bea, :noor, "The real numbers"),
    Errand(310, 80, :dev, :sam, "Merger: sign here"),
    Errand(370, 80, :dev, :bea, "Merger: also here"),
    Errand(450, 90, :olga, :mina, "Wire the deposit"),
    Errand(500, 70, :mina, :olga, "Investor is outside"),
    Errand(580, 80, :cleo, :sam, "Tax return due"),
    Errand(660, 70, :noor, :boss, "Approve the bonuses"),
    Errand(730, 70, :abe, :priya, "Don't deploy on Friday"),
    Errand(790, 70, :tom, :finn, "Who deployed?"),
  ],
}
