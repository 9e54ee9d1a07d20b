// The five days to play, and the story of each.
import ./floor_plans
import ./plan { Plan }

// A win earns more stars for at most `par_replies` replies, and at most `par_seconds` of holding.
pub table Day | title: Str  | headline: Str             | par_replies: Int | par_seconds: Int {
  monday      | "Monday"    | "Has anyone seen my mug?" | 8                | 6
  tuesday     | "Tuesday"   | "Just seeing this now"    | 12               | 8
  wednesday   | "Wednesday" | "Launch day"              | 24               | 15
  thursday    | "Thursday"  | "I am out of the office"  | 18               | 18
  friday      | "Friday"    | "Adding the CEO"          | 30               | 23
}

pub fn Day.plan(self) -> Plan {
  match self {
    :monday => floor_plans.monday
    :tuesday => floor_plans.tuesday
    :wednesday => floor_plans.wednesday
    :thursday => floor_plans.thursday
    :friday => floor_plans.friday
  }
}

pub fn Day.next(self) -> Day? { Day.all.get(Int(self) + 1) }

pub fn Day.briefing(self) -> Str {
  match self {
    :monday => "Maud has emailed the whole company about her mug. You run the mail server, and you have one button."
    :tuesday => "The mug is missing again. Four people are in meetings, and each will come back with something to add."
    :wednesday => "The product ships today, so everything is urgent and the deadlines are short. Also, the mug is missing."
    :thursday => "Nigel is in Portugal. His auto-reply answers in half a second, and its bundle stays red however long you wait."
    :friday => "The thread has reached the top. The CEO is on all four lists and types with both thumbs. You know what's missing."
  }
}

// The story's end, for a player who has won.
pub fn Day.epilogue(self) -> Str {
  match self {
    :monday => "The mug was in the microwave."
    :tuesday => "The mug was in the meeting."
    :wednesday => "The mug is in all of the launch photos."
    :thursday => "Nigel has sent a postcard. The mug is in Portugal."
    :friday => "The mug was in Maud's other hand. She has emailed everyone to say so."
  }
}
