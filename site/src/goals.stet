// A day's three goals, each of which is worth a star.
import icons { Icon }
import ./clock { in_seconds }
import ./score { Goal, Score }
import ./week { Day }

// Without a score, this only lists the goals.
pub view Goals(day: Day, score: Score? = none, is_practice: Bool = false) {
  <ul class="goals" aria-label="Goals">
    for goal in Goal.all {
      is_met = score?.meets(goal, day) else false
      <li class.met={is_met}>
        <Star is_lit={is_met}/>
        if is_met {
          <span class="sr-only">
            if is_practice { "Met: " } else { "Earned: " }
          </span>
        }
        <span>{describe(goal, day)}</span>
        if score is some(actual) { <b>{figure(goal, actual)}</b> }
      </li>
    }
  </ul>
}

pub view Star(is_lit: Bool) {
  <span class="star" class.lit={is_lit}><Icon name={icons.star}/></span>
}

fn describe(goal: Goal, day: Day) -> Text {
  match goal {
    :win => "End the thread by 17:00, with nothing late"
    :few_replies => "Do it with at most {day.par_replies} replies"
    :light_touch => "Do it with at most {day.par_seconds} s of pauses"
  }
}

fn figure(goal: Goal, score: Score) -> Text {
  match goal {
    :win => if score.outcome.died_at() is none { "not ended" } else { "{score.late} late" }
    :few_replies => "{score.replies}"
    :light_touch => in_seconds(score.held_ticks)
  }
}
