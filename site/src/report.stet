// What the player sees once the day is over.
import widgets/tabs
import ./clock { time_of_day }
import ./deliveries { Deliveries }
import ./game
import ./goals { Goals }
import ./office { Office }
import ./outcome { headline_of }
import ./pauses { left_alone }
import ./playback
import ./score { Score }
import ./solutions
import ./thread { Thread }
import ./week { Day }

const star_counts: List<Text> = ["no stars", "one star", "two stars", "three stars"]

pub view Report(day: Day, office: Office, is_practice: Bool) {
  <main class="report">
    <Verdict day={day} office={office} is_practice={is_practice}/>
    <Details office={office}/>
  </main>
}

table Detail | title: Str {
  tree       | "Family tree"
  unchecked  | "Without you"
  urgent     | "Urgent mail"
}

view Details(office: Office) {
  var shown = Detail.tree
  live unchecked = left_alone(office.plan)

  <section class="details sheet">
    <tabs.Tabs
      id="details"
      aria-label="The day in detail"
      items={Detail.all}
      selected={@shown}
      on.select={@shown = value}
    >
      view label(detail) { {detail.title} }
    </tabs.Tabs>
    <tabs.Panel id="details">
      match @shown {
        :tree => <Thread office={office}/>
        :unchecked => {
          <p class="comparison">
            "With nobody at the button, there would have been "
            <b>"{Score(@unchecked).replies} replies"</b>
            " by 17:00. You had {Score(office).replies}."
          </p>
          <Thread office={@unchecked}/>
        }
        :urgent => <Deliveries office={office}/>
      }
    </tabs.Panel>
  </section>
}

view Verdict(day: Day, office: Office, is_practice: Bool) {
  score = Score(office)

  <section class="verdict sheet" class.won={score.is_won()}>
    <div class="story">
      // The focus comes here and not to a button, which a late press of the space bar would click.
      <h2 tabindex="-1" autofocus>{headline_of(score.outcome)}</h2>
      <p>{summary(day, office, score, is_practice: is_practice)}</p>
      if is_practice {
        <p class="practice">
          <b>"Practice. "</b>"This would have earned {star_counts[score.stars(day)]}."
        </p>
      }
    </div>
    <Goals day={day} score={score} is_practice={is_practice}/>
    <div class="buttons">
      next = if score.is_won() and not is_practice { day.next() } else { none }
      if next is some(tomorrow) {
        <button class="primary" on.click={game.choose(tomorrow)}>"On to {tomorrow.title}"</button>
      }
      <button class.primary={next is none} on.click={game.start()}>"Play {day.title} again"</button>
      <button on.click={playback.watch(office)}>"Watch the replay"</button>
      if score.stars(day) < 3 {
        <button on.click={playback.watch(solutions.example(day), as_example: true)}>
          "Show me how"
        </button>
      }
    </div>
  </section>
}

fn summary(day: Day, office: Office, score: Score, is_practice: Bool = false) -> Text {
  replies = score.replies.with_noun("reply", "replies")
  late = score.late.with_noun("urgent message was", "urgent messages were")
  (story, advice) = match score.outcome {
    :won(died_at) if is_practice => return obituary(died_at, replies)
    :won(died_at) => return "{obituary(died_at, replies)} {day.epilogue()}"
    :lost_on_urgent_mail(died_at) => return "{obituary(died_at, replies)} But {late} late."
    :still_replying => ("The thread outlasted the day, with {replies}.", how_to_hold(office))
    :undelivered => (
      "After {replies}, nobody was writing at 17:00, but mail was still waiting.",
      "Let go before the day ends.",
    )
  }

  if score.late > 0 { "{story} {late} late, too." } else { "{story} {advice}" }
}

fn how_to_hold(office: Office) -> Text {
  advice = "Hold while people type, and keep holding until the red bundles turn blue."
  if office.plan.has_auto_reply() { "{advice} Auto-reply's never does." } else { advice }
}

fn obituary(died_at: Int, replies: Str) -> Text {
  "The thread died at {time_of_day(died_at)}, after {replies}."
}
