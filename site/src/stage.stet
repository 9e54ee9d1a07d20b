// The office, with the day's figures above it and its timeline below.
import ./clock { in_seconds, time_of_day }
import ./floor { Floor }
import ./game
import ./office { Office }
import ./outcome { Outcome, outcome_of, stamp_of }
import ./pauses { left_alone }
import ./score { Score }
import ./timeline { Timeline }
import ./week { Day }

pub view Stage(
  office: Office,
  tick_fraction: F64,
  is_paused: Bool,
  caption: Str,
  is_stopped: Bool = false,
) {
  <section
    class="stage sheet"
    class.paused={is_paused}
    class.stopped={is_stopped}
    aria-label="The office"
  >
    <Figures office={office}/>
    <div class="picture">
      <Floor
        office={office}
        tick_fraction={tick_fraction}
        is_still={game.phase == :briefing and game.is_motion_reduced}
      />
      if game.phase == :closing { <Stamp outcome={outcome_of(office)}/> }
    </div>
    <p class="coach">{caption}</p>
    <Timeline office={office}/>
  </section>
}

view Figures(office: Office) {
  score = Score(office)

  <div class="figures">
    <p class="clock">
      <span class="day">"{game.day.title} "</span><time>{time_of_day(office.post.now)}</time>
    </p>
    if game.phase == :briefing {
      <Forecast day={game.day}/>
    } else {
      <dl>
        <div class="replies"><dt>"Replies"</dt><dd>{score.replies}</dd></div>
        <div class="held"><dt>"Paused"</dt><dd>{in_seconds(score.held_ticks)}</dd></div>
        <div class="late" class.bad={score.late > 0}><dt>"Late"</dt><dd>{score.late}</dd></div>
      </dl>
    }
  </div>
}

view Forecast(day: Day) {
  live replies = Score(left_alone(day.plan())).replies

  <p class="preview">
    "Preview: " <b>{@replies.with_noun("reply", "replies")}</b> " if nobody steps in"
  </p>
}

view Stamp(outcome: Outcome) {
  <p class="stamp" class.won={outcome is :won(_)} role="status">{stamp_of(outcome)}</p>
}
