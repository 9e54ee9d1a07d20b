// The office, with the day's figures above it and its timeline below.
import ./clock { in_seconds, time_of_day }
import ./floor { Floor }
import ./office { Office }
import ./outcome { Outcome, outcome_of, stamp_of }
import ./pauses { left_alone }
import ./score { Score }
import ./timeline { Timeline }
import ./week { Day }

pub type Scene =
  // The briefing's storm, with its forecast in place of the figures.
  | preview
  // The same with reduced motion, where mail never moves out of the way of a name or a dot.
  | preview_picture
  | running
  // A count-in, or a replay that isn't playing. The mail stays exactly where it was.
  | stopped
  // The end of a day that was played, with its outcome stamped on the floor.
  | stamped

pub view Stage(
  day: Day,
  office: Office,
  scene: Scene,
  tick_fraction: F64,
  is_paused: Bool,
  caption: Str,
) {
  <section
    class="stage sheet"
    class.paused={is_paused}
    class.stopped={scene == :stopped}
    aria-label="The office"
  >
    <Figures day={day} office={office} is_preview={scene is :preview | :preview_picture}/>
    <div class="picture">
      <Floor
        office={office}
        tick_fraction={tick_fraction}
        keeps_names_clear={scene == :preview_picture}
      />
      if scene == :stamped { <Stamp outcome={outcome_of(office)}/> }
    </div>
    <p class="coach">{caption}</p>
    <Timeline office={office}/>
  </section>
}

view Figures(day: Day, office: Office, is_preview: Bool) {
  score = Score(office)

  <div class="figures">
    <p class="clock">
      <span class="day">"{day.title} "</span><time>{time_of_day(office.post.now)}</time>
    </p>
    if is_preview {
      <Forecast day={day}/>
    } else {
      <dl>
        <div class="replies"><dt>"Replies"</dt><dd>{score.replies}</dd></div>
        <div class="held"><dt>"Paused"</dt><dd>{in_seconds(score.held_ticks)}</dd></div>
        <div class="late" class.bad={score.late > 0}><dt>"Late"</dt><dd>{score.late}</dd></div>
      </dl>
    }
  </div>
}

view Forecast(day: Day) {
  live replies = Score(left_alone(day.plan())).replies

  <p class="preview">
    "Preview: " <b>{@replies.with_noun("reply", "replies")}</b> " if nobody steps in"
  </p>
}

view Stamp(outcome: Outcome) {
  <p class="stamp" class.won={outcome is :won(_)} role="status">{stamp_of(outcome)}</p>
}
