// The office, with the day's figures above it and its timeline below.
import ./clock { in_seconds, time_of_day }
import ./coach
import ./floor { Floor }
import ./game
import ./office { left_alone }
import ./outcome { outcome_of }
import ./score { Score }
import ./timeline { Timeline }
import ./week { Day }

pub view Stage() {
  <section class="stage sheet" class.paused={game.is_holding} aria-label="The office">
    <Figures/>
    <div class="picture">
      <Floor office={game.office} tick_fraction={game.tick_fraction} is_still={game.is_still}/>
      if game.phase == :closing { <Stamp/> }
    </div>
    <p class="coach">
      if game.phase != :briefing { "{coach.advice(game.office, game.is_holding)}" }
    </p>
    <Timeline office={game.office}/>
  </section>
}

view Figures() {
  score = game.current_score

  <div class="figures">
    <p class="clock">
      <span class="day">"{game.day.title} "</span><time>{time_of_day(game.office.post.now)}</time>
    </p>
    if game.phase == :briefing {
      <Forecast day={game.day}/>
    } else {
      <dl>
        <div class="replies"><dt>"Replies"</dt><dd>{score.replies}</dd></div>
        <div class="held"><dt>"Paused"</dt><dd>{in_seconds(score.held_ticks)}</dd></div>
        <div class="late" class.bad={score.late > 0}><dt>"Late"</dt><dd>{score.late}</dd></div>
      </dl>
    }
  </div>
}

view Forecast(day: Day) {
  live replies = Score(left_alone(day.plan())).replies

  <p class="preview">
    "Preview: " <b>{@replies.with_noun("reply", "replies")}</b> " if nobody steps in"
  </p>
}

view Stamp() {
  <p class="stamp" class.won={game.current_score.is_won()} role="status">
    {outcome_of(game.office).stamp}
  </p>
}
