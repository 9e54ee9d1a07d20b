// The list of a replay's moments, each of which leads to its place in the day.
import ./clock { time_of_day }
import ./moments { Moment, moments_of }
import ./playback
import ./replay { Replay }

pub view MomentList(replay: Replay) {
  live listed = moments_of(replay)

  <section class="moments sheet" aria-label="Moments">
    <h2>"Moments"</h2>
    if @listed.is_empty() {
      <p class="muted">
        "You never let go of a pause, and nothing was late. Find where people start typing, take over there, and hold."
      </p>
    } else {
      <ol>
        for index, moment in @listed key index {
          <li>
            <button
              class="plain"
              class.harmless={moment.event is :letting_go(_, [])}
              aria-current={moment.stop() == playback.tick}
              on.click={choose(moment)}
            >
              <b>"{time_of_day(moment.tick)} "</b><span>{moment.event.words()}</span>
            </button>
          </li>
        }
      </ol>
    }
  </section>
}

fn choose(moment: Moment) {
  playback.stop_at(moment.stop())

  // On a small screen, the list is below the floor.
  Window.scroll_to("top")
}
