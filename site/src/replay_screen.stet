// A finished day, with the controls to move about in it.
import icons { Icon }
import ./clock { time_of_day }
import ./feed { Feed, UrgentQueue }
import ./game
import ./moment_list { MomentList }
import ./office { Office }
import ./playback
import ./replay { Replay, was_paused }
import ./stage { Stage }

pub view ReplayScreen(replay: Replay) {
  office = replay.offices[playback.tick]

  <main class="replay">
    <Stage
      day={game.day}
      office={office}
      scene={if playback.is_playing { :running } else { :stopped }}
      tick_fraction={playback.tick_fraction}
      is_paused={was_paused(office)}
      caption={caption_of(office)}
    />
    <aside>
      <Controls office={office}/>
      <UrgentQueue office={office}/>
      <MomentList replay={replay}/>
      <Feed office={office}/>
    </aside>
  </main>
}

fn caption_of(office: Office) -> Str {
  if office.is_over() { return "The day is over." }
  if was_paused(office) { "Mail is paused." } else { "Mail is getting through." }
}

view Controls(office: Office) {
  <section class="controls" aria-label="The replay">
    // The focus comes here and not to a button, which an Enter that's still down would click.
    <input
      type="range"
      autofocus
      aria-label="Time of day"
      aria-valuetext={time_of_day(playback.tick)}
      min="0"
      max={playback.last_tick}
      value={playback.tick}
      on.pointerdown={playback.stop()}
      on.input={playback.stop_at(value)}
    />
    <div>
      <button
        aria-label="Back a minute"
        data-tip="Back a minute"
        data-tip-keys="←"
        on.click={playback.step(-1)}
      >
        <Icon name={icons.chevron_left}/>
      </button>
      <button
        aria-disabled={playback.is_at_end}
        aria-keyshortcuts="Space"
        on.click={playback.play_or_stop()}
      >
        <Icon name={if playback.is_playing { icons.square } else { icons.play }}/>
        if playback.is_playing { "Stop" } else { "Play" }
      </button>
      <button
        aria-label="Forward a minute"
        data-tip="Forward a minute"
        data-tip-keys="→"
        on.click={playback.step(1)}
      >
        <Icon name={icons.chevron_right}/>
      </button>
    </div>
    <button class="primary" disabled={playback.is_at_end} on.click={game.take_over(office)}>
      "Take over from here"
    </button>
    <button on.click={game.show_report()}>"Back to the report"</button>
  </section>
}

// These keys work whatever has the focus. The browser keeps its own, such as Alt and Left.
pub fn steer_by_key(event: KeyEvent) {
  if event.alt or event.ctrl or event.meta { return }
  match event.key {
    " " => if not event.repeat { playback.play_or_stop() }
    "ArrowLeft" => playback.step(-1)
    "ArrowRight" => playback.step(1)
    else => return
  }

  event.prevent_default()
}
