// The bar at the top of the page, and the shortcuts for its buttons.
import icons { Icon }
import widgets/shortcuts { Command }
import widgets/tooltips { Tooltips }
import ./clock { time_of_day }
import ./game
import ./goals { Star }
import ./playback
import ./saved
import ./week { Day }

type Shortcut = restart | mute

live commands = [
  Command { id: Shortcut.restart, label: "Start the day over", keys: "r" },
  Command { id: Shortcut.mute, label: "Mute", keys: "m" },
]

var listener = shortcuts.Listener()

pub fn run_shortcut(event: KeyEvent) {
  if event.repeat { return }
  match @listener.press(event, @commands) else return {
    :restart => if game.is_in_play { game.start_over() }
    :mute => saved.toggle_mute()
  }
}

// If this button kept the focus, an Enter that's still down would click it again at each repeat.
fn click_restart() {
  game.start_over()
  Window.focus("hold")
}

pub view Header() {
  live taken_over_at = game.takeover.map(office => time_of_day(office.post.now))
  live restart_label: Text = if @taken_over_at is some(time) {
    "Start over from the takeover at {time}"
  } else {
    "Start the day over"
  }

  <header>
    <div class="title">
      <h1>"Please Stop Replying All"</h1>
      if game.phase == :replay {
        <p class="mode">
          if playback.is_example { "Example" } else { "Replay" }
        </p>
      } else if game.is_practice {
        <p class="mode">"Practice"</p>
      }
    </div>
    <Days/>
    <div>
      <button
        class="restart ghost icon"
        aria-label={@restart_label}
        data-tip={@restart_label}
        data-tip-keys="R"
        disabled={not game.is_in_play}
        on.click={click_restart()}
      >
        <Icon name={icons.rotate_ccw}/>
        if @taken_over_at is some(time) { <small>"Back to {time}"</small> }
      </button>
      <button
        class="ghost icon"
        aria-label="Mute"
        data-tip="Mute"
        data-tip-keys="M"
        aria-pressed={saved.is_muted}
        on.click={saved.toggle_mute()}
      >
        <Icon name={if saved.is_muted { icons.volume_x } else { icons.volume_2 }}/>
      </button>
    </div>
    <Tooltips/>
  </header>
}

view Days() {
  <nav aria-label="Days">
    for day in Day.all {
      stars = saved.best_stars(day)
      <button
        class="plain"
        aria-label={day.title}
        aria-description="{stars} of 3 stars"
        aria-current={day == game.day}
        on.click={game.choose(day)}
      >
        {day.title}
        <span class="stars">
          for index in 0..3 { <Star is_lit={index < stars}/> }
        </span>
      </button>
    }
  </nav>
}
