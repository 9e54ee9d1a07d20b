// A game in which the player pauses an office's mail to break up a reply-all storm.
import ./briefing { Briefing }
import ./feed { Feed, UrgentQueue }
import ./game
import ./goals { Star }
import ./hold_button { HoldButton }
import ./report { Report }
import ./saved
import ./stage { Stage }
import ./week { Day }

view Page() {
  <div class="page light" on.keydown={press_key(event)} on.keyup={release_key(event)}>
    <header>
      <h1>"Please Stop Replying All"</h1>
      <Days/>
    </header>
    if game.phase == :report { <Report day={game.day} office={game.office}/> } else { <Game/> }
  </div>
}

view Game() {
  <main class="game">
    <Stage/>
    <aside>
      if game.phase == :briefing {
        <Briefing/>
      } else {
        <HoldButton/>
        <UrgentQueue/>
        <Feed/>
      }
    </aside>
  </main>
}

view Days() {
  <nav aria-label="Days">
    for day in Day.all {
      stars = saved.best_stars(day)
      <button
        class="plain"
        aria-label={day.title}
        aria-description="{stars} of 3 stars"
        aria-current={day == game.day}
        on.click={game.choose(day)}
      >
        {day.title}
        <span class="stars">
          for index in 0..3 { <Star is_lit={index < stars}/> }
        </span>
      </button>
    }
  </nav>
}

// During play the space bar is the pause button, whatever has the focus.
fn press_key(event: KeyEvent) {
  if event.key != " " { return }
  is_in_play = game.phase is :playing | :closing

  // A space bar that's still down from the game mustn't scroll the report away.
  if is_in_play or event.repeat { event.prevent_default() }
  if is_in_play { game.press(:key(" ")) }
}

fn release_key(event: KeyEvent) {
  if event.key == " " and game.is_holding { event.prevent_default() }
  game.release(:key(event.key))
}
