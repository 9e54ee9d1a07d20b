// A game in which the player pauses an office's mail to break up a reply-all storm.
import ./briefing { Briefing }
import ./feed { Feed, UrgentQueue }
import ./game
import ./hold_button { HoldButton }
import ./stage { Stage }
import ./week { Day }

view Page() {
  <div class="page light" on.keydown={press_key(event)} on.keyup={release_key(event)}>
    <header>
      <h1>"Please Stop Replying All"</h1>
      <Days/>
    </header>
    <main class="game">
      <Stage/>
      <aside>
        if game.phase is :playing | :closing {
          <HoldButton/>
          <UrgentQueue/>
          <Feed/>
        } else {
          <Briefing/>
        }
      </aside>
    </main>
  </div>
}

view Days() {
  <nav aria-label="Days">
    for day in Day.all {
      <button class="plain" aria-current={day == game.day} on.click={game.choose(day)}>
        {day.title}
      </button>
    }
  </nav>
}

// During play the space bar is the pause button, whatever has the focus.
fn press_key(event: KeyEvent) {
  if event.key != " " or game.phase is not :playing | :closing { return }
  event.prevent_default()
  game.press(:key(" "))
}

fn release_key(event: KeyEvent) {
  if event.key == " " and game.is_holding { event.prevent_default() }
  game.release(:key(event.key))
}
