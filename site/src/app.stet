// A game in which the player pauses an office's mail to break up a reply-all storm.
import ./briefing { Briefing }
import ./button
import ./clock { ticks_per_second }
import ./coach
import ./feed { Feed, UrgentQueue }
import ./game
import ./header { Header }
import ./hold_button { HoldButton }
import ./office
import ./pauses
import ./playback
import ./replay
import ./replay_screen { ReplayScreen }
import ./report { Report }
import ./saved
import ./solutions
import ./sound
import ./stage { Scene, Stage }

// A day in play can't move on without asking the button.
claim never uses office.Office.tick except [
  game.play_tick,
  game.preview_tick,
  game.preview_of,
  pauses.left_alone,
  replay.Replay.new,
  solutions.example,
]

claim never uses button.Button.pauses_next_tick except [game.play_tick]
claim never uses button.Button.forget_letting_go except [game.count_down]

// Only the space bar and the button on the screen can press it.
claim never uses button.Button.press except [hold_by_space_bar, HoldButton]

// Nothing else writes to the browser's storage, where the stars are kept.
claim never uses Storage.set except [saved.keep_best, saved.toggle_mute]

// Stars are kept only as an ordinary day closes, and there's sound only in play.
claim never uses saved.keep_best except [game.keep_stars]
claim never uses sound.play except [game.play_cues]

view Page() {
  <div
    id="top"
    class="page light"
    class.in-play={game.is_in_play}
    class.compact={game.is_in_play or game.phase == :replay}
    on.keydown={route_key_down(event)}
    on.keyup={route_key_up(event)}
  >
    <Header/>
    match game.phase {
      :report => <Report day={game.day} office={game.office} is_practice={game.is_practice}/>
      :replay => if playback.watched is some(watched) { <ReplayScreen replay={watched}/> }
      else => <Game/>
    }
  </div>
}

view Game() {
  live is_counting_in = game.phase == :counting_in
  live scene: Scene = match game.phase {
    :briefing => if game.is_motion_reduced { :preview_picture } else { :preview }
    :counting_in => :stopped
    :closing => :stamped
    else => :running
  }

  live advice: Text = match game.phase {
    :briefing => ""
    :counting_in => "Get ready. Hold now to begin with the mail paused."
    else => coach.advice(game.office, game.is_holding)
  }

  <main class="game">
    <Stage
      day={game.day}
      office={game.office}
      scene={@scene}
      tick_fraction={if @is_counting_in { 0.0 } else { game.tick_fraction }}
      is_paused={game.is_holding}
      caption={@advice}
    />
    <aside>
      if game.phase == :briefing {
        <Briefing/>
      } else {
        <div class="button-row">
          if @is_counting_in { <CountIn/> }
          <HoldButton/>
        </div>
        <UrgentQueue office={game.office}/>
        <Feed office={game.office}/>
      }
    </aside>
  </main>
}

view CountIn() {
  <p class="count-in" role="status">{game.ticks_to_count.ceil_div(ticks_per_second)}</p>
}

// Every key that goes down comes here, whatever has the focus.
fn route_key_down(event: KeyEvent) {
  if game.phase == :replay { replay_screen.steer_by_key(event) }
  if event.key == " " { hold_by_space_bar(event) } else { header.run_shortcut(event) }
}

fn hold_by_space_bar(event: KeyEvent) {
  // A space bar that's still down from the game mustn't scroll the report away.
  if game.is_in_play or event.repeat { event.prevent_default() }
  if game.is_in_play { game.grip_with_key(event) }
}

fn route_key_up(event: KeyEvent) {
  if event.key == " " and (game.is_holding or game.phase == :replay) { event.prevent_default() }
  game.release(:key(event.key))
}
