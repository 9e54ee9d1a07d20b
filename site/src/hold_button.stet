// The game's one control. The space bar is heard by the whole page, in app.stet.
import icons { Icon }
import ./game

pub view HoldButton() {
  <button
    id="hold"
    class="hold plain"
    autofocus
    aria-label="Hold to pause the mail"
    aria-pressed={game.is_holding}
    on.pointerdown={if event.button == 0 { game.press(:pointer(event.id)) }}
    // With this handler, the button follows a pointer that slides off it.
    on.pointermove={}
    on.pointerup={game.release(:pointer(event.id))}
    on.pointercancel={game.release(:pointer(event.id))}
    on.contextmenu.prevent={}
    on.keydown.enter.prevent={game.grip_with_key(event)}
  >
    <Icon name={icons.pause}/>
    <span>
      <strong>
        if game.is_holding { "Mail is paused" } else { "Hold to pause" }
      </strong>
      <small>
        if game.is_holding { "Let go to deliver" } else { "This button, or the space bar" }
      </small>
    </span>
  </button>
}
