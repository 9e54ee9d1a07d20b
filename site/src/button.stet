// The pause button, which keys and fingers can hold at the same time.

pub type Grip = key(Text) | pointer(Int)

pub type Button { grips: Set<Grip> = Set(), was_let_go: Bool = false }

pub fn Button.new() -> Button { Button {} }

pub fn Button.is_down(self) -> Bool { @grips.size > 0 }

pub fn Button.press(edit self, grip: Grip) { @grips.add(grip) }

pub fn Button.release(edit self, grip: Grip) {
  if not @grips.has(grip) { return }
  @grips.swap_remove(grip)
  if not @is_down() { @was_let_go = true }
}

// Returns whether the next tick is paused. Letting go always opens the mail for a tick, even if the
// button is pressed again before that tick comes.
pub fn Button.pauses_next_tick(edit self) -> Bool {
  was_let_go = replace(edit @was_let_go, false)
  @is_down() and not was_let_go
}

test "the mail is paused until the last grip lets go" {
  var button = Button()
  button.press(:key(" "))
  button.press(:pointer(1))
  button.release(:key(" "))
  button.release(:pointer(2))
  expect button.pauses_next_tick()
  button.release(:pointer(1))
  expect not button.pauses_next_tick() and not button.pauses_next_tick()
}

test "letting go between two ticks opens the mail for just one" {
  var button = Button()
  button.press(:pointer(1))
  button.release(:pointer(1))
  button.press(:pointer(1))
  expect not button.pauses_next_tick()
  expect button.pauses_next_tick()
}
