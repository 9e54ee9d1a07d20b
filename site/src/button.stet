// The pause button, which keys and fingers can hold at the same time.

pub type Grip = key(Text) | pointer(Int)

pub type Button { grips: Set<Grip> = Set(), was_let_go: Bool = false }

pub fn Button.new() -> Button {
  claim every grip: Grip { not result.grips.has(grip) }
  claim not result.was_let_go

  Button {}
}

pub fn Button.is_down(self) -> Bool {
  claim result == any grip: Grip { @grips.has(grip) }

  @grips.size > 0
}

pub fn Button.press(edit self, grip: Grip) {
  claim every other: Grip {
    @grips.has(other) == (other == grip or old @grips.has(other))
  }

  claim @was_let_go == old @was_let_go

  @grips.add(grip)
}

pub fn Button.release(edit self, grip: Grip) {
  claim every other: Grip {
    @grips.has(other) == (other != grip and old @grips.has(other))
  }

  claim @was_let_go == (old @was_let_go or ((old self).is_down() and not @is_down()))

  if not @grips.has(grip) { return }
  @grips.swap_remove(grip)
  if not @is_down() { @was_let_go = true }
}

// Whether it's down, and hasn't come up since the last tick.
pub spec fn Button.is_held_throughout(self) -> Bool { @is_down() and not @was_let_go }

// After a count-in, all that matters is whether it's down now.
pub fn Button.forget_letting_go(edit self) {
  claim @grips == old @grips and @is_held_throughout() == (old self).is_down()

  @was_let_go = false
}

// Returns whether the next tick is paused. Letting go always opens the mail for a tick, even if the
// button is pressed again before that tick comes.
pub fn Button.pauses_next_tick(edit self) -> Bool {
  claim result == (old self).is_held_throughout()
  claim @grips == old @grips and not @was_let_go

  was_let_go = replace(edit @was_let_go, false)
  @is_down() and not was_let_go
}

test "the mail is paused until the last grip lets go" {
  var button = Button()
  button.press(:key(" "))
  button.press(:pointer(1))
  button.release(:key(" "))
  button.release(:pointer(2))
  expect button.pauses_next_tick()
  button.release(:pointer(1))
  expect not button.pauses_next_tick() and not button.pauses_next_tick()
}

test "letting go between two ticks opens the mail for just one" {
  var button = Button()
  button.press(:pointer(1))
  button.release(:pointer(1))
  button.press(:pointer(1))
  expect not button.pauses_next_tick()
  expect button.pauses_next_tick()
}
