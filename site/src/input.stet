// Turns Space, the mouse and fingers into holding a foot and letting it go.
import ./double_click
import ./game
import ./holder { Holder }
import ./watching

fn press(by: Holder) {
  if not watching.is_open and holder.grab(by) { game.hold() }
}

fn let_go(by: Holder) {
  if holder.give_up(by) { game.release() }
}

pub fn key_down(event: KeyEvent) {
  if event.key != " " { return }
  event.prevent_default()
  if not event.repeat { press(:key) }
}

pub fn key_up(event: KeyEvent) {
  if event.key == " " { let_go(:key) }
}

// A button that gets the focus while Space is held would take the key's next repeat for a press. A
// keydown never leaves a dialog, so the page and its dialog each need this.
pub fn ignore_held_space(event: KeyEvent) {
  if event.key == " " and event.repeat { event.prevent_default() }
}

fn holder_of(event: PointerEvent) -> Holder {
  if event.touch or event.pen { :pointer(event.id) } else { :mouse }
}

pub fn pointer_down(event: PointerEvent) {
  // The glass prevents a touch's default, so the browser won't move the focus.
  if event.touch or event.pen { Window.focus("glass") }
  if event.button == 0 and not double_click.is_second_half(event) { press(holder_of(event)) }
}

pub fn pointer_up(event: PointerEvent) { let_go(holder_of(event)) }

// The mouse has no pointerup until all of its buttons are up.
pub fn mouse_up(event: PointerEvent) {
  if event.button == 0 { let_go(:mouse) }
}

pub fn pointer_cancel(event: PointerEvent) {
  if holder.give_up(holder_of(event)) { game.interrupt() }
}

// A key that's let go in another window is never reported.
task pause_when_away {
  loop {
    await wait_until_away()
    game.interrupt()
  }
}

// A phone can hide a tab without taking its focus, which no test can do, so the claim stands in.
fn wait_until_away() {
  claim before Window.wait_for(events) { events.has("blur") and events.has("visibilitychange") }

  await Window.wait_for(["blur", "visibilitychange"])
}
