// The first half of a double click may close a dialog, a replay or the result, and the second would
// then land on the glass. This notices such a click by what it did, so a button needn't report it.
import browser
import ./dialogs
import ./game
import ./watching

// For this long after a click, a press may be the second half of a double click.
const double_click_ms = 500.0

// What the player has in front of them.
type Layer = climb | result | replay | dialog

live top_layer: Layer = if dialogs.open is not none {
  :dialog
} else if watching.is_open {
  :replay
} else if game.play.climb.is_over() {
  :result
} else {
  :climb
}

data Click { time_stamp: F64, led_to: Layer }

var before_click = Layer.climb

// The click that last changed the top layer. It's none if that was a key's.
var first_half: Click? = none

// Goes around all of the page's buttons. The glass stays outside, or Stet would count it as a
// control, and drop some quick clicks on it.
pub view Guard(children: view()) {
  <div
    role="presentation"
    on.mount={window.on_click(_ => @before_click = @top_layer, capture: true)}
    on.click={after_click(event)}
  >
    children()
  </div>
}

// A click never leaves a dialog, so each kind of dialog passes its own to this.
pub fn after_click(click: PointerEvent) {
  if @top_layer == @before_click { return }

  // A key that presses a button sends a click too, whose count is 0.
  @first_half = if click.click_count == 0 {
    none
  } else {
    Click { time_stamp: click.time_stamp, led_to: @top_layer }
  }
}

// This goes by the events' own times, since a slow phone may still be laying out the new pane.
pub fn is_second_half(press: PointerEvent) -> Bool {
  first = @first_half else return false

  // Escape sends no click as it closes a dialog or a replay.
  was_escaped = first.led_to is :dialog | :replay and first.led_to != @top_layer
  not was_escaped and press.time_stamp - first.time_stamp < double_click_ms
}
