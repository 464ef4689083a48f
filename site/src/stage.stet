// The canvas, which fills the window and is the game's one control.
import browser
import ./camera { Camera }
import ./draw/plants
import ./draw/scene
import ./game
import ./rules/panes { Pane }
import ./rules/point { Point, point }
import ./shown

// After a stall, the foot goes on from about where the player last saw it.
const longest_frame_ms = 100.0

// More pixels than this cost frames on a phone, and can't be seen.
const highest_density = 2.0

// For this long after a click, a press may be the second half of a double click.
const double_click_ms = 500.0

// When a click or a tap last closed a dialog, a replay or the result, unless a key has closed one
// since.
var closing_click_ms: F64? = none

// Whose plants are on the backdrop. It's none while that's blank.
var painted: Pane? = none

fn animate(canvas: HTMLCanvasElement) {
  pen = canvas.get_context("2d", alpha: false) else return
  backdrop = plants.new_sheet()

  // A canvas that the browser has lost comes back blank, and the two may come back at different
  // times.
  for surface in [canvas, backdrop.canvas] { surface.on_contextrestored(_ => @painted = none) }

  var last_frame = await Window.next_frame()
  loop {
    if @painted != shown.course.pane {
      @painted = shown.course.pane
      plants.paint(backdrop, shown.course.pane)
    }

    size = point(F64(max(canvas.client_width, 1)), F64(max(canvas.client_height, 1)))
    sharpen(canvas)
    scene.paint(pen, camera_for(size), backdrop.canvas, shown.play)
    now = await Window.next_frame()
    shown.advance(min(now - last_frame, longest_frame_ms))
    last_frame = now
  }
}

fn camera_for(size: Point) -> Camera {
  // The header's height depends on whether its words wrap.
  header_height = F64(document.element("header.panel").offset_height)
  whole = camera.at_result(size, shown.play.climb.glass.height, header_height)

  overview = shown.play.overview()
  is_calm = Window.matches_media("(prefers-reduced-motion: reduce)")
  near = camera.following(size, shown.play.watched_height)
  near.toward(whole, if is_calm { overview.ceil() } else { overview })
}

// Setting a canvas's size wipes it, so that's only done when the size has changed.
fn sharpen(canvas: HTMLCanvasElement) {
  density = min(window.device_pixel_ratio, highest_density)
  width = (F64(canvas.client_width) * density).round().to_int_clamped(1)
  height = (F64(canvas.client_height) * density).round().to_int_clamped(1)
  if canvas.width != width { canvas.width = width }
  if canvas.height != height { canvas.height = height }
}

pub fn key_down(event: KeyEvent) {
  if event.key != " " { return }
  event.prevent_default()
  if not event.repeat { game.press(:key) }
}

// A button that gets the focus while Space is held would take the key's next repeat for a press. A
// keydown never leaves a dialog, so the page and its dialog each need this.
pub fn ignore_held_space(event: KeyEvent) {
  if event.key == " " and event.repeat { event.prevent_default() }
}

// Call this with the click that closed a dialog, a replay or the result. A key that presses a
// button sends a click too, whose count is 0.
pub fn note_closing(click: PointerEvent) {
  @closing_click_ms = if click.click_count > 0 { click.time_stamp } else { none }
}

pub fn forget_closing() { @closing_click_ms = none }

// This goes by the events' own times, since a slow phone may still be laying out the new pane.
pub fn is_second_click(press: PointerEvent) -> Bool {
  @closing_click_ms is some(first) and press.time_stamp - first < double_click_ms
}

fn holder_of(event: PointerEvent) -> game.Holder {
  if event.touch or event.pen { :pointer(event.id) } else { :mouse }
}

fn pointer_down(event: PointerEvent) {
  // The glass prevents a touch's default, so the browser won't move the focus.
  if event.touch or event.pen { Window.focus("glass") }
  if event.button == 0 and not is_second_click(event) { game.press(holder_of(event)) }
}

pub view Stage() {
  <canvas
    id="glass"
    tabindex="0"
    autofocus
    role="application"
    aria-label="A gecko on the glass. Hold Space to lift a foot, and let go to plant it."
    on.mount={await animate(element)}
    on.keydown={key_down(event)}
    // A touch would otherwise end with a click on whatever is under it by then, and with a mouseup,
    // which would plant a foot that the mouse is holding.
    on.touchstart.prevent={}
    on.pointerdown={pointer_down(event)}
    // With this handler, the canvas hears of a release that happens outside it.
    on.pointermove={}
    on.pointerup={game.let_go(holder_of(event))}
    // The mouse has no pointerup until all of its buttons are up.
    on.mouseup={if event.button == 0 { game.let_go(:mouse) }}
    on.pointercancel={game.lose(holder_of(event))}
    on.contextmenu.prevent={}
  ></canvas>
}
