// The canvas, which fills the window and is the game's one control.
import browser
import ./camera { Camera }
import ./draw/plants
import ./draw/scene
import ./input
import ./rules/panes { Pane }
import ./rules/point { Point, point }
import ./shown

// After a stall, the foot goes on from about where the player last saw it.
const longest_frame_ms = 100.0

// More pixels than this cost frames on a phone, and can't be seen.
const highest_density = 2.0

// Whose plants are on the backdrop. It's none while that's blank.
var painted: Pane? = none

fn animate(canvas: HTMLCanvasElement) {
  pen = canvas.get_context("2d", alpha: false) else return
  backdrop = plants.new_sheet()

  // A canvas that the browser has lost comes back blank, and the two may come back at different
  // times.
  for surface in [canvas, backdrop.canvas] { surface.on_contextrestored(_ => @painted = none) }

  var last_frame = await Window.next_frame()
  loop {
    if @painted != shown.course.pane {
      @painted = shown.course.pane
      plants.paint(backdrop, shown.course.pane)
    }

    size = point(F64(max(canvas.client_width, 1)), F64(max(canvas.client_height, 1)))
    sharpen(canvas)
    scene.paint(pen, camera_for(size), backdrop.canvas, shown.play)
    now = await Window.next_frame()
    shown.advance(min(now - last_frame, longest_frame_ms))
    last_frame = now
  }
}

fn camera_for(size: Point) -> Camera {
  // The header's height depends on whether its words wrap.
  header_height = F64(document.element("header.panel").offset_height)
  whole = camera.at_result(size, shown.play.climb.glass.height, header_height)

  overview = shown.play.overview()
  is_calm = Window.matches_media("(prefers-reduced-motion: reduce)")
  near = camera.following(size, shown.play.watched_height)
  near.toward(whole, if is_calm { overview.ceil() } else { overview })
}

// Setting a canvas's size wipes it, so that's only done when the size has changed.
fn sharpen(canvas: HTMLCanvasElement) {
  density = min(window.device_pixel_ratio, highest_density)
  width = (F64(canvas.client_width) * density).round().to_int_clamped(1)
  height = (F64(canvas.client_height) * density).round().to_int_clamped(1)
  if canvas.width != width { canvas.width = width }
  if canvas.height != height { canvas.height = height }
}

pub view Stage() {
  <canvas
    id="glass"
    tabindex="0"
    autofocus
    role="application"
    aria-label="A gecko on the glass. Hold Space to lift a foot, and let go to plant it."
    on.mount={await animate(element)}
    on.keydown={input.key_down(event)}
    // A touch would otherwise end with a click on whatever is under it by then, and with a mouseup,
    // which would plant a foot that the mouse is holding.
    on.touchstart.prevent={}
    on.pointerdown={input.pointer_down(event)}
    // With this handler, the canvas hears of a release that happens outside it.
    on.pointermove={}
    on.pointerup={input.pointer_up(event)}
    on.mouseup={input.mouse_up(event)}
    on.pointercancel={input.pointer_cancel(event)}
    on.contextmenu.prevent={}
  ></canvas>
}
