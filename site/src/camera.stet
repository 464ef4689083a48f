// Which part of the terrarium the window shows.
import ./layout
import ./rules/glass { half_width }
import ./rules/point { Point, point }

// The soil is at this height, and the lid is this far above the end of the climb.
pub const floor = -290.0
pub const headroom = 290.0

// The most that any one mark sticks out from its middle.
const widest_mark = 45.0

// `size` is the window's, in pixels. `across` and `height` are the place at its middle, and `zoom`
// is in pixels for each unit of the glass.
pub data Camera { size: Point, across: F64 = 0.0, height: F64, zoom: F64 }

// Keeps the gecko a little below the middle, since what matters is the glass ahead of it.
pub fn following(size: Point, body_height: F64) -> Camera {
  zoom = min(size.x / (2.0 * half_width + 10.0), size.y / 640.0)
  Camera { size, height: body_height + 20.0, zoom }
}

// Shows a whole pane in the part of the window that's between these two margins, in pixels.
pub fn whole_pane(size: Point, pane_height: F64, above: F64, below: F64) -> Camera {
  (bottom, top) = (floor - 30.0, pane_height + headroom + 20.0)
  room = max(size.y - above - below, size.y / 3.0)
  zoom = min(following(size, 0.0).zoom, room / (top - bottom))
  Camera { size, height: top - (size.y / 2.0 - above) / zoom, zoom }
}

// Shows a whole pane, clear of the header and the result.
pub fn at_result(size: Point, pane_height: F64, header_height: F64) -> Camera {
  margins = layout.margins_at_result(size, header_height)
  centered = whole_pane(size, pane_height, margins.above, margins.below)
  Camera { ..centered, across: margins.right / 2.0 / centered.zoom }
}

// Mixing the spans, and not the zooms, keeps whatever both cameras show in view all the way.
pub fn Camera.toward(self, other: Camera, fraction: F64) -> Camera {
  span = @span() + (other.span() - @span()) * fraction
  Camera {
    size: @size,
    across: @across + (other.across - @across) * fraction,
    height: @height + (other.height - @height) * fraction,
    zoom: @size.y / span,
  }
}

pub fn Camera.span(self) -> F64 { @size.y / @zoom }
pub fn Camera.top(self) -> F64 { @height + @span() / 2.0 }
pub fn Camera.bottom(self) -> F64 { @height - @span() / 2.0 }

// How far the window's further side is from the middle of the pane.
pub fn Camera.reach(self) -> F64 { @size.x / @zoom / 2.0 + @across.abs() }

pub fn Camera.shows(self, place: Point) -> Bool {
  @bottom() - widest_mark < place.y < @top() + widest_mark
}

// Where a place on the glass is in the window, in pixels from its top left corner.
pub fn Camera.to_window(self, place: Point) -> Point {
  @size / 2.0 + point(place.x - @across, @height - place.y) * @zoom
}

test "the whole width of the pane is in view, whatever the window's shape" (
  width: u16,
  height: u16,
) {
  size = point(F64(width) + 1.0, F64(height) + 1.0)
  camera = following(size, 300.0)
  expect camera.to_window(point(-half_width, 0.0)).x > 0.0
  expect camera.to_window(point(half_width, 0.0)).x < size.x
}

test "the whole pane fits between the margins" {
  camera = whole_pane(point(390.0, 800.0), 1600.0, 100.0, 250.0)
  expect 100.0 < camera.to_window(point(0.0, 1600.0 + headroom)).y < 110.0
  expect 540.0 < camera.to_window(point(0.0, floor)).y < 550.0
}
