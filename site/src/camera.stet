// Which part of the terrarium the window shows.
import ./rules/glass { half_width }
import ./rules/point { Point, point }

// The soil is at this height, and the lid is this far above the end of the climb.
pub const floor = -290.0
pub const headroom = 290.0

// The most that any one mark sticks out from its middle.
const widest_mark = 45.0

// `size` is the window's, in pixels. `height` is what's at its middle, and `zoom` is in pixels for
// each unit of the glass.
pub data Camera { size: Point, height: F64, zoom: F64 }

// Keeps the gecko a little below the middle, since what matters is the glass ahead of it.
pub fn following(size: Point, body_height: F64) -> Camera {
  zoom = min(size.x / (2.0 * half_width + 10.0), size.y / 640.0)
  Camera { size, height: body_height + 20.0, zoom }
}

pub fn Camera.span(self) -> F64 { @size.y / @zoom }
pub fn Camera.half_span(self) -> F64 { @size.x / @zoom / 2.0 }
pub fn Camera.top(self) -> F64 { @height + @span() / 2.0 }
pub fn Camera.bottom(self) -> F64 { @height - @span() / 2.0 }

pub fn Camera.shows(self, place: Point) -> Bool {
  @bottom() - widest_mark < place.y < @top() + widest_mark
}

// Where a place on the glass is in the window, in pixels from its top left corner.
pub fn Camera.to_window(self, place: Point) -> Point {
  @size / 2.0 + point(place.x, @height - place.y) * @zoom
}

test "the whole width of the pane is in view, whatever the window's shape" (
  width: u16,
  height: u16,
) {
  size = point(F64(width) + 1.0, F64(height) + 1.0)
  camera = following(size, 300.0)
  expect camera.to_window(point(-half_width, 0.0)).x > 0.0
  expect camera.to_window(point(half_width, 0.0)).x < size.x
}
