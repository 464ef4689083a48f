// Shapes that the rest of the drawing is made from.
import browser
import math { tau }
import ../rules/point { Point }

pub type Pen = CanvasRenderingContext2D

// A canvas that isn't on the page, to paint something once and keep it.
pub fn blank_sheet(width: Int, height: Int) -> Pen {
  canvas = document.create_element("canvas")
  canvas.width = width
  canvas.height = height
  canvas.get_context("2d") else panic("this browser has no 2D canvas")
}

// Adds a circle to the current path, so that many can be filled at once.
pub fn add_circle(pen: Pen, center: Point, radius: F64) {
  pen.move_to(center.x + radius, center.y)
  pen.arc(center.x, center.y, radius, 0, tau)
}

pub fn disc(pen: Pen, center: Point, radius: F64, color: Str) {
  oval(pen, center, radius, radius, 0.0, color)
}

pub fn oval(pen: Pen, center: Point, long: F64, short: F64, angle: F64, color: Str) {
  pen.begin_path()
  pen.ellipse(center.x, center.y, long, short, angle, 0, tau)
  pen.fill_style = color
  pen.fill()
}

pub fn ring(pen: Pen, center: Point, radius: F64, width: F64, color: Str) {
  pen.begin_path()
  add_circle(pen, center, radius)
  stroke(pen, width, color)
}

pub fn line(pen: Pen, points: [Point], width: F64, color: Str) {
  pen.begin_path()
  for place in points { pen.line_to(place.x, place.y) }
  stroke(pen, width, color)
}

pub fn stroke(pen: Pen, width: F64, color: Str) {
  pen.line_width = width
  pen.line_cap = :round
  pen.line_join = :round
  pen.stroke_style = color
  pen.stroke()
}

// Starts a path that's a closed, smooth outline, which passes near each of the points.
fn trace_blob(pen: Pen, points: [Point]) {
  last = points.last() else return
  start = last.toward(points[0], 0.5)
  pen.begin_path()
  pen.move_to(start.x, start.y)
  for index, corner in points {
    end = corner.toward(points[(index + 1) % points.size], 0.5)
    pen.quadratic_curve_to(corner.x, corner.y, end.x, end.y)
  }
}

pub fn blob(pen: Pen, points: [Point], color: Str) {
  trace_blob(pen, points)
  pen.fill_style = color
  pen.fill()
}

// A patch of light that fades to nothing at its edge. `rgb` is three numbers, as in "255 200 90".
pub fn glow(pen: Pen, center: Point, radius: F64, rgb: Str, strength: F64) {
  light = pen.create_radial_gradient(center.x, center.y, 0, center.x, center.y, radius)
  light.add_color_stop(0, "rgb({rgb} / {strength})")
  light.add_color_stop(0.45, "rgb({rgb} / {strength * 0.4})")
  light.add_color_stop(1, "rgb({rgb} / 0)")
  pen.fill_style = light
  pen.fill_rect(center.x - radius, center.y - radius, radius * 2.0, radius * 2.0)
}

// The camera points y up, which would turn text upside down.
pub fn label(pen: Pen, text: Str, center: Point, size: F64, color: Str) {
  pen.save()
  pen.translate(center.x, center.y)
  pen.scale(1, -1)
  pen.font = "600 {size}px system-ui, sans-serif"
  pen.text_align = :center
  pen.fill_style = color
  pen.fill_text(text, 0, size * 0.36)
  pen.restore()
}

// A number from 0 to 1 that looks random, but is the same on every frame for the same seed.
pub fn noise(seed: F64) -> F64 { ((seed * 12.9898).sin() * 43758.5453).floor_mod(1.0) }
