// The terrarium around the pane: its frame, the soil at the bottom and the lamp on top.
import browser
import ../camera { Camera, floor, headroom }
import ../rules/glass { half_width, units_per_cm, whole_cm }
import ../rules/point { point }
import ./pen { Pen, disc, glow, label, line, noise, oval }

const frame_width = 12.0
const frame_color = "#0b1210"

// The film on ordinary glass, and the long reflections that show that it's there.
pub fn sheen(pen: Pen, height: F64) {
  pen.save()
  pen.begin_path()
  pen.rect(-half_width, floor, half_width * 2.0, height + headroom - floor)
  pen.fill_style = "rgb(150 200 190 / 0.05)"
  pen.fill()
  pen.clip()
  for streak in 0..4 {
    start = point(-half_width - 80.0, F64(streak) * 610.0 - 330.0)
    end = start + point(640.0, 520.0)
    line(pen, [start, end], 90.0, "rgb(220 255 245 / 0.025)")
    line(pen, [start + point(0.0, 92.0), end + point(0.0, 92.0)], 16.0, "rgb(220 255 245 / 0.03)")
  }

  pen.restore()
}

pub fn frame(pen: Pen, camera: Camera, height: F64) {
  top = height + headroom
  if camera.bottom() < floor + 60.0 { soil(pen, camera) }
  for side in [-1.0, 1.0] {
    // The neighboring panes are dimmed, so that the page's words can be read over them.
    pen.fill_style = "rgb(3 10 9 / 0.42)"
    pen.fill_rect(side * half_width, camera.bottom(), side * camera.reach(), camera.span())
    pen.fill_style = frame_color
    pen.fill_rect(side * half_width, floor, side * frame_width, top - floor)
    edge = [point(side * half_width, floor), point(side * half_width, top)]
    line(pen, edge, 1.2, "rgb(170 230 210 / 0.35)")
  }

  ruler(pen, camera, height)
  if camera.top() > top - 300.0 { lid(pen, camera, top) }
}

fn ruler(pen: Pen, camera: Camera, height: F64) {
  for cm in 0..=whole_cm(height) {
    edge = point(-half_width, F64(cm) * units_per_cm)
    if not camera.shows(edge) { continue }
    length = if cm % 5 == 0 { 12.0 } else { 6.0 }
    line(pen, [edge, edge + point(length, 0.0)], 1.0, "rgb(210 240 225 / 0.3)")
    if cm % 5 == 0 {
      label(pen, "{cm}", edge + point(23.0, 0.0), 10.0, "rgb(210 240 225 / 0.45)")
    }
  }
}

fn soil(pen: Pen, camera: Camera) {
  reach = camera.reach()
  pen.fill_style = "#17110c"
  pen.fill_rect(-reach, floor, reach * 2.0, min(camera.bottom() - floor, 0.0))
  clumps = (reach / 16.0).to_int_clamped(0, 200)
  for clump in -clumps..=clumps {
    seed = F64(clump)
    place = point(seed * 16.0, floor + 6.0 * (seed * 0.4).sin())
    disc(
      pen,
      place,
      12.0 + noise(seed) * 10.0,
      "hsl({92.0 + noise(seed + 0.3) * 30.0} 42% {11.0 + noise(seed + 0.5) * 8.0}%)",
    )
    pebble = place - point(0.0, 34.0 + noise(seed + 0.7) * 70.0)
    oval(pen, pebble, 3.0 + noise(seed + 0.2) * 6.0, 3.5, seed, "#2e2319")
  }
}

fn lid(pen: Pen, camera: Camera, top: F64) {
  reach = camera.reach()
  glow(pen, point(0.0, top), 300.0, "255 200 110", 0.4)
  oval(pen, point(0.0, top), 64.0, 15.0, 0.0, "#fff1c9")
  pen.fill_style = frame_color
  pen.fill_rect(-reach, top, reach * 2.0, max(camera.top() - top, 0.0))
  slots = (reach / 14.0).to_int_clamped(0, 300)
  pen.fill_style = "rgb(255 214 150 / 0.07)"
  for slot in -slots..=slots { pen.fill_rect(F64(slot) * 14.0 - 3.0, top + 8.0, 6.0, 30.0) }
  line(pen, [point(-reach, top), point(reach, top)], 1.5, "rgb(255 214 150 / 0.3)")
}
