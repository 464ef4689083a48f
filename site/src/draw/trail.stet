// The prints that the gecko has left, and the skids where it slipped.
import browser
import ../camera { Camera }
import ../rules/climb { Climb }
import ../rules/grip { grip, strength }
import ../rules/point { point }
import ./guide { rgb }
import ./pen { Pen, glow, line }
import ./toes

// The prints are faint during the climb, and light up as `overview` goes from 0 to 1. Each has the
// color of the grip that it found.
pub fn paint(pen: Pen, camera: Camera, climb: Climb, overview: F64) {
  for skid in climb.skids {
    // At the bottom of the pane, a foot may have had nowhere to slide.
    if skid.from.y - skid.to.y < 10.0 { continue }
    for toe in [-12.0, -4.0, 4.0, 12.0] {
      shift = point(toe, 0.0)
      line(
        pen,
        [skid.from + shift, skid.to + shift],
        2.2,
        "rgb(255 130 110 / {0.14 + 0.26 * overview})",
      )
    }
  }

  for print in climb.prints {
    if not camera.shows(print.hold.place) { continue }
    color = rgb(strength(grip(print.hold.surface, print.specks)))
    if overview > 0.0 { glow(pen, print.hold.place, 40.0, color, 0.22 * overview) }
    toes.print(pen, print.foot, print.hold.place, "rgb({color} / {0.26 + 0.7 * overview})")
  }
}
