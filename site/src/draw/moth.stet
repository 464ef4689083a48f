// The moth under the lamp, which is what the gecko is climbing for.
import browser
import math { pi }
import ../play { Play }
import ../pose { ease, snout }
import ../rules/point { Point, point, polar }
import ./pen { Pen, disc, glow, line, oval }

const tongue_out_ms = 220.0
const tongue_back_ms = 320.0

pub fn paint(pen: Pen, play: Play) {
  mouth = play.pose().joint(snout - 4.0).place
  flutter = point((play.seconds * 1.7).sin() * 22.0, (play.seconds * 2.9).sin() * 7.0)
  hovering = point(mouth.x * 0.7, play.climb.glass.height + 236.0) + flutter
  since_arrival = if play.climb.stage == :arrived { play.since_end_ms } else { 0.0 }
  eaten = ease((since_arrival - tongue_out_ms) / tongue_back_ms)
  if eaten == 1.0 { return }

  place = hovering.toward(mouth, eaten)
  if since_arrival > 0.0 {
    tip = mouth.toward(place, ease(since_arrival / tongue_out_ms))
    line(pen, [mouth, tip], 7.0, "#ec6f7c")
    disc(pen, tip, 5.5, "#f58d95")
  }

  moth(pen, place, 1.0 - 0.6 * eaten, play.seconds)
}

fn moth(pen: Pen, center: Point, size: F64, seconds: F64) {
  glow(pen, center, 44.0 * size, "255 240 200", 0.3)
  open = size * (0.7 + 0.3 * (seconds * 21.0).sin())
  for side in [-1.0, 1.0] {
    oval(
      pen,
      center + point(side * 7.0 * open, -6.0 * size),
      8.0 * open,
      5.5 * size,
      -side * 0.6,
      "#d9c39a",
    )
    oval(
      pen,
      center + point(side * 10.0 * open, 3.0 * size),
      12.0 * open,
      6.5 * size,
      side * 0.4,
      "#fbf0d4",
    )
    line(pen, [center, center + polar(pi / 2.0 + side * 0.35, 15.0 * size)], 0.9, "#fbf0d4")
  }

  oval(pen, center, 3.0 * size, 9.0 * size, 0.0, "#8a6c44")
}
