// What helps the player to aim: the next foot's arc, and a figure for each foot's grip.
import browser
import ../play { Play }
import ../rules/climb { Climb }
import ../rules/feet { Foot }
import ../rules/glass { half_width, pad_radius }
import ../rules/grip { Strength, full_reach, strength }
import ../rules/point { Point, point }
import ./pen { Pen, disc, glow, label, line, ring }

const slip_color = "#ff5a4d"

pub table rgb(level: Strength) -> Str {
  :strong => "110 255 205"
  :sound  => "214 240 170"
  :weak   => "255 190 80"
  :poor   => "255 120 100"
}

// Light leaks out of the glass where a foot is pressed against it.
pub fn contact(pen: Pen, play: Play) {
  for index, pad in play.pads() {
    foot = Foot.all[index]
    glow(pen, pad, 42.0, rgb(strength(play.climb.grip(foot))), 0.5 * (1.0 - play.peel(foot)))
  }
}

pub fn aim(pen: Pen, play: Play) {
  if play.is_sliding() or play.climb.is_over() { return }
  arc(pen, play.climb)
  for index, pad in play.pads() {
    foot = Foot.all[index]
    if foot != play.climb.turn() {
      badge(pen, foot, pad, play.climb.grip(foot))
    } else if play.is_lifted() {
      forecast = play.climb.grip_at(foot, pad)
      ring(pen, pad, pad_radius, 2.2, "rgb({rgb(strength(forecast))})")
      badge(pen, foot, pad, forecast)
      if play.climb.dooms_next_lift(pad) { cross(pen, pad) }
    } else {
      beacon(pen, pad, play.seconds)
      badge(pen, foot, pad, play.climb.grip(foot))
    }
  }
}

// A ring round the foot that's next, which sends out a ripple.
fn beacon(pen: Pen, pad: Point, seconds: F64) {
  ripple = (seconds * 0.9).floor_mod(1.0)
  ring(pen, pad, 27.0, 1.6, "rgb(255 255 255 / 0.85)")
  ring(pen, pad, 27.0 + 12.0 * ripple, 1.6, "rgb(255 255 255 / {0.6 * (1.0 - ripple)})")
}

// The arc is a row of white dots for as far as the other feet can carry it, and then a red line.
fn arc(pen: Pen, climb: Climb) {
  path = climb.arc()
  limit = climb.safe_reach() else -1
  for reach in 15..=limit by 5 {
    disc(pen, path.at(reach), 2.8, "rgb(0 0 0 / 0.45)")
    disc(pen, path.at(reach), 1.7, "#fff")
  }

  if limit == full_reach { return }
  beyond = List.filled_by(full_reach - limit, index => path.at(limit + 1 + index))
  line(pen, beyond, 6.5, "rgb(0 0 0 / 0.45)")
  line(pen, beyond, 3.6, slip_color)
  disc(pen, beyond[0], 4.4, slip_color)
}

// This marks a place where planting would leave the next lift sure to slip.
fn cross(pen: Pen, center: Point) {
  for (width, color) in [(6.5, "rgb(0 0 0 / 0.6)"), (3.6, slip_color)] {
    for arm in [point(11.0, 11.0), point(11.0, -11.0)] {
      line(pen, [center - arm, center + arm], width, color)
    }
  }
}

// The badge sits outside the foot and below it, clear of the glass that the foot is heading for.
fn badge(pen: Pen, foot: Foot, pad: Point, grip: Int) {
  x = (pad.x + foot.side * 33.0).clamp(13.0 - half_width, half_width - 13.0)
  center = point(x, pad.y - 24.0)
  color = "rgb({rgb(strength(grip))})"
  disc(pen, center, 12.0, "rgb(5 14 12 / 0.82)")
  ring(pen, center, 12.0, 1.0, color)
  label(pen, "{grip}", center, 12.0, color)
}
