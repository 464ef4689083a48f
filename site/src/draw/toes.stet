// A foot's five toes, and the print that they leave.
import browser
import math { pi }
import ../rules/feet { Foot }
import ../rules/grip { Specks }
import ../rules/point { Point, polar }
import ./pen { Pen, add_circle, disc, line, oval, stroke }

data Toe { angle: F64, length: F64 }

// Front feet point up the glass, and back feet point out to the side.
fn toes_of(foot: Foot, spread: F64) -> List<Toe> {
  facing = pi / 2.0 - foot.side * (if foot.is_front { 0.55 } else { 1.35 })
  [-2.0, -1.0, 0.0, 1.0, 2.0].map(place => Toe {
    angle: facing + place * 0.8 * spread,
    length: 17.5 - place * place * 0.6,
  })
}

// A gecko peels a foot by curling its toes back from their tips. `peel` is 0 for a foot that's flat
// on the glass, and 1 for one that's clear of it.
pub fn foot(pen: Pen, which: Foot, pad: Point, peel: F64, specks: Specks) {
  toes = toes_of(which, 1.0 - 0.1 * peel)
  size = 1.0 - 0.24 * peel
  for toe in toes {
    line(pen, [pad, pad + polar(toe.angle, toe.length * size)], 6.4, "#4f9a35")
    oval(pen, pad + polar(toe.angle, toe.length * size), 6.6 * size, 5.3, toe.angle, "#4f9a35")
  }

  for toe in toes {
    line(pen, [pad, pad + polar(toe.angle, toe.length * size)], 3.8, "#dbe6a4")
  }

  disc(pen, pad, 6.0, "#e6ecb4")
  for toe in toes {
    toe_pad(pen, pad + polar(toe.angle, toe.length * size), toe.angle, peel)
  }

  // Each toe has room for two specks.
  for speck in 0..specks {
    toe = toes[speck * 2 % 5]
    (twist, out) = if speck < 5 { (0.07, 1.8) } else { (-0.13, -2.6) }
    disc(pen, pad + polar(toe.angle + twist, (toe.length + out) * size), 2.3, "#8a4d16")
  }
}

// The ridges across each pad are the lamellae, which do the gripping.
fn toe_pad(pen: Pen, center: Point, angle: F64, peel: F64) {
  oval(
    pen,
    center,
    5.6 - 2.0 * peel,
    4.3,
    angle,
    "hsl(62 {90.0 - 45.0 * peel}% {94.0 - 14.0 * peel}%)",
  )
  across = polar(angle + pi / 2.0, 3.1)
  for ridge in [-2.6, -0.6, 1.4] {
    middle = center + polar(angle, ridge * (1.0 - 0.4 * peel))
    line(pen, [middle - across, middle + polar(angle, 1.0), middle + across], 0.6, "#b9b47c")
  }
}

pub fn print(pen: Pen, which: Foot, pad: Point, color: Str) {
  toes = toes_of(which, 1.0)
  pen.begin_path()
  add_circle(pen, pad, 4.6)
  for toe in toes { add_circle(pen, pad + polar(toe.angle, toe.length), 4.5) }
  pen.fill_style = color
  pen.fill()

  pen.begin_path()
  for toe in toes {
    (from, to) = (pad + polar(toe.angle, 7.0), pad + polar(toe.angle, toe.length - 6.5))
    pen.move_to(from.x, from.y)
    pen.line_to(to.x, to.y)
  }

  stroke(pen, 2.4, color)
}
