// What's on the glass: clean patches, droplets and dust.
import browser
import math { pi }
import ../camera { Camera }
import ../rules/glass { Spot }
import ../rules/point { Point, point, polar }
import ./pen { Pen, add_circle, disc, noise, oval, ring, stroke }

const dust_color = "#e0a95e"

pub fn clean_patches(pen: Pen, camera: Camera, patches: [Spot]) {
  for patch in patches {
    if camera.shows(patch.center) { clean_patch(pen, patch) }
  }
}

// A clean patch is drawn as the swirl of a cloth, so that it isn't taken for a large droplet.
fn clean_patch(pen: Pen, patch: Spot) {
  Spot { center, radius } = patch
  disc(pen, center, radius, "rgb(120 255 205 / 0.13)")
  for turn in 0..7 {
    seed = center.y + F64(turn)
    start = F64(turn) * 2.3 + center.x
    pen.begin_path()
    pen.arc(
      center.x,
      center.y,
      radius * (1.0 - 0.1 * F64(turn)) - 1.0,
      start,
      start + 1.6 + 2.0 * noise(seed),
    )
    stroke(pen, 1.0 + 1.6 * noise(seed + 0.5), "rgb(180 255 225 / {0.26 - 0.03 * F64(turn)})")
  }

  sparkle(pen, center + polar(center.x, radius * 0.55), 6.5)
  sparkle(pen, center + polar(center.x + 2.6, radius * 0.7), 3.5)
}

fn sparkle(pen: Pen, center: Point, size: F64) {
  pen.begin_path()
  for corner in 0..8 {
    tip = center + polar(F64(corner) * pi / 4.0, if corner % 2 == 0 { size } else { size * 0.26 })
    pen.line_to(tip.x, tip.y)
  }

  pen.fill_style = "#dcfff0"
  pen.fill()
}

pub fn droplets(pen: Pen, camera: Camera, drops: [Spot]) {
  for drop in drops {
    if camera.shows(drop.center) { droplet(pen, drop) }
  }
}

// A droplet is a lens, so it's dark at the top and gathers the lamp's light at the bottom.
fn droplet(pen: Pen, drop: Spot) {
  Spot { center, radius } = drop
  disc(pen, center - point(0.0, 1.5), radius + 1.0, "rgb(0 14 24 / 0.3)")
  lens = pen.create_linear_gradient(0, center.y + radius, 0, center.y - radius)
  lens.add_color_stop(0, "rgb(14 70 112 / 0.85)")
  lens.add_color_stop(0.55, "rgb(58 150 208 / 0.7)")
  lens.add_color_stop(1, "rgb(186 236 255 / 0.92)")
  pen.begin_path()
  add_circle(pen, center, radius)
  pen.fill_style = lens
  pen.fill()
  ring(pen, center, radius, 0.9, "rgb(190 232 255 / 0.7)")
  oval(pen, center + polar(2.1, radius * 0.55), radius * 0.28, radius * 0.15, 0.55, "#ffffffe6")
}

// Each speck has a faint halo, so that a thick drift looks hazy as well as gritty.
pub fn dust(pen: Pen, camera: Camera, specks: [Point]) {
  shown = specks.filter(speck => camera.shows(speck))
  for speck in shown { disc(pen, speck, 6.5, "rgb(206 150 80 / 0.07)") }
  for shade, color in ["#b67c3a", dust_color, "#f3d29a"] {
    pen.begin_path()
    for speck in shown {
      grain = noise(speck.x + speck.y * 0.37) * 3.0
      if grain.to_int_clamped(0, 2) == shade { add_circle(pen, speck, 1.1 + grain.floor_mod(1.0)) }
    }

    pen.fill_style = color
    pen.fill()
  }
}
