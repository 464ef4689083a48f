// The plants behind the gecko. They're painted out of focus, on a square sheet whose y points down.
// That's slow, so stage.stet does it only when the pane changes or the browser has wiped the sheet.
import browser
import math { pi }
import random { Rng }
import ../rules/panes { Pane }
import ../rules/point { Point, point, polar }
import ./pen { Pen, blank_sheet, blob, disc, glow, line }

const sheet_size = 1400.0

// The further back a layer is, the darker, bluer and softer it looks.
table Layer | blur: Int | lightness: F64 | hue_shift: F64 | plants: Int {
  far       | 13        | 13.0           | 22.0           | 26
  middle    | 6         | 17.0           | 4.0            | 18
  near      | 2         | 21.0           | -14.0          | 12
}

table foliage_hue(pane: Pane) -> F64 {
  :first_light  => 140.0
  :misted       => 168.0
  :sandbars     => 96.0
  :downpour     => 192.0
  :after_dinner => 118.0
  :long_way_up  => 226.0
  :daily        => 152.0
}

// This covers whatever was on the sheet.
pub fn paint(sheet: Pen, pane: Pane) {
  var rng = random.new(Int(pane) + 1)
  hue = foliage_hue(pane)
  paint_air(sheet, hue)
  for layer in Layer.all {
    sharp = new_sheet()
    for index in 0..layer.plants { paint_plant(sharp, edit rng, layer, index, hue) }
    sheet.filter = "blur({layer.blur}px)"
    sheet.draw_image(sharp.canvas, 0, 0)
    sheet.filter = "none"
    if layer == :far { paint_glints(sheet, edit rng) }
  }

  glow(sheet, point(sheet_size / 2.0, -60.0), 760.0, "255 196 104", 0.42)
}

pub fn new_sheet() -> Pen {
  blank_sheet(sheet_size.to_int_clamped(), sheet_size.to_int_clamped())
}

fn paint_air(pen: Pen, hue: F64) {
  air = pen.create_linear_gradient(0, 0, 0, sheet_size)
  air.add_color_stop(0, "hsl({hue} 40% 13%)")
  air.add_color_stop(1, "hsl({hue + 30.0} 55% 6%)")
  pen.fill_style = air
  pen.fill_rect(0, 0, sheet_size, sheet_size)
}

// Wet leaves far behind catch the lamp, and show as soft discs.
fn paint_glints(pen: Pen, edit rng: Rng) {
  pen.filter = "blur(4px)"
  for _ in 0..26 {
    place = point(rng.float(), rng.float() * 0.8) * sheet_size
    disc(pen, place, 8.0 + rng.float() * 18.0, "rgb(226 240 160 / {0.02 + rng.float() * 0.06})")
  }

  pen.filter = "none"
}

// Nearer plants are rooted further out, which keeps the middle calm enough to see dust against.
fn paint_plant(pen: Pen, edit rng: Rng, layer: Layer, index: Int, hue: F64) {
  side = if index % 2 == 0 { -1.0 } else { 1.0 }
  from_middle = match layer {
    :far => 0.55 * rng.float()
    :middle => 0.33 + 0.2 * rng.float()
    :near => 0.46 + 0.08 * rng.float()
  }

  down = 0.12 + (F64(index) + rng.float()) / F64(layer.plants)
  root = point(0.5 + side * from_middle, down) * sheet_size
  angle = -pi / 2.0 - side * (0.15 + rng.float() * 0.8)
  stem = curve(root, angle, 280.0 + rng.float() * 150.0, -side * (0.3 + rng.float() * 0.7))
  tint = Tint {
    hue: hue + layer.hue_shift + rng.float() * 24.0 - 12.0,
    lightness: layer.lightness + rng.float() * 6.0 - down * 5.0,
  }

  if rng.chance(0.45) { paint_fern(pen, stem, tint) } else { paint_leaf(pen, stem, 0.2, tint) }
}

data Tint { hue: F64, lightness: F64 }

fn Tint.color(self, lighter: F64) -> Text { "hsl({@hue} 48% {@lightness + lighter}%)" }

const curve_points = 20

// A stem that sets off at `angle`, and has turned through `bend` by its tip.
fn curve(root: Point, angle: F64, length: F64, bend: F64) -> List<Point> {
  var points: List<Point> = [root]
  for index in 1..curve_points {
    along = F64(index) / F64(curve_points)
    points.push(points[index - 1] + polar(angle + bend * along, length / F64(curve_points)))
  }

  points
}

fn heading(stem: [Point], index: Int) -> F64 {
  (stem[min(index + 1, stem.size - 1)] - stem[max(index - 1, 0)]).angle()
}

// The two halves of a leaf catch different amounts of light.
fn paint_leaf(pen: Pen, rib: [Point], plumpness: F64, tint: Tint) {
  length = rib[0].distance_to(rib[rib.size - 1])
  for side in [-1.0, 1.0] {
    edge = List.filled_by(rib.size, index => {
      width = length * plumpness * (pi * (F64(index) / F64(rib.size - 1)).pow(0.75)).sin()
      rib[index] + polar(heading(rib, index) + side * pi / 2.0, width)
    })

    blob(pen, edge + rib.reversed(), tint.color(side * 2.0))
    if length < 150.0 { continue }
    for index in 1..rib.size - 3 by 2 {
      line(pen, [rib[index], edge[index + 2]], 1.5, tint.color(6.0))
    }
  }

  line(pen, rib, length / 110.0, tint.color(8.0))
}

fn paint_fern(pen: Pen, stem: [Point], tint: Tint) {
  line(pen, stem, 3.0, tint.color(2.0))
  for index in 2..stem.size {
    length = 14.0 + 78.0 * (pi * (F64(index) / F64(stem.size)).pow(0.6)).sin()
    for side in [-1.0, 1.0] {
      rib = curve(stem[index], heading(stem, index) + side * 1.25, length, -side * 0.4)
      paint_leaf(pen, rib, 0.1, tint)
    }
  }
}
