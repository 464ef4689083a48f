// The gecko from beneath: a pale belly pressed to the glass, with its green back showing at the
// edges.
import browser
import math { pi }
import ../pose { Pose, ease, hips, snout, tail_tip }
import ../rules/feet { Foot }
import ../rules/grip { Weight }
import ../rules/point { Point, polar }
import ./pen { Pen, blob, disc, glow, line, noise, oval, stroke }

const back_color = "#4f9a35"
const flank_color = "#9ccb55"
const belly_color = "#eef0c2"

// Half the body's width, at distances along the spine from the tail's tip to the snout.
const profile = [
  (tail_tip, 1.0), (-200.0, 7.0), (-112.0, 14.5), (-80.0, 13.0), (hips, 20.0), (-10.0, 29.0),
  (20.0, 28.0), (60.0, 21.0), (84.0, 18.5), (112.0, 26.0), (140.0, 19.0), (snout, 10.0),
]

fn half_width(along: F64, weight: Weight) -> F64 {
  next = profile.find_where(((at, _)) => at > along) else return profile[profile.size - 1].1
  ((from, narrow), (to, wide)) = (profile[next - 1], profile[next])
  fraction = (along - from) / (to - from)
  paunch = F64(weight - 48) * 0.5 * ease(1.0 - along.abs() / 64.0)
  narrow + (wide - narrow) * (fraction + ease(fraction)) / 2.0 + paunch
}

// The body's edge, or a line that's this share of the way out to it.
fn outline(pose: Pose, weight: Weight, share: F64, end: F64 = snout) -> List<Point> {
  var left = List<Point>(), right = List<Point>(), along = tail_tip
  while along <= end {
    width = half_width(along, weight) * share
    left.push(pose.joint(along).beside(-width))
    right.push(pose.joint(along).beside(width))
    along += 4.0
  }

  tip = pose.joint(end)
  left + [tip.place + polar(tip.heading, 5.0 * share)] + right.reversed()
}

pub fn body(pen: Pen, pose: Pose, weight: Weight, seconds: F64) {
  for side in [-1.0, 1.0] { eye(pen, pose, side) }
  for foot in Foot.all { leg(pen, pose, foot, 1.0, back_color) }
  blob(pen, outline(pose, weight, 1.0), back_color)
  for foot in Foot.all { leg(pen, pose, foot, 0.78, flank_color) }
  blob(pen, outline(pose, weight, 0.9), flank_color)
  flank_spots(pen, pose, weight)
  for foot in Foot.all { leg(pen, pose, foot, 0.5, "#dbe6a4") }
  blob(pen, outline(pose, weight, 0.76, end: snout - 4.0), "#dbe6a4")
  blob(pen, outline(pose, weight, 0.6, end: snout - 8.0), belly_color)
  scales(pen, pose, weight)
  tail_bands(pen, pose, weight)
  throat(pen, pose, seconds)
}

// Each leg is drawn several times, thinner and paler each time, which makes it look round.
fn leg(pen: Pen, pose: Pose, foot: Foot, share: F64, color: Str) {
  bones = pose.leg(foot)
  thigh = if foot.is_front { 17.0 } else { 22.0 }
  taper(pen, bones.socket, bones.elbow, thigh * share, 13.5 * share, color)
  taper(pen, bones.elbow, bones.pad, 13.5 * share, 9.5 * share, color)
}

fn taper(pen: Pen, from: Point, to: Point, from_width: F64, to_width: F64, color: Str) {
  left = (to - from).angle() + pi / 2.0
  pen.begin_path()
  pen.arc(from.x, from.y, from_width / 2.0, left, left + pi)
  pen.arc(to.x, to.y, to_width / 2.0, left + pi, left + 2.0 * pi)
  pen.fill_style = color
  pen.fill()
}

fn eye(pen: Pen, pose: Pose, side: F64) {
  head = pose.joint(124.0)
  disc(pen, head.beside(side * 22.0), 9.5, "#55b9c9")
  disc(pen, head.beside(side * 23.0), 7.7, "#1b130c")
  disc(pen, head.beside(side * 27.0) + polar(head.heading, 2.8), 1.6, "#fff")
}

fn flank_spots(pen: Pen, pose: Pose, weight: Weight) {
  for index in 0..11 {
    along = -44.0 + 8.0 * F64(index)
    side = if index % 2 == 0 { -1.0 } else { 1.0 }
    joint = pose.joint(along)
    place = joint.beside(side * half_width(along, weight) * 0.88)
    oval(pen, place, 2.6 + 2.0 * noise(along), 1.9, joint.heading, "#e8622f")
  }
}

// The rows of scales overlap like tiles.
fn scales(pen: Pen, pose: Pose, weight: Weight) {
  pen.begin_path()
  for row in 0..36 {
    along = -68.0 + 4.0 * F64(row)
    joint = pose.joint(along)
    for column in -6..=6 {
      out = (F64(column) + F64(row % 2) * 0.5) * 5.6
      if out.abs() > half_width(along, weight) * 0.72 { continue }
      center = joint.beside(out)
      start = center + polar(joint.heading + 2.0, 2.8)
      pen.move_to(start.x, start.y)
      pen.arc(center.x, center.y, 2.8, joint.heading + 2.0, joint.heading - 2.0)
    }
  }

  stroke(pen, 0.55, "rgb(130 140 60 / 0.26)")
}

fn tail_bands(pen: Pen, pose: Pose, weight: Weight) {
  for band in 0..22 {
    along = -80.0 - 8.0 * F64(band)
    joint = pose.joint(along)
    width = half_width(along, weight) * 0.78
    sag = joint.place - polar(joint.heading, width * 0.2)
    line(pen, [joint.beside(-width), sag, joint.beside(width)], 0.8, "rgb(110 130 50 / 0.35)")
  }
}

// The throat flutters as it breathes, and its heart shows faintly through the skin.
fn throat(pen: Pen, pose: Pose, seconds: F64) {
  glow(pen, pose.joint(48.0).place, 15.0, "240 120 110", 0.26 + 0.08 * (seconds * 9.0).sin())
  glow(pen, pose.joint(104.0).place, 19.0 + 1.8 * (seconds * 3.2).sin(), "255 208 84", 0.6)

  jaw = [(112.0, 21.0), (124.0, 19.0), (136.0, 15.5), (144.0, 12.5), (152.0, 6.5)]
  left = jaw.map(((along, out)) => pose.joint(along).beside(-out))
  right = jaw.map(((along, out)) => pose.joint(along).beside(out))
  chin = pose.joint(snout).place - polar(pose.joint(snout).heading, 1.0)
  line(pen, left + [chin] + right.reversed(), 1.1, "rgb(70 110 40 / 0.6)")
}
