// The gecko's skeleton, worked out from where its feet are. It's only for show, and no rule reads
// it.
import math { pi }
import ./rules/feet { Foot }
import ./rules/point { Point, point, polar }
import ./rules/stance { body_between }

// The spine is measured from the middle of the body, toward the snout.
pub const snout = 156.0
pub const shoulders = 60.0
pub const hips = -56.0
pub const tail_tip = -272.0
const vertebra = 4.0

const limb_bone = 31.0

// `heading` is the direction of the snout from this point.
pub data Joint { place: Point, heading: F64 }

// The point that's this far to the right of the spine.
pub fn Joint.beside(self, distance: F64) -> Point { @place + polar(@heading - pi / 2.0, distance) }

pub data Leg { socket: Point, elbow: Point, pad: Point }

pub type Pose { pub readonly pads: List<Point>, spine: List<Joint> }

// `pads` are in the order of `Foot.all`. The tail sways with `seconds`, and more so with `alarm`.
pub fn Pose.new(take pads: List<Point>, seconds: F64, alarm: F64 = 0.0) -> Pose {
  // A girdle turns to follow whichever of its feet is ahead, which makes a lizard's S-shaped walk.
  // Most of any turn that they share is taken out, or the body would swing over its own feet.
  chest = girdle_turn(pads, :front_left, :front_right)
  pelvis = girdle_turn(pads, :back_left, :back_right)
  shared = 0.8 * (chest + pelvis) / 2.0
  (chest_turn, hip_turn) = (chest - shared, pelvis - shared)

  var spine = List<Joint>(), place = Point {}
  for index in 0..=vertebra_at(snout) {
    along = tail_tip + F64(index) * vertebra
    heading = pi / 2.0 + bend(along, chest_turn, hip_turn) + tail_sway(along, seconds, alarm)
    spine.push(Joint { place, heading })
    place += polar(heading, vertebra)
  }

  middle = spine[vertebra_at(shoulders)].place.toward(spine[vertebra_at(hips)].place, 0.5)
  shift = body_between(pads) - middle
  for edit joint in spine { joint.place += shift }
  Pose { pads, spine }
}

fn vertebra_at(along: F64) -> Int { ((along - tail_tip) / vertebra).round().to_int_clamped() }

fn girdle_turn(pads: [Point], left: Foot, right: Foot) -> F64 {
  (pads[Int(right)] - pads[Int(left)]).angle() * 0.72
}

// The head and the tail both ease back toward upright.
fn bend(along: F64, chest_turn: F64, hip_turn: F64) -> F64 {
  if along > shoulders {
    chest_turn * (1.0 - 0.85 * ease((along - shoulders) / 50.0))
  } else if along > hips {
    hip_turn + (chest_turn - hip_turn) * ease((along - hips) / (shoulders - hips))
  } else {
    hip_turn * ((hips - along) / 48.0).cos()
  }
}

fn tail_sway(along: F64, seconds: F64, alarm: F64) -> F64 {
  out = max(hips - along, 0.0) / (hips - tail_tip)
  lazy = 0.5 * (seconds * 1.1 - out * 4.0).sin() + 1.5 * out.powi(4)
  out * (lazy + alarm * 0.8 * (seconds * 13.0 - out * 6.0).sin())
}

// Runs from 0 to 1 as `fraction` does, but starts and stops gently.
pub fn ease(fraction: F64) -> F64 {
  t = fraction.clamp(0.0, 1.0)
  t * t * (3.0 - 2.0 * t)
}

pub fn Pose.joint(self, along: F64) -> Joint { @spine[vertebra_at(along)] }

// Elbows point back and knees point forward. A leg that can't quite reach is stretched.
pub fn Pose.leg(self, foot: Foot) -> Leg {
  socket = @joint(if foot.is_front { shoulders } else { hips }).beside(foot.side * 11.0)
  pad = @pads[Int(foot)]
  half = socket.distance_to(pad) / 2.0
  crook = max(limb_bone * limb_bone - half * half, 49.0).sqrt()
  turn = foot.side * (if foot.is_front { -1.0 } else { 1.0 }) * pi / 2.0
  Leg { socket, elbow: socket.toward(pad, 0.5) + polar((pad - socket).angle() + turn, crook), pad }
}
