// The gecko's geometry: where its body hangs between its feet, and the arc that a foot sweeps.
import ./feet { Foot }
import ./glass { half_width }
import ./grip { Reach, full_reach }
import ./point { Point, point }

// How far above its resting place a foot gets at full reach.
const forward_reach = 74.0

// How far a foot can trail behind its resting place before it holds the body back.
const longest_trail = 48.0

// The body stays this far from the frame, which leaves room for the widest arc.
const frame_clearance = 125.0

// Where a foot rests, from the middle of the body.
pub fn resting_place(foot: Foot) -> Point {
  point(foot.side * 58.0, if foot.is_front { 72.0 } else { -66.0 })
}

// The middle of the body, given where each foot is in the order of `Foot.all`.
pub fn body_between(places: [Point]) -> Point {
  var sum = Point {}, lowest = F64.infinity()
  for foot in Foot.all {
    pull = places[Int(foot)] - resting_place(foot)
    sum += pull
    lowest = min(lowest, pull.y)
  }

  limit = half_width - frame_clearance
  point((sum.x / 4.0).clamp(-limit, limit), min(sum.y / 4.0, lowest + longest_trail))
}

// A curve that starts where the foot was, bows away from the body, and ends ahead of it.
pub data Arc { start: Point, bow: Point, tip: Point }

pub fn arc_from(start: Point, foot: Foot, body: Point) -> Arc {
  rest = body + resting_place(foot)
  tip = rest + point(-foot.side * 12.0, forward_reach)
  rise = tip.y - start.y

  // A foot that's already out wide bows less, or a run of short steps would stretch its leg.
  swing_out = foot.side * rise * 0.6 - (start.x - rest.x)
  Arc { start, bow: point(rest.x + swing_out, start.y + rise * 0.6), tip }
}

pub fn Arc.at(self, reach: Reach) -> Point {
  along = F64(reach) / F64(full_reach)
  @start.toward(@bow, along).toward(@bow.toward(@tip, along), along)
}

// With its feet in their resting places, the body is where they were measured from.
pub proof fn body_is_level_with(body: Point, places: [Point]) {
  require places.size == 4
  require every foot: Foot { identical(places[Int(foot)], body + resting_place(foot)) }
  claim if 0.0 <= body.y <= 1e6 { (body_between(places).y - body.y).abs() <= 1e-6 }
}
