// A climb as it happens in time: how fast a held foot sweeps, and how things move between steps.
import ./camera { floor }
import ./pose { Pose, ease }
import ./rules/climb { Climb, differs_only_in_stage }
import ./rules/feet { Foot }
import ./rules/moves { Move, after_moves, leads_to, slip_is_a_move }
import ./rules/point { Point }
import ./rules/stance { body_between }

// A foot takes a moment to peel, so a quick tap is always a step on the spot.
const peel_ms = 150.0
const notch_ms = 12.0
const slide_ms = 650.0

// At the end the camera waits for the gecko's moth or its fall, and then pulls back.
const pull_back_after_ms = 900.0
const pull_back_ms = 1400.0

// After a jump to another move, the camera has no further than this to catch up.
const longest_glide = 30.0

// A gecko that has fallen is this deep in the moss, with its eyes showing.
const sunk_height = floor - 82.0

// The pads were at `from` when the gecko slipped.
data Slide { from: List<Point>, age_ms: F64 = 0.0 }

pub type Play {
  pub readonly climb: Climb,
  pub readonly start: Climb,
  // These have led from `start` to `climb`. A foot that's in the air hasn't made its move yet.
  pub readonly moves: List<Move> = [],
  pub readonly is_practice: Bool = false,
  pub readonly seconds: F64 = 0.0,
  // The height that the camera is following, which trails the body's.
  pub readonly watched_height: F64 = 0.0,
  pub readonly has_just_slipped: Bool = false,
  pub readonly since_end_ms: F64 = 0.0,
  is_held: Bool = false,
  until_notch_ms: F64 = 0.0,
  peels: [F64; 4] = [0.0; 4],
  slide: Slide? = none,
}
  // Only a foot that's in the air is held, and none is in the air during a slide.
  claim if @is_held { @climb.stage is :lifted(_) }
  claim if @slide is not none { @climb.stage is not :lifted(_) }
  // However a climb was played, its moves give it again, down to each speck.
  claim @start.stage is not :lifted(_) and leads_to(@start, @moves, @climb)

pub fn Play.new(take climb: Climb) -> Play {
  require climb.stage is not :lifted(_)
  claim result.stands_after(climb, []) and identical(result.climb, climb) and not result.is_practice

  Play { start: climb, climb }
}

// Takes a climb up again after these moves, with any lifted foot paused at the start of its arc.
// It's none unless that's a climb to go on with.
pub fn Play.resumed(
  take start: Climb,
  take moves: List<Move>,
  is_lifted: Bool,
  is_practice: Bool,
) -> Play? {
  require start.stage is not :lifted(_)
  claim if result is some(play) {
    identical(play.start, start)
      and play.moves == moves
      and play.is_practice == is_practice
      and play.climb.stage == (if is_lifted { :lifted(0) } else { :standing })
      and (is_lifted or not moves.is_empty())
      and not play.is_held
      and not play.is_sliding()
      and identical(play.watched_height, play.climb.body().y)
  }

  var climb = after_moves(start, moves)
  if is_lifted { climb.lift() }
  if is_lifted and climb.stage is not :lifted(_) { return none }
  play = Play { watched_height: climb.body().y, climb, start, moves, is_practice }
  if play.is_under_way() { play } else { none }
}

// Puts the gecko where these moves from the start would leave it, with no foot in the air. It
// hasn't been played from the bottom, so from then on it's only practice.
pub fn Play.jump_to(edit self, take moves: List<Move>) {
  claim @stands_after(old @start, moves) and @is_practice

  climb = after_moves(@start, moves)
  lag = (@watched_height - climb.body().y).clamp(-longest_glide, longest_glide)
  watched_height = climb.body().y + lag
  self = Play { climb, start: @start, moves, is_practice: true, seconds: @seconds, watched_height }
}

// Undoes the lift of a foot that's in the air, or else the latest move.
pub fn Play.take_back(edit self) {
  spec before = old self
  claim if not before.is_practice {
    identical(self, before)
  } else if before.is_lifted() or before.moves.is_empty() {
    @stands_after(before.start, before.moves) and @is_practice
  } else {
    @stands_after(before.start, before.moves[..before.moves.size - 1]) and @is_practice
  }

  if not @is_practice { return }
  count = if @is_lifted() { @moves.size } else { max(@moves.size - 1, 0) }
  @jump_to(@moves[..count])
}

pub fn Play.is_sliding(self) -> Bool { @slide is not none }
pub fn Play.is_lifted(self) -> Bool { @climb.stage is :lifted(_) }

fn Play.swing(self) -> Move {
  if @climb.stage is :lifted(swing) { swing } else { 0 }
}

pub fn Play.is_paused(self) -> Bool { @is_lifted() and not @is_held }

// It has had its first lift, and isn't over.
pub fn Play.is_under_way(self) -> Bool {
  (@is_lifted() or not @moves.is_empty()) and not @climb.is_over()
}

// Lifts the next foot, or goes on with a sweep that was paused.
pub fn Play.hold(edit self) {
  spec before = old self
  spec can_lift = before.climb.stage == :standing and not before.is_sliding()
  claim if can_lift {
    @is_held or @climb.slips == before.climb.slips + 1
  } else {
    identical(@climb, before.climb)
  }

  claim if can_lift and @is_held {
    @climb.reach() == 0 and @climb.steps() == before.climb.steps()
  }

  claim not @is_paused() and goes_on_from(before, self)

  if @is_held or @is_sliding() or @climb.is_over() { return }
  @has_just_slipped = false
  @until_notch_ms = peel_ms
  (pads, slips) = (@pads(), @climb.slips)
  @climb.lift()
  if @climb.slips > slips {
    @moves.push(0)
    @begin_slide(pads)
  } else {
    @is_held = true
  }
}

pub fn Play.release(edit self) {
  claim if old @is_held {
    @climb.steps() == (old @climb).steps() + 1 and @climb.slips == old @climb.slips
  } else {
    identical(self, old self)
  }

  claim goes_on_from(old self, self)

  // The foot lands on the very place that the page was given to draw it at.
  spec foot = (old @climb).turn()
  claim if old @is_held {
    identical(@climb.hold(foot).place, (old self).pads()[Int(foot)])
  }

  if not @is_held { return }
  @moves.push(@swing())
  @climb.plant()
  @is_held = false
}

// The foot waits in the air, since planting it somewhere that the player didn't choose could cost
// them the climb.
pub fn Play.pause(edit self) {
  claim identical(@climb, old @climb) and not @is_held and goes_on_from(old self, self)

  @is_held = false
}

pub fn Play.advance(edit self, ms: F64) {
  claim only_sweeps(old self, self) and goes_on_from(old self, self)

  @seconds += ms / 1000.0
  if @climb.is_over() { @since_end_ms += ms }
  if edit @slide is some(slide) {
    slide.age_ms += ms
    if slide.age_ms >= slide_ms { @slide = none }
  }

  @sweep_for(ms)
  for foot in Foot.all {
    is_up = (@is_lifted() and foot == @climb.turn()) or @climb.stage == :fallen
    change = if is_up { ms / peel_ms } else { -2.0 * ms / peel_ms }
    @peels[Int(foot)] = (@peels[Int(foot)] + change).clamp(0.0, 1.0)
  }

  // The camera follows only planted feet, so it settles while the player is aiming.
  @watched_height += (@climb.body().y - @watched_height) * (1.0 - (-ms / 260.0).exp())
}

// The climb hears of every notch, so a slow frame can't carry a foot past a load that it can't
// bear.
fn Play.sweep_for(edit self, ms: F64) {
  claim only_sweeps(old self, self) and goes_on_from(old self, self)

  @until_notch_ms -= ms
  while @is_held and @until_notch_ms <= 0.0 {
    @until_notch_ms += notch_ms
    @sweep_one_notch()
  }
}

// Holds the next foot until it has swept this far or has slipped, however little time that takes.
pub fn Play.sweep_to(edit self, swing: Move) {
  claim identical(@start, old @start)

  @hold()
  while @is_held and @swing() < swing { @sweep_one_notch() }
}

fn Play.sweep_one_notch(edit self) {
  proved require @is_held
  claim only_sweeps(old self, self) and goes_on_from(old self, self)

  (pads, slips, swing) = (@pads(), @climb.slips, @swing())
  spec before = @climb
  @climb.sweep()
  if @climb.slips > slips {
    @is_held = false
    proof slip_is_a_move(@start, @moves, before, swing, @climb)
    @moves.push(swing + 1)
    @begin_slide(pads)
  }
}

// Time does nothing to a climb unless a foot is held. Then it moves that foot and never plants it,
// and one hold costs one slip at most.
spec fn only_sweeps(before: Play, after: Play) -> Bool {
  if not before.is_held {
    identical(after.climb, before.climb) and not after.is_held
  } else if after.is_held {
    after.climb.steps() == before.climb.steps() and after.climb.slips == before.climb.slips
  } else {
    after.climb.slips == before.climb.slips + 1 and after.is_sliding()
  }
}

// Playing on never rewrites a move, or turns a practice into an ordinary climb. There's one more
// move exactly when a foot has been planted or has slipped.
spec fn goes_on_from(before: Play, after: Play) -> Bool {
  has_moved = after.climb.steps() > before.climb.steps() or after.climb.slips > before.climb.slips
  identical(after.start, before.start)
    and after.is_practice == before.is_practice
    and after.moves.size == before.moves.size + (if has_moved { 1 } else { 0 })
    and after.moves[..before.moves.size] == before.moves
}

// With the type's claim, this settles everything about the climb.
pub spec fn Play.stands_after(self, start: Climb, moves: [Move]) -> Bool {
  identical(@start, start) and @moves == moves and not @is_lifted()
}

// Any climb that's under way can be taken up again. Only a lifted foot's place in its sweep is
// lost.
pub proof fn resumes(play: Play) {
  require play.is_under_way()
  claim Play.resumed(play.start, play.moves, play.is_lifted(), play.is_practice) is some(back)
    and differs_only_in_stage(play.climb, back.climb)
}

fn Play.begin_slide(edit self, take from: List<Point>) {
  proved require not @is_lifted()

  @has_just_slipped = true
  @slide = Slide { from }
}

// Where each foot is now, in the order of `Foot.all`.
pub fn Play.pads(self) -> List<Point> {
  var pads = Foot.all.map(foot => @climb.hold(foot).place)
  if @is_lifted() { pads[Int(@climb.turn())] = @climb.arc().at(@climb.reach()) }
  if @slide is some(slide) {
    for index, edit pad in pads {
      pad = slide.from[index].toward(pad, ease(slide.age_ms / slide_ms))
    }
  }

  if @climb.stage == :fallen {
    drop = min(0.0016 * @since_end_ms * @since_end_ms, body_between(pads).y - sunk_height)
    for edit pad in pads { pad.y -= drop }
  }

  pads
}

// How far the camera has pulled back to show the whole trail, from 0 to 1.
pub fn Play.overview(self) -> F64 { ease((@since_end_ms - pull_back_after_ms) / pull_back_ms) }

// How a climb that's over will look once everything has stopped moving.
pub fn Play.settled(self) -> Play {
  Play { ..self, slide: none, since_end_ms: pull_back_after_ms + pull_back_ms }
}

// Puts off what follows a climb's end, which is the gecko's moth or its drop, and the pull back.
pub fn Play.linger(edit self) { @since_end_ms = 0.0 }

pub fn Play.peel(self, foot: Foot) -> F64 { @peels[Int(foot)] }

pub fn Play.pose(self) -> Pose {
  alarm = if @slide is some(slide) { 1.0 - slide.age_ms / slide_ms } else { 0.0 }
  Pose(@pads(), @seconds, alarm: alarm)
}
