// One climb up one pane. Only `lift`, `sweep` and `plant` change it, and none of them knows the
// time.
import ./dust { Dust, away_from, left_by }
import ./feet { Foot, foot_after }
import ./glass { Glass }
import ./grip { Reach, Specks, Surface, Weight, full_reach, grip, load, safe_reach, toe_capacity }
import ./point { Point, point }
import ./stance { Arc, arc_from, body_between, resting_place }

pub const slips_to_fall = 3
const shortest_slide = 110.0
const slide_notch = 10.0

// A sweep goes out to full reach and back again, for as long as the foot is held.
pub type Swing = Int where 0 <= it < 2 * full_reach

// `lifted` is about the foot whose turn it is, so there's no way to have two feet in the air.
pub type Stage = standing | lifted(Swing) | arrived | fallen

pub data Hold { place: Point, surface: Surface }
pub data Print { foot: Foot, hold: Hold, specks: Specks }
pub data Skid { from: Point, to: Point }

pub type Climb {
  pub readonly glass: Glass,
  pub readonly weight: Weight,
  pub readonly dust: Dust,
  pub readonly stage: Stage,
  pub readonly prints: List<Print>,
  pub readonly skids: List<Skid>,
  pub readonly slips: Int,
  holds: [Hold; 4],
}
  // The trail has the feet in the same order from end to end.
  claim every step, print in @prints { print.foot == foot_after(step) }
  // The gecko never hangs on three feet that are too weak for it.
  claim if @stage is :lifted(swing) { load(@weight, reach_of(swing)) <= @support() }
  claim 0 <= @slips <= slips_to_fall and (@stage == :fallen) == (@slips == slips_to_fall)

pub fn Climb.new(take glass: Glass, take specks: List<Point>, weight: Weight) -> Climb {
  claim result.dust.total == specks.size and identical(result.dust.on_glass, specks)
  claim identical(result.glass, glass) and result.weight == weight
  claim result.stage == :standing and result.steps() == 0 and result.slips == 0
  claim every foot: Foot { result.stands_on(foot, resting_place(foot)) }

  var holds = [Hold { place: Point {}, surface: :plain }; 4]
  for foot in Foot.all { holds[Int(foot)] = hold_at(glass, resting_place(foot)) }
  Climb {
    glass,
    weight,
    dust: Dust(specks),
    stage: :standing,
    prints: [],
    skids: [],
    slips: 0,
    holds,
  }
}

fn hold_at(glass: Glass, place: Point) -> Hold { Hold { place, surface: glass.surface_at(place) } }

pub fn reach_of(swing: Swing) -> Reach { min(swing, 2 * full_reach - swing) }

pub fn Climb.steps(self) -> Size { @prints.size }
pub fn Climb.is_over(self) -> Bool { @stage is :arrived | :fallen }

// The foot that's in the air, or else the one that will be next.
pub fn Climb.turn(self) -> Foot { foot_after(@steps()) }

// A lifted foot's hold is the one that it has just left.
pub fn Climb.hold(self, foot: Foot) -> Hold { @holds[Int(foot)] }
pub fn Climb.body(self) -> Point { body_between(@holds.map(hold => hold.place)) }
pub fn Climb.arc(self) -> Arc { arc_from(@hold(@turn()).place, @turn(), @body()) }

pub fn Climb.reach(self) -> Reach {
  if @stage is :lifted(swing) { reach_of(swing) } else { 0 }
}

pub fn Climb.grip(self, foot: Foot) -> Int { grip(@hold(foot).surface, @dust.on_toes(foot)) }

// The grip that a foot would have if it were planted here.
pub fn Climb.grip_at(self, foot: Foot, place: Point) -> Int {
  grip(@glass.surface_at(place), @dust.after_planting(foot, place))
}

// The grip of the three feet that stay down while the fourth takes its turn.
pub fn Climb.support(self) -> Int {
  claim result == Foot.all.sum(foot => if foot == @turn() { 0 } else { @grip(foot) })

  @grip(:back_left) + @grip(:front_left) + @grip(:back_right) + @grip(:front_right) - @grip(@turn())
}

// What would be left to carry the next lift, if the lifted foot were planted here.
pub fn Climb.next_support(self, place: Point) -> Int {
  @support() + @grip_at(@turn(), place) - @grip(foot_after(@steps() + 1))
}

pub fn Climb.load(self) -> Int { load(@weight, @reach()) }
pub fn Climb.safe_reach(self) -> Reach? { safe_reach(@weight, @support()) }

// Peels the next foot off the glass, which wears some of its dust away.
pub fn Climb.lift(edit self) {
  spec before = old self
  spec foot = before.turn()
  spec worn = min(before.hold(foot).surface.wear, before.dust.on_toes(foot))
  claim is_same_pane(before, self)
  claim if before.stage != :standing { identical(self, before) }
  claim if before.stage == :standing {
    if before.weight > before.support() {
      slipped(before, self)
    } else {
      identical(self, Climb { ..before, stage: :lifted(0), dust: @dust })
        and held_on(before, self)
        and @dust.on_toes(foot) == before.dust.on_toes(foot) - worn
        and identical(@dust.on_glass, before.dust.on_glass + left_by(before.hold(foot).place, worn))
    }
  }

  if @stage != :standing { return }
  hold = @hold(@turn())
  @dust.shed(@turn(), hold.place, hold.surface.wear)
  @swing_to(0)
}

// Moves the lifted foot one notch along its arc.
pub fn Climb.sweep(edit self) {
  spec before = old self
  claim is_same_pane(before, self)
  claim if before.stage is not :lifted(_) { identical(self, before) }
  claim if before.stage is :lifted(swing) {
    if load(before.weight, reach_of(swing_after(swing))) > before.support() {
      slipped(before, self)
    } else {
      identical(self, Climb { ..before, stage: :lifted(swing_after(swing)) })
    }
  }

  if @stage is :lifted(swing) { @swing_to(swing_after(swing)) }
}

// Puts the lifted foot down where it is, and passes the turn on.
pub fn Climb.plant(edit self) {
  spec before = old self
  claim is_same_pane(before, self)
  claim if before.stage is not :lifted(_) { identical(self, before) }
  claim if before.stage is :lifted(_) {
    @stage is :standing | :arrived and @steps() == before.steps() + 1 and held_on(before, self)
  }

  // What the player was shown while aiming is what they get.
  spec aim = before.arc().at(before.reach())
  claim if before.stage is :lifted(_) {
    @grip(before.turn()) == before.grip_at(before.turn(), aim)
      and @support() == before.next_support(aim)
  }

  // The foot and its print are where it was let go, and it takes only the specks that were there.
  claim if before.stage is :lifted(_) {
    @stands_on(before.turn(), aim)
      and has_one_more_print(before, self)
      and identical(@skids, before.skids)
      and @dust.on_toes(before.turn()) == before.dust.after_planting(before.turn(), aim)
      and identical(away_from(aim, @dust.on_glass), away_from(aim, before.dust.on_glass))
  }

  if @stage is not :lifted(_) { return }
  place = @arc().at(@reach())
  @stage = :standing
  @grab(@turn(), place)
  @leave_print()
  if @body().y >= @glass.height { @stage = :arrived }
}

spec fn is_same_pane(before: Climb, after: Climb) -> Bool {
  identical(after.glass, before.glass)
    and after.weight == before.weight
    and after.dust.total == before.dust.total
}

// The foot is at this place, on the surface that the glass has there.
spec fn Climb.stands_on(self, foot: Foot, place: Point) -> Bool {
  identical(@hold(foot), Hold { place, surface: @glass.surface_at(place) })
}

// The earlier prints are as they were, and the new one shows the foot whose turn it was.
spec fn has_one_more_print(before: Climb, after: Climb) -> Bool {
  foot = before.turn()
  print = Print { foot, hold: after.hold(foot), specks: after.dust.on_toes(foot) }
  identical(after.prints, before.prints + [print])
}

// There was no slip, and the three feet whose turn it wasn't are just as they were.
spec fn held_on(before: Climb, after: Climb) -> Bool {
  after.slips == before.slips and every foot: Foot {
    foot == before.turn()
      or (identical(after.hold(foot), before.hold(foot))
        and after.dust.on_toes(foot) == before.dust.on_toes(foot))
  }
}

// There was a slip. Unless it was the last, it used up the foot's turn and left all four down.
spec fn slipped(before: Climb, after: Climb) -> Bool {
  after.slips == before.slips + 1
    and (after.stage == :fallen
      or (after.stage == :standing and after.steps() == before.steps() + 1))
}

fn swing_after(swing: Swing) -> Swing { (swing + 1) % (2 * full_reach) }

fn Climb.swing_to(edit self, swing: Swing) {
  proved require not @is_over()

  if load(@weight, reach_of(swing)) > @support() { @slip() } else { @stage = :lifted(swing) }
}

fn Climb.grab(edit self, foot: Foot, place: Point) {
  proved require @stage == :standing

  @holds[Int(foot)] = hold_at(@glass, place)
  @dust.pick_up(foot, place)
}

fn Climb.leave_print(edit self) {
  proved require @stage == :standing

  foot = @turn()
  @prints.push(Print { foot, hold: @hold(foot), specks: @dust.on_toes(foot) })
}

// The slide scrubs all four feet clean, and they catch hold again further down.
fn Climb.slip(edit self) {
  proved require not @is_over()

  @slips += 1
  @stage = if @slips == slips_to_fall { :fallen } else { :standing }
  for foot in Foot.all { @dust.shed(foot, @hold(foot).place, toe_capacity) }

  body = @end_of_slide()
  for foot in Foot.all {
    place = body + resting_place(foot)
    @skids.push(Skid { from: @hold(foot).place, to: place })
    if @stage == :standing { @grab(foot, place) }
  }

  if @stage == :standing { @leave_print() }
}

// The gecko slides until any three of its feet could carry a lift, so that one slip doesn't force
// the next.
fn Climb.end_of_slide(self) -> Point {
  var body = @body() - point(0.0, shortest_slide)
  while body.y > 0.0 {
    grips = Foot.all.map(foot => @grip_at(foot, body + resting_place(foot)))
    if grips.sum() - (grips.max() else 0) >= load(@weight, full_reach / 4) { return body }
    body.y -= slide_notch
  }

  point(body.x, 0.0)
}
