// One climb up one pane. Only `lift`, `sweep` and `plant` change it, and none of them knows the
// time.
import ./dust { Dust, away_from, count_under, is_no_dustier, left_by }
import ./feet { Foot, foot_after }
import ./glass { Glass, Height }
import ./grip { Reach, Specks, Surface, Weight, full_reach, grip, load, safe_reach, toe_capacity }
import ./point { Point, point }
import ./stance { Arc, arc_from, body_between, resting_place }

pub const slips_to_fall = 3
const shortest_slide = 110.0
const slide_notch = 10.0

// A sweep goes out to full reach and back again, for as long as the foot is held.
pub type Swing = Int where 0 <= it < 2 * full_reach

// `lifted` is about the foot whose turn it is, so there's no way to have two feet in the air.
pub type Stage = standing | lifted(Swing) | arrived | fallen

pub data Hold { place: Point, surface: Surface }
pub data Print { foot: Foot, hold: Hold, specks: Specks }
pub data Skid { from: Point, to: Point }

pub type Climb {
  pub readonly glass: Glass,
  pub readonly weight: Weight,
  pub readonly dust: Dust,
  pub readonly stage: Stage,
  pub readonly prints: List<Print>,
  pub readonly skids: List<Skid>,
  pub readonly slips: Int,
  holds: [Hold; 4],
}
  // The trail has the feet in the same order from end to end.
  claim every step, print in @prints { print.foot == foot_after(step) }
  // The gecko never hangs on three feet that are too weak for it.
  claim if @stage is :lifted(swing) { load(@weight, reach_of(swing)) <= @support() }
  // The third slip is a fall.
  claim 0 <= @slips <= 3 and (@stage == :fallen) == (@slips == 3)
  // The gecko has arrived exactly when its body has got to the top.
  claim (@stage == :arrived) == (@body().y >= @glass.height)

pub fn Climb.new(take glass: Glass, take specks: List<Point>, weight: Weight) -> Climb {
  claim result.dust.total == specks.size and identical(result.dust.on_glass, specks)
  claim identical(result.glass, glass) and result.weight == weight
  claim result.stage == :standing and result.steps() == 0 and result.slips == 0
  claim every foot: Foot { result.stands_on(foot, Point {} + resting_place(foot)) }

  holds = holds_around(glass, Point {})
  Climb {
    glass,
    weight,
    dust: Dust(specks),
    stage: :standing,
    prints: [],
    skids: [],
    slips: 0,
    holds,
  }
}

fn hold_at(glass: Glass, place: Point) -> Hold { Hold { place, surface: glass.surface_at(place) } }

// Where the feet hold on when they're all at rest.
fn holds_around(glass: Glass, body: Point) -> [Hold; 4] {
  claim every foot: Foot {
    identical(result[Int(foot)], hold_at(glass, body + resting_place(foot)))
  }

  claim if 0.0 <= body.y <= 1e6 { (body_on(result).y - body.y).abs() <= 1e-6 }

  var holds = [Hold { place: Point {}, surface: :plain }; 4]
  for foot in Foot.all {
    holds[Int(foot)] = hold_at(glass, body + resting_place(foot))
  }

  proof stance.body_is_level_with(body, holds.map(hold => hold.place))
  holds
}

fn body_on(holds: [Hold; 4]) -> Point { body_between(holds.map(hold => hold.place)) }

pub fn reach_of(swing: Swing) -> Reach { min(swing, 2 * full_reach - swing) }

pub fn Climb.steps(self) -> Size { @prints.size }
pub fn Climb.is_over(self) -> Bool { @stage is :arrived | :fallen }

// The foot that's in the air, or else the one that will be next.
pub fn Climb.turn(self) -> Foot { foot_after(@steps()) }

// A lifted foot's hold is the one that it has just left.
pub fn Climb.hold(self, foot: Foot) -> Hold { @holds[Int(foot)] }
pub fn Climb.body(self) -> Point { body_on(@holds) }
pub fn Climb.arc(self) -> Arc { arc_from(@hold(@turn()).place, @turn(), @body()) }

pub fn Climb.reach(self) -> Reach {
  claim result == if @stage is :lifted(swing) { 100 - (100 - swing).abs() } else { 0 }

  if @stage is :lifted(swing) { reach_of(swing) } else { 0 }
}

pub fn Climb.grip(self, foot: Foot) -> Int {
  claim result == grip(@holds[Int(foot)].surface, @dust.on_toes(foot))

  grip(@hold(foot).surface, @dust.on_toes(foot))
}

// The grip that a foot would have if it were planted here.
pub fn Climb.grip_at(self, foot: Foot, place: Point) -> Int {
  grip(@glass.surface_at(place), @dust.after_planting(foot, place))
}

// The grip of the three feet that stay down while the fourth takes its turn.
pub fn Climb.support(self) -> Int {
  claim result == Foot.all.sum(foot => if foot == @turn() { 0 } else { @grip(foot) })

  @grip(:back_left) + @grip(:front_left) + @grip(:back_right) + @grip(:front_right) - @grip(@turn())
}

// What would be left to carry the next lift, if the lifted foot were planted here.
pub fn Climb.next_support(self, place: Point) -> Int {
  @support() + @grip_at(@turn(), place) - @grip(foot_after(@steps() + 1))
}

// Whether planting the lifted foot here would leave a next lift that's sure to slip.
pub fn Climb.dooms_next_lift(self, place: Point) -> Bool {
  @next_support(place) < @weight and not @would_arrive(place)
}

fn Climb.would_arrive(self, place: Point) -> Bool {
  var holds = @holds
  holds[Int(@turn())] = hold_at(@glass, place)
  body_on(holds).y >= @glass.height
}

// The gauge's load, which is the one that the three planted feet were found to carry.
pub fn Climb.load(self) -> Int {
  claim if @stage is :lifted(swing) {
    result == load(@weight, reach_of(swing)) and result <= @support()
  } else {
    result == @weight
  }

  load(@weight, @reach())
}

// Where the arc turns red. `lift` and `sweep` claim that this is just where they slip.
pub fn Climb.safe_reach(self) -> Reach? {
  claim every reach: Reach {
    (load(@weight, reach) <= @support()) == (result is some(limit) and reach <= limit)
  }

  safe_reach(@weight, @support())
}

// Peels the next foot off the glass, which wears some of its dust away.
pub fn Climb.lift(edit self) {
  spec before = old self
  spec foot = before.turn()
  spec worn = min(before.hold(foot).surface.wear, before.dust.on_toes(foot))
  claim is_same_pane(before, self)
  claim if before.stage != :standing { identical(self, before) }
  claim if before.stage == :standing {
    if before.weight > before.support() {
      slipped(before, self) and is_scrubbed(before, self, worn) and has_slid(before, self, worn)
    } else {
      identical(self, Climb { ..before, stage: :lifted(0), dust: @dust })
        and held_on(before, self)
        and @dust.on_toes(foot) == before.dust.on_toes(foot) - worn
        and identical(@dust.on_glass, before.dust.on_glass + left_by(before.hold(foot).place, worn))
    }
  }

  // A lift slips only if its whole arc was red, and peeling doesn't move the red.
  claim if before.stage == :standing {
    if before.safe_reach() is some(limit) {
      @slips == before.slips and @safe_reach() == some(limit)
    } else {
      @slips > before.slips
    }
  }

  if @stage != :standing { return }
  hold = @hold(@turn())
  @dust.shed(@turn(), hold.place, hold.surface.wear)

  // This keeps the search short.
  prove identical(scrubbed(self, 0), scrubbed(before, worn))
  @swing_to(0)
}

// Moves the lifted foot one notch along its arc.
pub fn Climb.sweep(edit self) {
  spec before = old self
  claim is_same_pane(before, self)
  claim if before.stage is not :lifted(_) { identical(self, before) }
  claim if before.stage is :lifted(swing) {
    if load(before.weight, reach_of(swing_after(swing))) > before.support() {
      slipped(before, self) and is_scrubbed(before, self, 0) and has_slid(before, self, 0)
    } else {
      identical(self, Climb { ..before, stage: :lifted(swing_after(swing)) })
    }
  }

  // A foot moves one notch at a time, and slips only as it goes out onto the red.
  claim if before.stage is :lifted(swing) {
    if swing < full_reach and before.safe_reach() == some(before.reach()) {
      @slips > before.slips
    } else {
      @slips == before.slips
        and @reach() == before.reach() + if swing < full_reach { 1 } else { -1 }
    }
  }

  if @stage is :lifted(swing) { @swing_to(swing_after(swing)) }
}

// Puts the lifted foot down where it is, and passes the turn on.
pub fn Climb.plant(edit self) {
  spec before = old self
  claim is_same_pane(before, self)
  claim if before.stage is not :lifted(_) { identical(self, before) }
  claim if before.stage is :lifted(_) {
    @stage is :standing | :arrived and @steps() == before.steps() + 1 and held_on(before, self)
  }

  // What the player was shown while aiming is what they get.
  spec aim = before.arc().at(before.reach())
  claim if before.stage is :lifted(_) {
    @grip(before.turn()) == before.grip_at(before.turn(), aim)
      and @support() == before.next_support(aim)
  }

  // The player was warned exactly if they now have to lift a foot, and can't.
  claim if before.stage is :lifted(_) {
    before.dooms_next_lift(aim) == (not @is_over() and @safe_reach() is none)
  }

  // The foot and its print are where it was let go, and it takes only the specks that were there.
  claim if before.stage is :lifted(_) {
    @stands_on(before.turn(), aim)
      and has_one_more_print(before, self)
      and identical(@skids, before.skids)
      and @dust.on_toes(before.turn()) == before.dust.after_planting(before.turn(), aim)
      and identical(away_from(aim, @dust.on_glass), away_from(aim, before.dust.on_glass))
  }

  if @stage is not :lifted(_) { return }
  (foot, place) = (@turn(), @arc().at(@reach()))
  @dust.pick_up(foot, place)
  @holds[Int(foot)] = hold_at(@glass, place)
  @stage = if body_on(@holds).y >= @glass.height { :arrived } else { :standing }
  @leave_print()
}

fn swing_after(swing: Swing) -> Swing { (swing + 1) % (2 * full_reach) }

fn Climb.swing_to(edit self, swing: Swing) {
  proved require not @is_over()

  if load(@weight, reach_of(swing)) > @support() { @slip() } else { @stage = :lifted(swing) }
}

fn Climb.leave_print(edit self) {
  proved require @stage is not :lifted(_)
  claim identical(self, Climb { ..old self, prints: @prints })
    and has_one_more_print(old self, self)

  foot = @turn()
  @prints.push(Print { foot, hold: @hold(foot), specks: @dust.on_toes(foot) })
}

// The slide scrubs all four feet clean, and they catch hold again further down.
fn Climb.slip(edit self) {
  proved require not @is_over()
  claim is_same_pane(old self, self) and slipped(old self, self) and is_scrubbed(old self, self, 0)
  claim has_slid(old self, self, 0)

  @slips += 1
  @stage = if @slips == slips_to_fall { :fallen } else { :standing }
  @scrub()

  body = @end_of_slide()
  @skids += Foot.all.map(foot => Skid { from: @hold(foot).place, to: body + resting_place(foot) })
  if @stage == :fallen { return }
  spec clean = self
  @catch_hold(body)

  // The slide ended where any three forecasts would carry a lift, and each foot got its forecast.
  prove every foot: Foot {
    @grip(foot) >= clean.grip_at(foot, body + resting_place(foot))
  }

  prove every foot: Foot { @stands_on(foot, @hold(foot).place) }
  prove body.y == 0.0 or every lifted: Foot {
    Foot.all.sum(foot => if foot == lifted { 0 } else { @grip(foot) }) >= @weight
  }

  spec caught = self
  @leave_print()
  prove identical(@body(), caught.body())
  prove body.y == 0.0 or @support() >= @weight
  prove has_caught_hold(self)
}

fn Climb.scrub(edit self) {
  proved require @stage is not :lifted(_)
  claim identical(self, Climb { ..old self, dust: @dust }) and @dust.total == old @dust.total
  claim identical(@dust.on_glass, scrubbed(old self, 0))
  claim every foot: Foot { @dust.on_toes(foot) == 0 }

  for foot in Foot.all { @dust.shed(foot, @hold(foot).place, toe_capacity) }
}

// Each foot does at least as well as its forecast, since the others can only take specks away. The
// 109 is the shortest slide, less some room for rounding.
fn Climb.catch_hold(edit self, body: Point) {
  spec before = old self
  proved require @stage == :standing
  proved require body.y == 0.0 or 0.0 < body.y <= @body().y - 109.0
  claim identical(self, Climb { ..before, dust: @dust, holds: @holds })
  claim @dust.total == before.dust.total and is_no_dustier(@dust.on_glass, before.dust.on_glass)
  claim every foot: Foot {
    @stands_on(foot, body + resting_place(foot))
      and has_picked_up(before.dust, @dust, foot, body + resting_place(foot))
  }

  claim if body.y == 0.0 { @is_at_bottom() } else { @body().y <= before.body().y - 100.0 }

  for index, foot in Foot.all {
    invariant @dust.total == before.dust.total
      and is_no_dustier(@dust.on_glass, before.dust.on_glass)
    invariant every other: Foot {
      if Int(other) < index {
        has_picked_up(before.dust, @dust, other, body + resting_place(other))
      } else {
        @dust.on_toes(other) == before.dust.on_toes(other)
      }
    }

    @dust.pick_up(foot, body + resting_place(foot))
  }

  holds = holds_around(@glass, body)
  proof slide_goes_down(@body().y, body.y, body_on(holds).y, @glass.height)
  @holds = holds
}

// The gecko slides until any three of its feet could carry a quarter of a full reach, so that one
// slip doesn't force the next.
fn Climb.end_of_slide(self) -> Point {
  proved require @stage != :arrived
  proved require every foot: Foot { @dust.on_toes(foot) == 0 }
  claim result.y == 0.0 or 0.0 < result.y <= @body().y - 109.0
  claim result.y == 0.0 or every lifted: Foot {
    Foot.all.sum(foot => if foot == lifted {
      0
    } else {
      @grip_at(foot, result + resting_place(foot))
    }) >= @weight
  }

  spec slope = slope_under(self, @dust.on_glass)
  claim every passed: Size {
    if slope.stops_after(passed) { identical(result, slope.stop(passed)) }
  }

  var body = @body() - point(0.0, shortest_slide)
  spec var tried = 0
  while body.y > 0.0 {
    invariant not (body.y > 0.0) or body.y <= @body().y - 109.0
    invariant tried >= 0 and identical(body, slid(slope.from, tried))
    invariant every earlier in 0..tried { slope.is_passed(slid(slope.from, earlier)) }

    grips = Foot.all.map(foot => @grip_at(foot, body + resting_place(foot)))
    prove every foot: Foot { grips[Int(foot)] == slope.grip(body + resting_place(foot)) }
    prove slope.is_passed(body) == (grips.sum() - (grips.max() else 0) < @weight + 7)
    if grips.sum() - (grips.max() else 0) >= load(@weight, full_reach / 4) { return body }
    body.y -= slide_notch
    spec tried += 1
  }

  point(body.x, 0.0)
}

// The rest is only for the claims, and is never built.

pub spec fn differs_only_in_stage(before: Climb, after: Climb) -> Bool {
  identical(after, Climb { ..before, stage: after.stage })
}

spec fn is_same_pane(before: Climb, after: Climb) -> Bool {
  identical(after.glass, before.glass)
    and after.weight == before.weight
    and after.dust.total == before.dust.total
}

// The foot is at this place, on the surface that the glass has there.
spec fn Climb.stands_on(self, foot: Foot, place: Point) -> Bool {
  identical(@hold(foot), Hold { place, surface: @glass.surface_at(place) })
}

// The earlier prints are as they were, and the new one shows the foot whose turn it was.
spec fn has_one_more_print(before: Climb, after: Climb) -> Bool {
  foot = before.turn()
  print = Print { foot, hold: after.hold(foot), specks: after.dust.on_toes(foot) }
  identical(after.prints, before.prints + [print])
}

// There was no slip, and the three feet whose turn it wasn't are just as they were.
spec fn held_on(before: Climb, after: Climb) -> Bool {
  after.slips == before.slips and every foot: Foot {
    foot == before.turn()
      or (identical(after.hold(foot), before.hold(foot))
        and after.dust.on_toes(foot) == before.dust.on_toes(foot))
  }
}

// There was a slip. Unless it was the last, it used up the foot's turn and left all four down, 5 cm
// or more below where they were.
spec fn slipped(before: Climb, after: Climb) -> Bool {
  after.slips == before.slips + 1
    and if after.stage == :fallen {
      identical(after.prints, before.prints)
    } else {
      after.stage == :standing
        and has_one_more_print(before, after)
        and has_caught_hold(after)
        and (after.is_at_bottom() or after.body().y <= before.body().y - 100.0)
    }
}

// One slip doesn't force the next, unless there was no more glass to slide down.
spec fn has_caught_hold(climb: Climb) -> Bool {
  (climb.is_at_bottom() or climb.support() >= climb.weight)
    and every foot: Foot { climb.stands_on(foot, climb.hold(foot).place) }
}

// Unless it was a fall, the feet caught hold at the first place on the scrubbed glass that would
// do.
spec fn has_slid(before: Climb, after: Climb, worn: Int) -> Bool {
  slope = slope_under(before, scrubbed(before, worn))
  after.stage == :fallen or every passed: Size {
    if slope.stops_after(passed) {
      every foot: Foot {
        after.stands_on(foot, slope.stop(passed) + resting_place(foot))
      }
    }
  }
}

// All that decides where a slide stops. The figures below are the README's, written out again so
// that a change to one has to be meant.
spec data Slope { from: Point, weight: Int, glass: Glass, specks: [Point] }

spec fn slope_under(climb: Climb, specks: [Point]) -> Slope {
  Slope { from: climb.body(), weight: climb.weight, glass: climb.glass, specks }
}

// The place that's tried after this many others: 5.5 cm down, and then every half centimeter.
spec fn slid(from: Point, passed: Int) -> Point {
  if passed <= 0 { return from - point(0.0, 110.0) }
  last = slid(from, passed - 1)
  point(last.x, last.y - 10.0)
}

spec fn Slope.stops_after(self, passed: Int) -> Bool {
  not @is_passed(slid(@from, passed))
    and every earlier in 0..passed { @is_passed(slid(@from, earlier)) }
}

spec fn Slope.stop(self, passed: Int) -> Point {
  place = slid(@from, passed)
  if place.y > 0.0 { place } else { point(place.x, 0.0) }
}

// It's above the bottom, and some three feet can't carry a quarter of a full reach, which adds 7.
spec fn Slope.is_passed(self, body: Point) -> Bool {
  grips = Foot.all.map(foot => @grip(body + resting_place(foot)))
  body.y > 0.0 and grips.any(lifted => grips.sum() - lifted < @weight + 7)
}

spec fn Slope.grip(self, pad: Point) -> Int {
  max(@glass.surface_at(pad).grip - 2 * min(count_under(pad, @specks), 10), 0)
}

// The body's height is 0 there, give or take some rounding.
spec fn Climb.is_at_bottom(self) -> Bool { @body().y.abs() < 0.001 }

// All the toes were scrubbed onto the glass. What a foot carries now, it found where it caught
// hold.
spec fn is_scrubbed(before: Climb, after: Climb, worn: Int) -> Bool {
  specks = scrubbed(before, worn)
  if after.stage == :fallen {
    identical(after.dust.on_glass, specks)
  } else {
    is_no_dustier(after.dust.on_glass, specks) and every foot: Foot {
      (pad, carried) = (after.hold(foot).place, after.dust.on_toes(foot))
      carried <= count_under(pad, specks)
        and (carried == toe_capacity or count_under(pad, after.dust.on_glass) == 0)
    }
  }
}

// The glass's specks once each foot has left all of its own where it was holding on. If the slip
// came with a lift, the lifted foot had already left `worn` of them.
spec fn scrubbed(climb: Climb, worn: Int) -> [Point] {
  climb.dust.on_glass
    + left_by(climb.hold(climb.turn()).place, worn)
    + climb.left_in_slip(:back_left, worn)
    + climb.left_in_slip(:front_left, worn)
    + climb.left_in_slip(:back_right, worn)
    + climb.left_in_slip(:front_right, worn)
}

spec fn Climb.left_in_slip(self, foot: Foot, worn: Int) -> [Point] {
  left_by(@hold(foot).place, @dust.on_toes(foot) - if foot == @turn() { worn } else { 0 })
}

// The foot has no more than was forecast for it, and left a speck only if its toes were full.
spec fn has_picked_up(before: Dust, after: Dust, foot: Foot, pad: Point) -> Bool {
  after.on_toes(foot) <= before.after_planting(foot, pad)
    and (after.on_toes(foot) == toe_capacity or count_under(pad, after.on_glass) == 0)
}

// Rounding can't undo a slide, or take the gecko to the top.
proof fn slide_goes_down(from: F64, to: F64, landed: F64, top: Height) {
  require not (from >= top) and (to == 0.0 or 0.0 < to <= from - 109.0)
  require if 0.0 <= to <= 1e6 { (landed - to).abs() <= 1e-6 }
  claim not (landed >= top)
  claim if to == 0.0 { landed.abs() < 0.001 } else { landed <= from - 100.0 }
}
