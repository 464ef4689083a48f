import random { Rng }
import ./glass { Spot }
import ./stepping { bare, take_step }

fn droplet_under(foot: Foot) -> Spot { Spot { center: resting_place(foot), radius: 5.0 } }

fn with_wet_feet(feet: [Foot]) -> Climb {
  Climb(Glass { height: 1000.0, droplets: feet.map(droplet_under) }, [], 52)
}

// Where the back left foot lands if its first step is at full reach.
const first_tip = Point { x: -46.0, y: 8.0 }

test "a held foot sweeps out to full reach, and back" {
  var climb = bare(), reaches = List<Int>()
  climb.lift()
  for notch in 1..=220 {
    climb.sweep()
    if notch % 40 == 20 { reaches.push(climb.reach()) }
  }

  expect reaches == [20, 60, 100, 60, 20, 20]
}

test "dust weakens a foot, and wears off over its next steps" {
  var climb = Climb(Glass { height: 1000.0 }, List.filled(10, first_tip), 30), grips = List<Int>()
  for _ in 0..5 {
    take_step(edit climb, 100)
    grips.push(climb.grip(:back_left))
    for _ in 0..3 { take_step(edit climb, 100) }
  }

  expect grips == [10, 16, 22, 28, 30]
  expect climb.dust.on_glass.size == 10
}

test "a step on the spot wears nothing off, since the foot finds its own specks again" {
  (reach, specks) = each((0, 10), (10, 8), (25, 7))
  var climb = Climb(Glass { height: 1000.0 }, List.filled(10, first_tip), 30)
  for _ in 0..4 { take_step(edit climb, 100) }
  take_step(edit climb, reach)
  expect climb.dust.on_toes(:back_left) == specks
}

// This is what the help and the card after a fall tell the player.
test "a foot loses its dust by stepping clear of the specks that it leaves, and only so" {
  reach = each(0..=100)
  var climb = Climb(Glass { height: 1000.0 }, List.filled(10, first_tip), 30)
  for _ in 0..4 { take_step(edit climb, 100) }
  climb.lift()
  left = copy climb.dust.on_glass
  take_step(edit climb, reach)
  stepped_on = left.count(speck => speck.distance_to(climb.hold(:back_left).place) < 17.0)
  expect left.size == 3 and climb.dust.on_toes(:back_left) == 7 + stepped_on
}

test "a droplet grips badly, but rinses the toes" {
  second_tip = point(-46.0, 125.0)
  glass = Glass { height: 1000.0, droplets: [Spot { center: second_tip, radius: 12.0 }] }
  var climb = Climb(glass, List.filled(10, first_tip), 10)
  for _ in 0..5 { take_step(edit climb, 100) }
  expect climb.hold(:back_left).surface == :wet and climb.dust.on_toes(:back_left) == 7
  for _ in 0..3 { take_step(edit climb, 100) }
  climb.lift()
  expect climb.dust.on_toes(:back_left) == 0
}

test "with one wet foot, a short step holds and a long one slips" {
  // The planted feet grip 30 + 30 + 10, and the load is 52 + 18 at 63% and 52 + 19 at 64%.
  var careful = with_wet_feet([:front_right]), greedy = with_wet_feet([:front_right])
  take_step(edit careful, 63)
  take_step(edit greedy, 64)
  expect (careful.slips, greedy.slips) == (0, 1)
}

test "the lifted foot's own grip makes no difference" {
  var climb = with_wet_feet([:back_left])
  take_step(edit climb, 100)
  expect climb.slips == 0
}

test "a slip slides the gecko past bad glass, to where it can lift a foot again" {
  var climb = bare(weight: 61)
  for _ in 0..30 { take_step(edit climb, 90) }
  top = climb.body()
  climb.glass.droplets = [Spot { center: top + point(90.0, -110.0), radius: 70.0 }]
  take_step(edit climb, 100)

  // Both right feet would be in the water after a slide of 110 or 120, but only one is after 130.
  expect climb.slips == 1 and climb.body().y.is_near(top.y - 130.0, 0.001)
  expect Foot.all.map(foot => climb.grip(foot)) == [30, 30, 30, 10]
  expect climb.turn() == :front_right and climb.skids.size == 4
}

test "a slip scrubs all the toes, and leaves their specks where each foot was" {
  // Each foot comes down on a heap of ten, which can still carry a reach of 65.
  var clear = bare(weight: 10)
  for _ in 0..4 { take_step(edit clear, 65) }
  pads = Foot.all.map(foot => clear.hold(foot).place)
  var climb = Climb(Glass { height: 1000.0 }, pads.flat_map(pad => List.filled(10, pad)), 10)
  for _ in 0..4 { take_step(edit climb, 65) }
  expect Foot.all.map(foot => climb.dust.on_toes(foot)) == [10, 10, 10, 10]

  take_step(edit climb, 100)
  expect climb.slips == 1 and Foot.all.map(foot => climb.dust.on_toes(foot)) == [0, 0, 0, 0]
  expect pads.map(pad => climb.dust.on_glass.count(speck => speck.distance_to(pad) < 17.0))
    == [10, 10, 10, 10]
}

test "the third slip is a fall, and nothing moves after it" {
  var climb = bare(weight: 90)
  for _ in 0..2 { take_step(edit climb, 100) }
  expect climb.stage == :standing
  for _ in 0..3 { take_step(edit climb, 100) }
  expect climb.stage == :fallen and climb.slips == 3 and climb.steps() == 2
}

test "the climb ends on the step that gets the body to the top" {
  var climb = bare()
  while climb.body().y < 1000.0 {
    expect not climb.is_over()
    take_step(edit climb, 100)
  }

  expect climb.stage == :arrived
}

test "a second wet foot dooms the next lift, unless its step is the one that ends the climb" {
  (height, stage) = each((1000.0, Stage.standing), (5.0, Stage.arrived))
  aim = bare().arc().at(60)
  droplets = [droplet_under(:front_right), Spot { center: aim, radius: 5.0 }]
  var climb = Climb(Glass { height, droplets }, [], 52)
  expect climb.dooms_next_lift(aim) == (stage == :standing)
  take_step(edit climb, 60)
  expect climb.stage == stage and climb.support() == 50
}

test "a foot gets the grip that was forecast for it" (reaches: List<Reach>) {
  specks = List.filled_by(600, i => point(F64(i * 37 % 240 - 120), F64(i)))
  droplets = List.filled_by(5, i => Spot { center: point(70.0, 200.0 * F64(i + 1)), radius: 9.0 })
  var climb = Climb(Glass { height: 600.0, droplets }, specks, 40)
  for reach in reaches {
    climb.lift()
    for _ in 0..reach { climb.sweep() }
    if climb.stage is not :lifted(_) { continue }
    foot = climb.turn()
    forecast = climb.grip_at(foot, climb.arc().at(reach))
    climb.plant()
    expect climb.grip(foot) == forecast
  }
}

test "a slide stops at the first place where any three feet can carry a quarter of a full reach" {
  // One wet foot leaves 70, and that reach pulls 68 at the first weight and 71 at the second.
  (weight, reach, slide, last_grip) = each((61, 90, 120.0, 10), (64, 80, 260.0, 30))
  var climb = bare(weight: weight)
  for _ in 0..30 { take_step(edit climb, reach) }
  top = climb.body()
  climb.glass.droplets = [Spot { center: top + point(90.0, -100.0), radius: 70.0 }]
  take_step(edit climb, 100)
  expect climb.slips == 1 and climb.body().y.is_near(top.y - slide, 0.001)
  expect Foot.all.map(foot => climb.grip(foot)) == [30, 30, 30, last_grip]
}

// README.md's rule for a slide, with its own figures and none of the game's code. A cm is 20.
fn plain_end_of_slide(from: Point, weight: Weight, glass: Glass, specks: [Point]) -> Point {
  for halves in 11..1000 {
    body = point(from.x, from.y - 10.0 * F64(halves))
    if body.y <= 0.0 { break }
    grips = [(-58.0, -66.0), (-58.0, 72.0), (58.0, -66.0), (58.0, 72.0)].map(((x, y)) => {
      pad = point(body.x + x, body.y + y)
      is_wet = glass.droplets.any(drop => drop.center.distance_to(pad) < drop.radius + 17.0)
      is_clean = glass.clean_patches.any(patch => patch.center.distance_to(pad) < patch.radius)
      carried = min(specks.count(speck => speck.distance_to(pad) < 17.0), 10)
      max((if is_wet { 10 } else if is_clean { 40 } else { 30 }) - 2 * carried, 0)
    })

    if grips.all(lifted => grips.sum() - lifted >= weight + 7) { return body }
  }

  point(from.x, 0.0)
}

fn scatter(edit rng: Rng, count: Size) -> List<Point> {
  List.filled_by(count, _ => point(rng.float() * 240.0 - 120.0, rng.float() * 900.0))
}

test "on any glass, a slide goes no further and stops no sooner than the rule says" {
  var slides = Set<Int>(), to_bottom = 0
  for seed in 0..600 {
    var rng = random.new(seed), climb = bare(weight: 10)
    for _ in 0..rng.below(30) { take_step(edit climb, 60 + rng.below(41)) }

    // The marks and the weight come after the climb, so that it gets this far.
    heaps = Foot.all.flat_map(foot => List.filled(rng.below(8), climb.hold(foot).place))
    specks = heaps + scatter(edit rng, rng.below(600))
    droplets = scatter(edit rng, rng.below(30)).map(center => Spot { center, radius: 15.0 })
    clean_patches = scatter(edit rng, rng.below(12)).map(center => Spot { center, radius: 35.0 })
    climb.glass = Glass { height: 1000.0, droplets, clean_patches }
    climb.dust = Dust(specks)
    climb.weight = 61 + rng.below(30)
    for foot in Foot.all { climb.dust.pick_up(foot, climb.hold(foot).place) }

    // The lift wears three specks off one foot, and the slip scrubs off all the rest.
    var left = copy climb.dust
    left.shed(climb.turn(), climb.hold(climb.turn()).place, 3)
    for foot in Foot.all { left.shed(foot, climb.hold(foot).place, 10) }

    from = climb.body()
    end = plain_end_of_slide(from, climb.weight, climb.glass, left.on_glass)
    take_step(edit climb, 100)
    expect climb.slips == 1 and climb.body().distance_to(end) < 0.001
    if end.y == 0.0 {
      to_bottom += 1
    } else {
      slides.add((from.y - end.y).round().to_int_clamped(0))
    }
  }

  expect to_bottom > 0 and [110, 120, 130, 300].all(slide => slides.has(slide))
}
