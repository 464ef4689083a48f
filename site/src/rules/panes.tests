import ./feet { Foot }
import ./glass { half_width }
import ./grip { Reach }
import ./point { Point, point }
import ./stepping { take_step }

const new_year = Date.of(2027, 1, 1) else panic("not a date")
const fixed_panes = Pane.all.filter(pane => pane != :daily)

fn days_later(days: Int) -> Date { new_year.plus_days(days) else panic("not a date") }

test "every fixed pane can be climbed without a slip, and keeps its par" {
  // People's saved stars were earned against these.
  expect fixed_panes.map(pane => pane.course(new_year).par) == [30, 40, 49, 48, 57, 79]
}

test "no pane can be climbed by always taking the longest step" {
  for pane in Pane.all {
    var climb = pane.course(new_year).start
    while not climb.is_over() { take_step(edit climb, 100) }

    expect climb.slips > 0
  }
}

test "the gecko starts on plain glass, with nothing on its toes" {
  for pane in Pane.all {
    start = pane.course(new_year).start
    expect Foot.all.all(foot => start.grip(foot) == 30)
  }
}

test "only the daily pane changes with the day" {
  for pane in Pane.all {
    is_same = pane.course(new_year).start == pane.course(days_later(1)).start
    expect is_same == (pane != :daily)
  }
}

test "there's a daily pane for each day of a month, now and centuries on" {
  for days in [0, 200_000] {
    for day in days..days + 31 { expect 35 < Pane.daily.course(days_later(day)).par < 120 }
  }
}

test "a slip goes straight down and never forces the next, and dust stays on the pane" (
  pane: Pane,
  first: Reach,
  more: List<Reach>,
) {
  reaches = [first] + more
  var climb = pane.recipe(first).begin()
  for step in 0..60 {
    (across, height, slips) = (climb.body().x, climb.body().y, climb.slips)
    take_step(edit climb, reaches[step % reaches.size])
    if climb.slips > slips and not climb.is_over() {
      expect climb.body().y <= height and climb.safe_reach() is not none
      expect climb.body().x.is_near(across, 1e-9)
    }
  }

  expect climb.dust.on_glass.all(speck => speck.x.abs() < half_width)
}

// The scout only chooses the reaches here, and goes on after a slip.
fn follow_scout(take climb: Climb) -> Climb {
  while not climb.is_over() and climb.steps() < 200 {
    reach = scout.best_reach(climb)
    take_step(edit climb, reach)
  }

  climb
}

test "a layout is turned down if the scout slips on it, even once on the way to the top" {
  set_time_limit(120s)

  // The scout seldom slips. It does on the last three of these, and still gets up the last two.
  var got_up_after_one_slip = 0
  for seed in List.filled_by(20, index => index) + [74, 325, 640] {
    start = Pane.daily.recipe(seed).begin()
    climb = follow_scout(start)
    is_clean = climb.stage == :arrived and climb.slips == 0
    expect scout.steps_to_top(start) == if is_clean { some(climb.steps()) } else { none }
    if climb.stage == :arrived and climb.slips == 1 { got_up_after_one_slip += 1 }
  }

  expect got_up_after_one_slip == 2
}

test "every pane on offer can be climbed without a slip, and its par is an eighth more steps" {
  set_time_limit(120s)
  fixed = fixed_panes.map(pane => pane.course(new_year))
  for course in fixed + List.filled_by(31, day => Pane.daily.course(days_later(day))) {
    climb = follow_scout(course.start)
    expect climb.stage == :arrived and climb.slips == 0
    expect course.par == climb.steps() * 9 / 8
  }
}

test "a day's pane is the same for everyone, whichever version of the page they have" {
  expect List.filled_by(7, day => Pane.daily.course(days_later(day)).par)
    == [73, 56, 55, 68, 50, 56, 67]
}

test "the gecko weighs 48 to 64, by the pane" {
  expect Pane.all.map(pane => pane.course(new_year).start.weight) == [48, 48, 50, 50, 64, 54, 50]
}

test "all over a crowded pane, a foot finds the surface and the specks that are under it" {
  climb = Pane.long_way_up.course(new_year).start
  var grips = Set<Int>()
  for x in -240..=240 by 12 {
    for y in 100..=1700 by 12 {
      pad = point(F64(x), F64(y))
      is_wet = climb.glass.droplets.any(drop => is_within(drop.center, pad, drop.radius + 17.0))
      is_clean = climb.glass.clean_patches.any(patch => is_within(patch.center, pad, patch.radius))
      specks = min(climb.dust.on_glass.count(speck => is_within(speck, pad, 17.0)), 10)
      grip = max((if is_wet { 10 } else if is_clean { 40 } else { 30 }) - 2 * specks, 0)
      expect climb.grip_at(:back_left, pad) == grip
      grips.add(grip)
    }
  }

  expect [0, 10, 20, 30, 40].all(grip => grips.has(grip))
}

fn is_within(a: Point, b: Point, distance: F64) -> Bool {
  (a.x - b.x).pow(2.0) + (a.y - b.y).pow(2.0) < distance.pow(2.0)
}
