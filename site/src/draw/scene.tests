import test_tabs { TestColor, wait }
import ../camera
import ../helpers {
  choose, color_on_glass, full_stride, open_game, start_of, step, stride, window_size,
}
import ../rules/point { point, polar }
import ../rules/stepping { take_step }

with test_tabs

fn is_red(color: TestColor) -> Bool { color.r > 220 and color.g < 120 }
fn is_amber(color: TestColor) -> Bool { color.r > 200 and color.r > color.g + 40 }
fn is_pale(color: TestColor) -> Bool { color.r > 190 and color.g > 190 }

const at_start = camera.following(window_size, 0.0)

test "droplets, dust and clean patches are drawn where the rules have them" {
  tab = open_game(pane: :long_way_up)
  climb = start_of(:long_way_up)
  drops = climb.glass.droplets.filter(drop => drop.center.y < 330.0)
  specks = climb.dust.on_glass.filter(speck => speck.y < 330.0)[..20]
  patches = climb.glass.clean_patches.filter(patch => patch.center.y < 290.0)
  expect drops.size > 0 and patches.size > 0

  for drop in drops {
    color = color_on_glass(tab, at_start, drop.center)
    expect color.b > 140 and color.b > color.r + 60
  }

  for speck in specks {
    color = color_on_glass(tab, at_start, speck)
    expect color.r > 120 and color.r > color.b + 30
  }

  for patch in patches {
    inside = color_on_glass(tab, at_start, patch.center - point(0.0, patch.radius - 3.0))
    outside = color_on_glass(tab, at_start, patch.center - point(0.0, patch.radius + 3.0))
    expect inside.g > outside.g + 15
  }
}

test "the lifted foot is drawn where it would be planted" {
  tab = open_game()
  arc = start_of(:first_light).arc()
  palm = point(3.0, 0.0)
  expect is_pale(color_on_glass(tab, at_start, arc.at(0) + palm))
  expect not is_pale(color_on_glass(tab, at_start, arc.at(51) + palm))
  tab.key_down("space")
  wait(750ms)
  expect is_pale(color_on_glass(tab, at_start, arc.at(51) + palm))
  expect not is_pale(color_on_glass(tab, at_start, arc.at(0) - point(0.0, 8.0)))
}

test "the arc is red from where the gecko would slip, and it does slip there" {
  // A weight of 64 on a grip of 90 can reach to 89%, which takes 1,218 ms.
  tab = open_game(pane: :after_dinner)
  arc = start_of(:after_dinner).arc()
  reds = [50, 82, 90, 100].map(reach => is_red(color_on_glass(tab, at_start, arc.at(reach))))
  expect reds == [false, false, true, true]

  tab.key_down("space")
  wait(1200ms)
  expect tab.is_visible("Let go before the red!")
  wait(50ms)
  expect tab.is_visible("Slipped! The load was more than the grip.")
}

test "a cross warns of a place that would make the next lift slip, and it's right" {
  set_time_limit(120s)
  tab = open_game()
  choose(tab, :misted)
  for held_ms in [550, 600, 850, 1150, 800, 1250, 800, 950, 650] {
    step(tab, Duration.from_ms(held_ms))
  }

  // These steps leave one foot wet, and bring the next one over more water.
  shown = camera.following(window_size, 138.3)
  arm_of_cross = point(-71.6, 268.4) + point(-8.0, 8.0)
  tab.key_down("space")
  wait(450ms)
  expect not is_red(color_on_glass(tab, shown, arm_of_cross))
  wait(600ms)
  expect is_red(color_on_glass(tab, shown, arm_of_cross))
  tab.screenshot("cross")
  tab.key_up("space")
  expect tab.is_visible("The other three can’t take the weight. This lift will slip.")
  tab.key_down("space")
  expect tab.is_visible("Slipped! The load was more than the grip.")
}

test "a foot over dust shows the grip that it would get, and then wears the specks" {
  set_time_limit(120s)
  var climb = start_of(:first_light)
  for _ in 0..5 { take_step(edit climb, 101) }
  pad = climb.arc().at(99)
  tab = open_game()
  stride(tab, 5)
  tab.key_down("space")
  wait(full_stride)

  // The foot left a grip of 30, which is green, and would get 18, which is amber.
  aiming = camera.following(window_size, climb.body().y)
  across_badge = List.filled_by(17, x => pad + point(F64(x) - 41.0, -24.0))
  expect across_badge.any(place => is_amber(color_on_glass(tab, aiming, place)))

  tab.key_up("space")
  wait(2s)
  take_step(edit climb, 101)
  planted = camera.following(window_size, climb.body().y)
  first_toe = color_on_glass(tab, planted, pad + polar(0.59, 16.9))
  expect first_toe.r < 170 and first_toe.g < 110 and first_toe.r > first_toe.b + 80
}
