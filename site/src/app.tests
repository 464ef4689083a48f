// Playing from the first lift to the result.
import test_tabs { becomes_true, css, wait }
import ./camera
import ./helpers {
  climb_carefully, color_on_glass, fall, glass, open_game, practice_from, start_of, step, steps,
  stride, text_of, window_size,
}
import ./rules/climb { Climb, Print }
import ./rules/point { point }

with test_tabs

// Whether the print's middle is clear of the other prints, and of the gecko.
fn is_alone(print: Print, climb: Climb) -> Bool {
  place = print.hold.place
  place.y < 550.0 and climb.prints.count(other => other.hold.place.distance_to(place) < 24.0) == 1
}

test "the first step goes as README.md shows it" {
  tab = open_game()
  shown = ".balance span, .tally div:not(:first-child), .feet [aria-current] span"
  expect text_of(tab, ".panel h2") == "First Light"
  expect text_of(tab, shown) == "Steps 0 par 30 | Slips 0 of 3 | Back left | Load 48 | Grip 90"
  tab.key_down("space")
  wait(400ms)
  expect text_of(tab, ".balance span") == "Load 54 | Grip 90"
  tab.key_up("space")
  expect text_of(tab, shown) == "Steps 1 par 30 | Slips 0 of 3 | Front left | Load 48 | Grip 90"
}

test "a careful climb ends with a lit print wherever a foot was planted" {
  set_time_limit(300s)
  tab = open_game(on: :small, frame_rate: 20)

  // Another tab saves a record meanwhile, which this one never hears of and mustn't erase.
  tab.store(:local, "records", `{"bests":{"sandbars":{"stars":1,"steps":70}}}`, is_heard: false)
  climb = climb_carefully(tab, start_of(:first_light))
  tab.resize(1280, 800)
  expect text_of(tab, ".tally dd") == "35 of 35 cm | {climb.steps()} par 30 | 0 of 3"

  wait(3s)
  shown = camera.whole_pane(window_size, 700.0, 0.0, 0.0)
  for print in climb.prints {
    color = color_on_glass(tab, shown, print.hold.place)
    expect color.r + color.g > 300
  }

  // A print that found a weak grip is amber or red, and one that found a good grip is green.
  alone = climb.prints.filter(print => is_alone(print, climb))
  were_weak = alone.map(print => print.hold.surface.grip - 2 * print.specks <= 24)
  colors = alone.map(print => color_on_glass(tab, shown, print.hold.place))
  expect colors.map(color => color.r > color.g) == were_weak
  expect were_weak.has(true) and were_weak.has(false)
  expect color_on_glass(tab, shown, point(200.0, -100.0)).g < 80

  expect text_of(tab, ".outcome p") == "You left {climb.steps()} prints on the glass."
  expect text_of(tab, ".outcome li")
    == "Reach the top (earned) | Never slip (earned) | 30 steps or fewer (earned)"
  expect tab.stored(:local, "records")
    == `{"bests":{"sandbars":{"stars":1,"steps":70},"first_light":{"stars":3,"steps":29}}}`

  tab.press("space")
  expect text_of(tab, ".panel h2") == "Just Misted" and steps(tab) == "0"
  tab.press("space")
  expect steps(tab) == "1"
  tab.reload()
  expect text_of(tab, ".panel h2") == "Just Misted"
}

test "careless strides end in a fall, which earns nothing and can be tried again" {
  set_time_limit(300s)
  tab = open_game(on: :small, frame_rate: 20)
  var advice = List<Text>()
  while tab.count(css(".gauge")) == 1 {
    advice.push(text_of(tab, ".gauge p"))
    stride(tab, 1)
  }

  expect advice.has("Slipped again! One more is a fall.")
  expect text_of(tab, ".tally div:last-child dd") == "3 of 3"

  // A press just after the fall doesn't whisk the trail away.
  step(tab, 100ms)
  wait(3s)
  expect text_of(tab, ".outcome h2") == "Down in the moss"
  expect text_of(tab, ".outcome p")
    == "No harm done. Short steps carry less load, but the shortest shed no dust."
  expect tab.count(css(".outcome .met")) == 0 and tab.stored(:local, "records") is none
  expect tab.texts(css(".outcome button")) == ["Climb again", "Replay", "Save picture"]
  tab.click("Save picture")
  expect becomes_true(5s, () => tab.downloads().size == 1)
  png = tab.downloads()[0].body
  expect png[1..4] == "PNG".bytes and (png.be32(16), png.be32(20)) == (1200, 1600)

  tab.click("Climb again")
  expect text_of(tab, ".tally dd") == "0 of 35 cm | 0 par 30 | 0 of 3"
}

test "random presses never break the page" {
  set_time_limit(300s)
  tab = open_game(frame_rate: 4)
  if each(false, true) { practice_from(tab, 9) }
  tab.run_random_steps(40)
  expect tab.count(css("canvas")) == 1
}
