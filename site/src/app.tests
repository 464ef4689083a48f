import test_tabs { BoundingBox, BrowserTab, becomes_true, css, wait }
import ./camera
import ./helpers {
  climb_carefully, color_on_glass, open_game, start_of, step, step_on_the_spot, steps, stride,
  text_of, window_size,
}
import ./rules/climb { Climb, Print }
import ./rules/point { point }
import ./screens { go_to }

with test_tabs

// The window sizes at which `fits` is false. These run from the smallest that README.md promises,
// and lie on both sides of each change of layout.
fn sizes_unless(tab: BrowserTab, fits: fn(BoundingBox) -> Bool) -> Text {
  var cramped = List<Text>()
  for width in [320, 390, 480, 570, 640, 740, 840, 960, 1050, 1280] {
    for height in [280, 320, 379, 380, 420, 480, 559, 560, 640, 700, 800] {
      if max(width, height) < 480 { continue }
      tab.resize(width, height)
      window = BoundingBox { x: 0.0, y: 0.0, width: F64(width), height: F64(height) }
      if not fits(window) { cramped.push("{width}x{height}") }
    }
  }

  cramped.join(" ")
}

fn is_within(inner: BoundingBox, outer: BoundingBox) -> Bool {
  outer.x <= inner.x <= outer.x + outer.width - inner.width
    and outer.y <= inner.y <= outer.y + outer.height - inner.height
}

// Wherever a toe can be while the camera is following. A pad trails the body by 114 at most, and
// leads it by 146, and toes are 28 long.
fn room_for_feet(window: BoundingBox) -> BoundingBox {
  near = camera.following(point(window.width, window.height), 0.0)
  corner = near.to_window(point(-240.0, 174.0))
  BoundingBox { x: corner.x, y: corner.y, width: 480.0 * near.zoom, height: 316.0 * near.zoom }
}

// The sizes at which a part of the page is cut off, spills out of its box or covers another, or at
// which what a replay or a practice adds could cover a foot.
fn cramped_sizes(tab: BrowserTab) -> Text {
  parts = css("h1, hgroup, .tally, nav, .gauge, aside section, .outcome, .replay, .practice-tag")
  added = css(".replay, .gauge:has(button), .practice-tag")
  controls = css(".replay > *, button")
  sizes_unless(tab, window => {
    are_apart_in(window, tab.bounding_boxes(parts))
      and are_apart_in(window, tab.bounding_boxes(controls))
      and not tab.overflows_horizontally(parts)
      and not tab.overflows_horizontally(css(".replay > *, .gauge > *, .outcome button"))
      and (not tab.is_visible(added)
        or not tab.bounding_boxes(added).any(box => box.overlaps(room_for_feet(window))))
  })
}

fn are_apart_in(window: BoundingBox, boxes: [BoundingBox]) -> Bool {
  boxes.all(box => is_within(box, window) and boxes.count(other => other.overlaps(box)) == 1)
}

// Whether the print's middle is clear of the other prints, and of the gecko.
fn is_alone(print: Print, climb: Climb) -> Bool {
  place = print.hold.place
  place.y < 550.0 and climb.prints.count(other => other.hold.place.distance_to(place) < 24.0) == 1
}

test "a careful climb ends with a lit print wherever a foot was planted" {
  set_time_limit(300s)
  tab = open_game(on: :small, frame_rate: 20)

  // Another tab saves a record meanwhile, which this one never hears of and mustn't erase.
  tab.store(:local, "records", `{"bests":{"sandbars":{"stars":1,"steps":70}}}`, is_heard: false)
  climb = climb_carefully(tab, start_of(:first_light))
  tab.resize(1280, 800)
  expect text_of(tab, ".tally dd") == "35 of 35 cm | {climb.steps()} par 30 | 0 of 3"

  wait(3s)
  shown = camera.whole_pane(window_size, 700.0, 0.0, 0.0)
  for print in climb.prints {
    color = color_on_glass(tab, shown, print.hold.place)
    expect color.r + color.g > 300
  }

  // A print that found a weak grip is amber or red, and one that found a good grip is green.
  alone = climb.prints.filter(print => is_alone(print, climb))
  were_weak = alone.map(print => print.hold.surface.grip - 2 * print.specks <= 24)
  colors = alone.map(print => color_on_glass(tab, shown, print.hold.place))
  expect colors.map(color => color.r > color.g) == were_weak
  expect were_weak.has(true) and were_weak.has(false)
  expect color_on_glass(tab, shown, point(200.0, -100.0)).g < 80

  expect text_of(tab, ".outcome p") == "You left {climb.steps()} prints on the glass."
  expect text_of(tab, ".outcome li")
    == "Reach the top (earned) | Never slip (earned) | 30 steps or fewer (earned)"
  expect tab.stored(:local, "records")
    == `{"bests":{"sandbars":{"stars":1,"steps":70},"first_light":{"stars":3,"steps":29}}}`

  tab.press("space")
  expect text_of(tab, ".panel h2") == "Just Misted" and steps(tab) == "0"
  tab.press("space")
  expect steps(tab) == "1"
  tab.reload()
  expect text_of(tab, ".panel h2") == "Just Misted"
}

test "careless strides end in a fall, which earns nothing and can be tried again" {
  set_time_limit(300s)
  tab = open_game(on: :small, frame_rate: 20)
  var advice = List<Text>()
  while tab.count(css(".gauge")) == 1 {
    advice.push(text_of(tab, ".gauge p"))
    stride(tab, 1)
  }

  expect advice.has("Slipped again! One more is a fall.")
  expect text_of(tab, ".tally div:last-child dd") == "3 of 3"

  // A press just after the fall doesn't whisk the trail away.
  step(tab, 100ms)
  wait(3s)
  expect text_of(tab, ".outcome h2") == "Down in the moss"
  expect text_of(tab, ".outcome p")
    == "No harm done. Short steps carry less load, but the shortest shed no dust."
  expect tab.count(css(".outcome .met")) == 0 and tab.stored(:local, "records") is none
  expect tab.texts(css(".outcome button")) == ["Climb again", "Replay", "Save picture"]
  tab.click("Save picture")
  expect becomes_true(5s, () => tab.downloads().size == 1)
  png = tab.downloads()[0].body
  expect png[1..4] == "PNG".bytes and (png.be32(16), png.be32(20)) == (1200, 1600)

  tab.click("Climb again")
  expect text_of(tab, ".tally dd") == "0 of 35 cm | 0 par 30 | 0 of 3"
}

test "the page fits a phone, upright or on its side, with its controls clear of each other" {
  tab = open_game()
  (width, height) = each((320, 568), (390, 800), (844, 390), (1024, 680), (568, 280), (480, 320))
  tab.resize(width, height)
  boxes = tab.bounding_boxes(css("h1, .tally, nav, .gauge"))
  for index, box in boxes {
    expect box.x >= 0.0 and box.x + box.width <= F64(width)
    expect box.y >= 0.0 and box.y + box.height <= F64(height)
    expect not boxes[..index].any(other => other.overlaps(box))
  }

  expect not tab.overflows_horizontally(css(".tally"))
}

test "in a window of any shape, all of the page shows during a climb" {
  set_time_limit(300s)
  tab = open_game(pane: :long_way_up)
  expect cramped_sizes(tab) == ""
}

test "in a window of any shape, all of the page shows at the top" {
  set_time_limit(300s)
  tab = open_game(on: :small)
  _ = climb_carefully(tab, start_of(:first_light), frame_ms: 100)
  wait(3s)
  expect tab.count(css(".outcome button")) == 4
  expect cramped_sizes(tab) == ""
}

test "in a window of any shape, all of the page shows after a fall" {
  set_time_limit(300s)
  tab = open_game(on: :small)
  helpers.fall(tab)
  expect cramped_sizes(tab) == ""
}

test "in a window of any shape, a replay and a practice show, clear of the gecko's feet" {
  set_time_limit(400s)
  tab = open_game(on: :small)
  helpers.stride_to_fall(tab, :long_way_up)
  tab.set_frame_rate(10)

  // The last move and the first have the longest line and the longest advice.
  tab.click("Replay")
  tab.press_in("Move", "end")
  expect helpers.line(tab).contains("slipped") and cramped_sizes(tab) == ""
  tab.type("Move", "0")
  tab.click("Practice from here")
  expect helpers.is_practice(tab) and cramped_sizes(tab) == ""
}

test "in a window of any shape, all of a practice's result shows" {
  set_time_limit(300s)
  tab = open_game(on: :small)
  go_to(tab, :practice_result)
  expect tab.count(css(".outcome button")) == 5 and cramped_sizes(tab) == ""
}

test "in a window of any shape, the instructions and the questions show without scrolling" {
  set_time_limit(300s)
  button = each("How to play", "Start over", "Practice from here")
  tab = open_game(on: :small)
  step_on_the_spot(tab, 8)
  if button == "Practice from here" {
    helpers.keep_a_climb(tab)
    helpers.watch_kept(tab)
  }

  tab.click(button)
  wait(500ms)
  words = css("dialog h2, dialog p, dialog button, .help li")
  cramped = sizes_unless(tab, window => {
    dialog = tab.bounding_box(css("dialog"))
    is_within(dialog, window)
      and tab.bounding_boxes(words).all(box => is_within(box, dialog))
      and not tab.overflows_horizontally(css("dialog, dialog button"))
  })

  expect cramped == ""
}

test "random presses never break the page" {
  set_time_limit(300s)
  tab = open_game(frame_rate: 4)
  if each(false, true) { helpers.practice_from(tab, 9) }
  tab.run_random_steps(40)
  expect tab.count(css("canvas")) == 1
}
