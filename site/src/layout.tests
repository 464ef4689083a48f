// The page fits a window of any shape, on every screen.
import test_tabs { BoundingBox, BrowserTab, css, wait }
import ./camera
import ./helpers {
  climb_carefully, fall, is_practice, line, open_game, start_of, step_on_the_spot, store_best_climb,
  stride_to_fall, watch_best_climb,
}
import ./rules/point { point }
import ./screens { go_to }

with test_tabs

// The window sizes at which `fits` is false. These run from the smallest that README.md promises,
// and lie on both sides of each change of layout.
fn sizes_unless(tab: BrowserTab, fits: fn(BoundingBox) -> Bool) -> Text {
  var cramped = List<Text>()
  for width in [320, 390, 480, 570, 640, 740, 840, 960, 1050, 1280] {
    for height in [280, 320, 379, 380, 420, 480, 559, 560, 640, 700, 800] {
      if max(width, height) < 480 { continue }
      tab.resize(width, height)
      window = BoundingBox { x: 0.0, y: 0.0, width: F64(width), height: F64(height) }
      if not fits(window) { cramped.push("{width}x{height}") }
    }
  }

  cramped.join(" ")
}

fn is_within(inner: BoundingBox, outer: BoundingBox) -> Bool {
  outer.x <= inner.x <= outer.x + outer.width - inner.width
    and outer.y <= inner.y <= outer.y + outer.height - inner.height
}

// Wherever a toe can be while the camera is following. A pad trails the body by 114 at most, and
// leads it by 146, and toes are 28 long.
fn room_for_feet(window: BoundingBox) -> BoundingBox {
  near = camera.following(point(window.width, window.height), 0.0)
  corner = near.to_window(point(-240.0, 174.0))
  BoundingBox { x: corner.x, y: corner.y, width: 480.0 * near.zoom, height: 316.0 * near.zoom }
}

// The sizes at which a part of the page is cut off, spills out of its box or covers another, or at
// which what a replay or a practice adds could cover a foot.
fn cramped_sizes(tab: BrowserTab) -> Text {
  parts = css("h1, hgroup, .tally, nav, .gauge, aside section, .outcome, .replay, .practice-tag")
  added = css(".replay, .gauge:has(button), .practice-tag")
  controls = css(".replay > *, button")
  sizes_unless(tab, window => {
    are_apart_in(window, tab.bounding_boxes(parts))
      and are_apart_in(window, tab.bounding_boxes(controls))
      and not tab.overflows_horizontally(parts)
      and not tab.overflows_horizontally(css(".replay > *, .gauge > *, .outcome button"))
      and (not tab.is_visible(added)
        or not tab.bounding_boxes(added).any(box => box.overlaps(room_for_feet(window))))
      and (not tab.is_visible(result_card) or is_as_assumed(tab.bounding_box(result_card), window))
  })
}

const result_card = css(".outcome")

// Whether the style sheets have put the result where layout.stet leaves room for it.
fn is_as_assumed(card: BoundingBox, window: BoundingBox) -> Bool {
  is_centered = (card.x + card.width / 2.0).is_near(window.width / 2.0, 0.5)
  match layout_of(point(window.width, window.height)) {
    :upright => is_centered and card.y >= window.height - result_height
    :squarish => card.x == window.width - result_width
    :wide => card.x > window.width / 2.0
  }
}

fn are_apart_in(window: BoundingBox, boxes: [BoundingBox]) -> Bool {
  boxes.all(box => is_within(box, window) and boxes.count(other => other.overlaps(box)) == 1)
}

test "the page fits a phone, upright or on its side, with its controls clear of each other" {
  tab = open_game()
  (width, height) = each((320, 568), (390, 800), (844, 390), (1024, 680), (568, 280), (480, 320))
  tab.resize(width, height)
  boxes = tab.bounding_boxes(css("h1, .tally, nav, .gauge"))
  for index, box in boxes {
    expect box.x >= 0.0 and box.x + box.width <= F64(width)
    expect box.y >= 0.0 and box.y + box.height <= F64(height)
    expect not boxes[..index].any(other => other.overlaps(box))
  }

  expect not tab.overflows_horizontally(css(".tally"))
}

test "in a window of any shape, all of the page shows during a climb" {
  set_time_limit(300s)
  tab = open_game(pane: :long_way_up)
  expect cramped_sizes(tab) == ""
}

test "in a window of any shape, all of the page shows at the top" {
  set_time_limit(300s)
  tab = open_game(on: :small)
  _ = climb_carefully(tab, start_of(:first_light), frame_ms: 100)
  wait(3s)
  expect tab.count(css(".outcome button")) == 4
  expect cramped_sizes(tab) == ""
}

test "in a window of any shape, all of the page shows after a fall" {
  set_time_limit(300s)
  tab = open_game(on: :small)
  fall(tab)
  expect cramped_sizes(tab) == ""
}

test "the camera and the style sheets change their layout at the same sizes" {
  set_time_limit(120s)
  tab = open_game(on: :small)
  fall(tab)
  for (width, height, expected) in [
    (479, 479, Layout.upright), (480, 479, :squarish), (480, 480, :upright), (718, 479, :squarish),
    (719, 479, :wide), (719, 480, :upright), (720, 480, :wide),
  ] {
    tab.resize(width, height)
    window = BoundingBox { x: 0.0, y: 0.0, width: F64(width), height: F64(height) }
    expect layout_of(point(window.width, window.height)) == expected
    expect is_as_assumed(tab.bounding_box(result_card), window)
  }
}

test "in a window of any shape, a replay and a practice show, clear of the gecko's feet" {
  set_time_limit(400s)
  tab = open_game(on: :small)
  stride_to_fall(tab, :long_way_up)
  tab.set_frame_rate(10)

  // The last move and the first have the longest line and the longest advice.
  tab.click("Replay")
  tab.press_in("Move", "end")
  expect line(tab).contains("slipped") and cramped_sizes(tab) == ""
  tab.type("Move", "0")
  tab.click("Practice from here")
  expect is_practice(tab) and cramped_sizes(tab) == ""
}

test "in a window of any shape, all of a practice's result shows" {
  set_time_limit(300s)
  tab = open_game(on: :small)
  go_to(tab, :practice_result)
  expect tab.count(css(".outcome button")) == 5 and cramped_sizes(tab) == ""
}

test "in a window of any shape, the instructions and the questions show without scrolling" {
  set_time_limit(300s)
  button = each("How to play", "Start over", "Practice from here")
  tab = open_game(on: :small)
  step_on_the_spot(tab, 8)
  if button == "Practice from here" {
    store_best_climb(tab)
    watch_best_climb(tab)
  }

  tab.click(button)
  wait(500ms)
  words = css("dialog h2, dialog p, dialog button, .help li")
  cramped = sizes_unless(tab, window => {
    dialog = tab.bounding_box(css("dialog"))
    is_within(dialog, window)
      and tab.bounding_boxes(words).all(box => is_within(box, dialog))
      and not tab.overflows_horizontally(css("dialog, dialog button"))
  })

  expect cramped == ""
}
