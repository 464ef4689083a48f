// A press that went down on the glass never presses a button.
import test_tabs { BoundingBox, BrowserTab, css, open_blank_tab, wait }
import ./helpers { choose, glass, in_29, line, practice_from, step, text_of }

with test_tabs

fn open_on_phone() -> BrowserTab {
  tab = open_blank_tab()
  tab.add_touch_screen()
  tab.set_frame_rate(10)
  tab.resize(390, 664)
  tab.visit("/")
  wait(200ms)
  tab
}

// This is low on the glass, and the result's first button comes up just there.
const thumb = BoundingBox { x: 80.0, y: 615.0, width: 0.1, height: 0.1 }

fn press(tab: BrowserTab, held_for: Duration) {
  tab.finger_down(glass, thumb.x, thumb.y)
  wait(held_for)
  tab.finger_up()
}

// The pane, the steps, the slips and the result.
fn shown(tab: BrowserTab) -> Text {
  text_of(tab, ".panel h2, #steps, .tally div:last-child b, .outcome h2")
}

test "a finger that's on the glass when a fall's result appears leaves it there" {
  set_time_limit(120s)
  is_left_down = each(false, true)
  tab = open_on_phone()
  choose(tab, :after_dinner)
  wait(600ms)
  for _ in 0..2 { press(tab, 2s) }

  // A hold slips after 1.3 seconds.
  if is_left_down {
    press(tab, 1300ms + 2500ms)
  } else {
    press(tab, 1300ms)
    wait(1400ms)
    press(tab, 400ms)
  }

  expect shown(tab) == "After Dinner | 2 | 3 | Down in the moss"
  expect tab.bounding_box("Climb again").overlaps(thumb)
  tab.tap("Climb again")
  expect shown(tab) == "After Dinner | 0 | 0"
}

test "a finger that's on the glass when the result at the top appears leaves it there" {
  set_time_limit(200s)
  is_practice = each(false, true)
  tab = open_on_phone()
  if is_practice { practice_from(tab, 28) }
  for tenths in in_29[if is_practice { 28 } else { 0 }..] {
    press(tab, Duration.from_ms(100 * tenths))
  }

  wait(500ms)
  press(tab, 1800ms)
  expect shown(tab) == "First Light | 29 | 0 | The moth is yours"
  expect tab.bounding_box("Next pane").overlaps(thumb)
  tab.tap("Replay")
  expect line(tab) == "Move 0 of 29: The start."
}
