// A press that went down on the glass never presses a button.
import test_tabs { BoundingBox, BrowserTab, css, wait }
import ./helpers {
  choose, glass, in_29, line, open_game, practice_from, slip_twice, store_best_climb, text_of,
}
import ./screens { Screen, go_to, make_long, neighbor_of }

with test_tabs

test "a Space that's still held when the result appears doesn't throw the trail away" {
  set_time_limit(120s)
  tab = open_game(on: :small, frame_rate: 20)
  slip_twice(tab)
  tab.key_down("space")
  wait(3500ms)
  expect tab.is_focused("Climb again")
  tab.key_repeat("space")
  tab.key_up("space")
  expect text_of(tab, ".outcome h2") == "Down in the moss"

  tab.press("space")
  expect text_of(tab, ".tally dd") == "0 of 60 cm | 0 par 57 | 0 of 3"
}

// This is low on the glass, and the result's first button comes up just there.
const thumb = BoundingBox { x: 80.0, y: 615.0, width: 0.1, height: 0.1 }

fn press(tab: BrowserTab, held_for: Duration) {
  tab.finger_down(glass, thumb.x, thumb.y)
  wait(held_for)
  tab.finger_up()
}

// The pane, the steps, the slips and the result.
fn shown(tab: BrowserTab) -> Text {
  text_of(tab, ".panel h2, #steps, .tally div:last-child b, .outcome h2")
}

test "a finger that's on the glass when a fall's result appears leaves it there" {
  set_time_limit(120s)
  is_left_down = each(false, true)
  tab = open_game(on: :phone)
  choose(tab, :after_dinner)
  wait(600ms)
  for _ in 0..2 { press(tab, 2s) }

  // A hold slips after 1.3 seconds.
  if is_left_down {
    press(tab, 1300ms + 2500ms)
  } else {
    press(tab, 1300ms)
    wait(1400ms)
    press(tab, 400ms)
  }

  expect shown(tab) == "After Dinner | 2 | 3 | Down in the moss"
  again = tab.bounding_box("Climb again")
  tab.finger_down("Climb again", thumb.x - again.x, thumb.y - again.y)
  tab.finger_up()
  expect shown(tab) == "After Dinner | 0 | 0"
}

test "a finger that's on the glass when the result at the top appears leaves it there" {
  set_time_limit(200s)
  is_practice = each(false, true)
  tab = open_game(on: :phone)
  if is_practice { practice_from(tab, 28) }
  for tenths in in_29[if is_practice { 28 } else { 0 }..] {
    press(tab, Duration.from_ms(100 * tenths))
  }

  wait(500ms)
  press(tab, 1800ms)
  expect shown(tab) == "First Light | 29 | 0 | The moth is yours"
  expect tab.bounding_box("Next pane").overlaps(thumb)
  tab.tap("Replay")
  expect line(tab) == "Move 0 of 29: The start."
}

test "whatever control comes up under a pointer that's on the glass, letting go does nothing" {
  set_time_limit(300s)
  (screen, is_finger) = (each(Screen.all), each(true, false))
  tab = open_game(on: :phone)
  store_best_climb(tab)
  go_to(tab, screen)

  // In a window of this shape, the screen's neighbor has bare glass where these are.
  tab.resize(900, 560)
  controls = tab.bounding_boxes(css(match screen {
    :replay => ".replay :is(button, input)"
    :practice => ".gauge button"
    else => if screen.is_dialog { "dialog button" } else { "button" }
  }))

  // A tall dialog scrolls.
  for box in controls.filter(control => control.y + control.height < 560.0) {
    go_to(tab, neighbor_of(screen))
    (x, y) = (box.x + box.width / 2.0, box.y + box.height / 2.0)
    if is_finger {
      tab.finger_down(glass, x, y)
    } else {
      tab.point_at(glass, x, y)
      tab.pointer_down()
    }

    go_to(tab, screen, is_by_key: true)
    before = tab.screen()
    if is_finger { tab.finger_up() } else { tab.pointer_up() }
    wait(600ms)
    expect tab.screen() == before and tab.downloads().is_empty()
  }
}

test "on every screen, a key that went down on the glass presses no button" {
  set_time_limit(300s)
  (screen, key) = (each(Screen.all), each("space", "enter"))
  tab = open_game(on: :small)
  store_best_climb(tab)
  if screen is :question | :practice_question {
    make_long(tab)
  } else if not screen.is_dialog {
    go_to(tab, screen)
  }

  // Each round tabs one button further. Pressing any of them would move the focus or save a file.
  focused = css(":is(button, input):focus")
  var tried = Set<Text>()
  loop {
    tab.focus(glass)
    tab.key_down(key)
    if screen.is_dialog { go_to(tab, screen) }

    for _ in 0..tried.size + (if screen.is_dialog { 0 } else { 1 }) { tab.press("tab") }
    name = tab.name_of(focused)
    expect not tried.has(name)
    tried.add(name)

    replay = line(tab)
    tab.key_repeat(key)
    tab.key_up(key)
    wait(200ms)
    expect line(tab) == replay
    expect tab.count(focused) == 1 and tab.name_of(focused) == name and tab.downloads().is_empty()
    if tried.size
        == tab.count(css(if screen.is_dialog { "dialog button" } else { "button, input" })) {
      break
    }

    if screen.is_dialog { tab.press("escape") }
  }
}
