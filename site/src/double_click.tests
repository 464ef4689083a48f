// A double click or a double tap on a button never takes a step.
import test_tabs { BoundingBox, BrowserTab, css, role, wait }
import ./helpers {
  Input, climb_carefully, fall, glass, is_foot_up, let_up, line, open_game, push_down, start_of,
  steps, store_best_climb, text_of, watch_best_climb,
}
import ./rules/panes { Pane }
import ./screens { Screen, go_to }

with test_tabs

test "a double click on a pane in the list takes no step, and a click 600 ms later does" {
  tab = open_game()
  tab.click("Panes")
  tab.double_click(css(".panes button", showing: "Just Misted"))
  expect text_of(tab, ".panel h2") == "Just Misted"
  expect steps(tab) == "0" and not is_foot_up(tab)
  wait(600ms)
  tab.click(glass)
  expect steps(tab) == "1"
}

test "a double click on Next pane takes no step" {
  set_time_limit(300s)
  tab = open_game(on: :small)
  _ = climb_carefully(tab, start_of(:first_light), frame_ms: 100)
  wait(3s)
  tab.double_click("Next pane")
  expect text_of(tab, ".panel h2") == "Just Misted" and steps(tab) == "0"
}

test "just after a tap on Climb again, a held finger lifts nothing, but Space does" {
  set_time_limit(120s)
  (input, is_heeded) = each((Input.finger, false), (Input.key, true))
  tab = open_game(on: :small)
  fall(tab)
  tab.tap("Climb again")
  wait(200ms)
  push_down(tab, input)
  wait(1s)
  expect is_foot_up(tab) == is_heeded
  let_up(tab, input)
  expect steps(tab) == if is_heeded { "1" } else { "0" }
}

// Presses a point of the window, whatever is there by now.
fn press_point(tab: BrowserTab, input: Input, x: F64, y: F64) {
  under = if tab.count(css("dialog")) > 0 { css("dialog") } else { css("main") }
  box = tab.bounding_box(under)
  if input == :finger {
    tab.finger_down(under, x - box.x, y - box.y)
  } else {
    tab.point_at(under, x - box.x, y - box.y)
    tab.pointer_down()
  }

  let_up(tab, input)
}

fn press_twice(tab: BrowserTab, input: Input, button: BoundingBox) {
  for _ in 0..2 {
    press_point(tab, input, button.x + button.width / 2.0, button.y + button.height / 2.0)
    wait(100ms)
  }
}

// Each of a screen's buttons, and the steps that the tally shows once it has been pressed twice.
fn steps_after_each_button(screen: Screen) -> List<(Text, Int)> {
  match screen {
    :climbing => in_header(0)
    :pane_list => [("Close", 0), ("Watch First Light", 0)]
      + Pane.all.map(pane => (css(".panes button", showing: pane.title), 0))
    :help => [("Close", 0)]
    :question => [("Keep climbing", 8), ("Start again", 0)]
    :result => in_header(2) + [("Climb again", 0), ("Replay", 0), ("Save picture", 2)]
    // Close is first, while the climb that it goes back to has no steps.
    :replay => [("Close", 0), ("Back", 3), ("Play", 5), ("Forward", 7), ("Practice from here", 5)]
    :practice_question => [("Keep climbing", 8), ("Start practice", 0)]
    :practice => in_header(5) + [("Take back", 3)]
    :practice_result => in_header(29) + [
      ("Next pane", 0), ("Climb again", 0), ("Take back", 28), ("Replay", 0), ("Save picture", 29),
    ]
  }
}

fn in_header(steps_before: Int) -> List<(Text, Int)> {
  [
    ("Panes", steps_before),
    ("Start over", 0),
    ("Sound", steps_before),
    ("How to play", steps_before),
  ]
}

test "on every screen, a double click or a double tap on a button takes no step" {
  set_time_limit(300s)
  (screen, input) = (each(Screen.all), each(Input.mouse, Input.finger))
  tab = open_game(on: :small)
  store_best_climb(tab)

  // A row with Watch is taller, and all of the list has to show.
  if screen == :pane_list { tab.resize(360, 660) }
  buttons = steps_after_each_button(screen)
  for (button, steps_after) in buttons {
    go_to(tab, screen)
    expect tab.count(css(if screen.is_dialog { "dialog button" } else { "button" })) == buttons.size
    press_twice(tab, input, tab.bounding_box(button))
    expect (steps(tab), is_foot_up(tab)) == ("{steps_after}", false)
  }
}

table Closing | is_by_pointer: Bool {
  click       | true
  tap         | true
  click_aside | true
  tap_aside   | true
  escape      | false
  enter       | false
  space       | false
}

fn close_dialog(tab: BrowserTab, closing: Closing) {
  match closing {
    :click => tab.click("Close")
    :tap => tab.tap("Close")
    :click_aside => press_point(tab, :mouse, 2.0, 300.0)
    :tap_aside => press_point(tab, :finger, 2.0, 300.0)
    :escape => tab.press("escape")
    :enter => tab.press_in("Close", "enter")
    :space => tab.press_in("Close", "space")
  }
}

test "the glass ignores just a pointer, just after a pointer has closed a dialog, for 500 ms" {
  set_time_limit(300s)
  is_paused = each(false, true)
  presses: List<(Input, Duration)> = [(:key, 0ms), (:finger, 0ms), (:mouse, 499ms), (:mouse, 500ms)]
  tab = open_game(on: :small, frame_rate: 2)
  for closing in Closing.all {
    for (input, delay) in presses {
      tab.click("Start over")
      if is_paused { tab.key_down("space") }
      tab.click("How to play")
      if is_paused { tab.key_up("space") }
      close_dialog(tab, closing)
      wait(delay)
      tab.point_at(glass, 180.0, 300.0)
      push_down(tab, input)
      wait(100ms)
      let_up(tab, input)
      is_ignored = closing.is_by_pointer and input != :key and delay < 500ms
      expect (steps(tab), is_foot_up(tab))
        == if is_ignored { ("0", is_paused) } else { ("1", false) }
    }
  }
}

test "each button that closes the result holds the glass off if it's clicked, and not for a key" {
  set_time_limit(300s)
  (button, is_clicked) = (each("Climb again", "Start over"), each(true, false))
  tab = open_game(on: :small)
  fall(tab)
  if is_clicked { tab.click(button) } else { tab.press_in(button, "enter") }
  tab.click(glass)
  expect steps(tab) == if is_clicked { "0" } else { "1" }
}

test "the glass works at once after a click that closed nothing" {
  tab = open_game(on: :small)
  for button in ["Sound", "Start over"] {
    tab.click(button)
    tab.click(glass)
    expect steps(tab) == "1"
  }
}

test "the half second after a click has closed a replay outlasts a Backspace at its result" {
  set_time_limit(120s)
  tab = open_game(on: :small)
  go_to(tab, :practice_result)
  go_to(tab, :replay)
  tab.click("Close")
  tab.press("backspace")
  tab.click(glass)
  expect steps(tab) == "28"
  wait(500ms)
  tab.click(glass)
  expect steps(tab) == "29"
}

test "closing a replay holds the glass off if it's by a click, and not for a key" {
  set_time_limit(120s)
  tab = open_game(on: :small)
  store_best_climb(tab)
  for (button, key) in [
    ("Close", none), ("Close", some("enter")), ("Close", some("escape")),
    ("Practice from here", none), ("Practice from here", some("space")),
  ] {
    watch_best_climb(tab)
    if key is some(name) {
      tab.press_in(button, name)
    } else {
      wait(600ms)
      tab.click(button)
    }

    tab.click(glass)
    expect steps(tab) == if key is none { "0" } else { "1" }
    tab.click("Start over")
  }
}

// Which control comes under the pointer depends on the window.
test "a double click that opens or closes a replay presses nothing that takes its button's place" {
  set_time_limit(300s)
  input = each(Input.mouse, Input.finger)
  tab = open_game(on: :small)
  go_to(tab, :result)
  var met = Set<Text>()
  for (width, height) in [(320, 480), (390, 800), (480, 280), (600, 700)] {
    tab.resize(width, height)
    for (name, next) in [("Replay", ".replay"), ("Close", ".outcome")] {
      wait(600ms)
      button = tab.bounding_box(role(:button, name))
      if input == :mouse {
        tab.double_click(role(:button, name))
      } else {
        press_twice(tab, input, button)
      }

      expect tab.count(css(next)) == 1 and tab.downloads().is_empty()
      if name == "Replay" {
        expect line(tab) == "Move 0 of 3: The start." and tab.value("Move") == "0"
        expect tab.is_visible("Play")
      }

      (x, y) = (button.x + button.width / 2.0, button.y + button.height / 2.0)
      pointer = BoundingBox { x, y, width: 0.1, height: 0.1 }
      for kind in ["input", "button"] {
        controls = css("{next} {kind}")
        if tab.count(controls) > 0
            and tab.bounding_boxes(controls).any(box => box.overlaps(pointer)) {
          met.add("{next} {kind}")
        }
      }
    }
  }

  expect met == Set.of([".replay input", ".replay button", ".outcome button"])
}
