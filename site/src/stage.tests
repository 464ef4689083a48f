import test_tabs { BoundingBox, BrowserTab, css, role, wait }
import ./helpers {
  climb_carefully, fall, glass, is_foot_up, open_game, slip_twice, keep_a_climb, line,
  practice_from, watch_kept, start_of, step, steps, text_of,
}

with test_tabs

test "Space, the mouse and a finger each take a step when they're let go" {
  tab = open_game()
  tab.key_down("space")
  tab.key_repeat("space")
  wait(200ms)
  expect steps(tab) == "0"
  tab.key_up("space")
  expect steps(tab) == "1"

  tab.point_at(glass, 640.0, 300.0)
  tab.pointer_down()
  expect steps(tab) == "1"
  tab.pointer_up()
  tab.finger_down(glass, 640.0, 300.0)
  expect steps(tab) == "2"
  tab.finger_up()
  expect steps(tab) == "3"
}

test "a second finger or a key can't plant the foot that the first finger holds" {
  tab = open_game()
  tab.finger_down(glass, 640.0, 300.0)
  tab.press("space")
  tab.finger_down(glass, 600.0, 300.0, finger: 2)
  tab.finger_up(finger: 2)
  expect steps(tab) == "0"
  tab.finger_up()
  expect steps(tab) == "1"
}

test "a foot is planted even if the mouse or the focus has strayed to a button by then" {
  tab = open_game()
  tab.point_at(glass, 640.0, 300.0)
  tab.pointer_down()
  tab.hover("Panes")
  tab.pointer_up()
  expect steps(tab) == "1"

  tab.key_down("space")
  tab.focus("Panes")
  tab.key_up("space")
  expect steps(tab) == "2" and tab.count(role(:dialog)) == 0
}

test "a Space that's still held when the result appears doesn't throw the trail away" {
  set_time_limit(120s)
  tab = open_game(on: :small, frame_rate: 20)
  slip_twice(tab)
  tab.key_down("space")
  wait(3500ms)
  expect tab.is_focused("Climb again")
  tab.key_repeat("space")
  tab.key_up("space")
  expect text_of(tab, ".outcome h2") == "Down in the moss"

  tab.press("space")
  expect text_of(tab, ".tally dd") == "0 of 60 cm | 0 par 57 | 0 of 3"
}

type Screen =
  | climbing
  | pane_list
  | help
  | question
  | result
  | replay
  | practice_question
  | practice
  | practice_result

test "on every screen, a key that went down on the glass presses no button" {
  set_time_limit(300s)
  (screen, key) = (each(Screen.all), each("space", "enter"))
  tab = open_game(on: :small)
  keep_a_climb(tab)
  in_dialog = screen is :pane_list | :help | :question | :practice_question
  if screen is :question | :practice_question {
    for _ in 0..8 { tab.press("space") }
  } else if not in_dialog {
    go_to(tab, screen)
  }

  // Each round tabs one button further. Pressing any of them would move the focus or save a file.
  focused = css(":is(button, input):focus")
  var tried = Set<Text>()
  loop {
    tab.focus(glass)
    tab.key_down(key)
    if in_dialog { go_to(tab, screen) }

    for _ in 0..tried.size + (if in_dialog { 0 } else { 1 }) { tab.press("tab") }
    name = tab.name_of(focused)
    expect not tried.has(name)
    tried.add(name)

    replay = line(tab)
    tab.key_repeat(key)
    tab.key_up(key)
    wait(200ms)
    expect line(tab) == replay
    expect tab.count(focused) == 1 and tab.name_of(focused) == name and tab.downloads().is_empty()
    if tried.size == tab.count(css(if in_dialog { "dialog button" } else { "button, input" })) {
      break
    }

    if in_dialog { tab.press("escape") }
  }
}

type Input = key | mouse | finger

fn push_down(tab: BrowserTab, input: Input) {
  match input {
    :key => tab.key_down("space")
    :mouse => tab.pointer_down()
    :finger => tab.finger_down(glass, 180.0, 300.0)
  }
}

fn let_up(tab: BrowserTab, input: Input) {
  match input {
    :key => tab.key_up("space")
    :mouse => tab.pointer_up()
    :finger => tab.finger_up()
  }
}

test "whatever lifted a foot plants it, and nothing else does" {
  set_time_limit(120s)
  tab = open_game(on: :small, frame_rate: 20)
  tab.point_at(glass, 180.0, 300.0)
  var planted = 0
  for holder in Input.all {
    for other in Input.all.filter(input => input != holder) {
      push_down(tab, holder)
      push_down(tab, other)
      let_up(tab, other)
      wait(50ms)
      expect steps(tab) == "{planted}"
      let_up(tab, holder)
      planted += 1
      expect steps(tab) == "{planted}"
    }
  }
}

test "a tap or a click on the glass takes the focus back from a button" {
  tab = open_game()
  for input in [Input.finger, :mouse] {
    tab.focus("Panes")
    if input == :finger { tab.tap(glass) } else { tab.click(glass) }
    expect tab.is_focused(glass)
  }
}

// While another button is down, a browser sends a mouseup and no pointerup. No step of a test can
// hold two buttons, so this sends that event by itself.
test "letting go of the mouse's main button plants the foot, even if another is still down" {
  tab = open_game()
  tab.point_at(glass, 640.0, 300.0)
  tab.pointer_down()
  wait(400ms)
  tab.fire_event(glass, "mouseup")
  expect steps(tab) == "1"
  tab.pointer_up()
  expect steps(tab) == "1"
}

test "a right click takes no step" {
  tab = open_game()
  tab.right_click(glass)
  expect steps(tab) == "0"
}

test "an interrupted touch plants nothing, and the next hold finishes the step" {
  tab = open_game()
  tab.finger_down(glass, 640.0, 300.0)
  wait(400ms)
  tab.cancel_touch()
  expect steps(tab) == "0"
  step(tab, 100ms)
  expect steps(tab) == "1"
}

test "leaving the tab with Space held doesn't leave the key stuck" {
  tab = open_game()
  tab.key_down("space")
  wait(400ms)
  tab.hide()
  tab.show()
  tab.key_up("space")
  expect steps(tab) == "0"
  tab.click(glass)
  expect steps(tab) == "1"
}

type Interruption = lost_focus | hidden_tab | canceled_touch

fn interrupt_with(tab: BrowserTab, interruption: Interruption) {
  match interruption {
    // The glass is the page's first control, so this takes the focus out of a window that stays
    // visible.
    :lost_focus => tab.press("shift+tab")
    :hidden_tab => {
      tab.hide()
      tab.show()
    }
    :canceled_touch => tab.cancel_touch()
  }
}

test "after each interruption the foot waits where it was, and then goes on from there" {
  set_time_limit(120s)
  interruption = each(Interruption.all)
  tab = open_game(on: :small, frame_rate: 20)

  // Each round adds 21 notches. The second shows that the page is still listening.
  for load in ["Load 54", "Load 60"] {
    tab.focus(glass)
    if interruption == :canceled_touch {
      tab.finger_down(glass, 180.0, 300.0)
    } else {
      tab.key_down("space")
    }

    wait(400ms)
    interrupt_with(tab, interruption)
    wait(300ms)
    if interruption != :canceled_touch { tab.key_up("space") }
    expect text_of(tab, ".gauge p") == "Paused in mid-step. Hold again to go on."
    expect text_of(tab, ".balance span:first-child") == load and steps(tab) == "0"
  }

  tab.click(glass)
  expect steps(tab) == "1"
}

test "a double click on a pane in the list takes no step, and a click 600 ms later does" {
  tab = open_game()
  tab.click("Panes")
  tab.double_click(css(".panes button", showing: "Just Misted"))
  expect text_of(tab, ".panel h2") == "Just Misted"
  expect steps(tab) == "0" and not is_foot_up(tab)
  wait(600ms)
  tab.click(glass)
  expect steps(tab) == "1"
}

test "just after a tap on Climb again, a held finger lifts nothing, but Space does" {
  set_time_limit(120s)
  (input, is_heeded) = each((Input.finger, false), (Input.key, true))
  tab = open_game(on: :small)
  fall(tab)
  tab.tap("Climb again")
  wait(200ms)
  push_down(tab, input)
  wait(1s)
  expect is_foot_up(tab) == is_heeded
  let_up(tab, input)
  expect steps(tab) == if is_heeded { "1" } else { "0" }
}

// Presses a point of the window, whatever is there by now.
fn press_point(tab: BrowserTab, input: Input, x: F64, y: F64) {
  under = if tab.count(css("dialog")) > 0 { css("dialog") } else { css("main") }
  box = tab.bounding_box(under)
  if input == :finger {
    tab.finger_down(under, x - box.x, y - box.y)
  } else {
    tab.point_at(under, x - box.x, y - box.y)
    tab.pointer_down()
  }

  let_up(tab, input)
}

fn press_twice(tab: BrowserTab, input: Input, button: BoundingBox) {
  for _ in 0..2 {
    press_point(tab, input, button.x + button.width / 2.0, button.y + button.height / 2.0)
    wait(100ms)
  }
}

fn go_to(tab: BrowserTab, screen: Screen) {
  if tab.count(css("dialog, .replay")) > 0 { tab.press("escape") }
  match screen {
    :climbing => {}
    :pane_list => tab.click("Panes")
    :help => tab.click("How to play")
    :question => {
      if steps(tab) == "0" {
        for _ in 0..8 { tab.press("space") }
      }

      tab.click(role(:button, "Start over"))
    }
    :result => if tab.count(css(".outcome")) == 0 {
      tab.set_frame_rate(10)
      fall(tab)
    }
    :replay => {
      watch_kept(tab)
      tab.type("Move", "5")
    }
    :practice_question => {
      if steps(tab) == "0" {
        for _ in 0..8 { tab.press("space") }
      }

      watch_kept(tab)
      tab.click("Practice from here")
    }
    :practice => practice_from(tab, 5)
    :practice_result => if tab.count(css(".outcome strong")) == 0 {
      if steps(tab) != "28" { practice_from(tab, 28) }
      tab.set_frame_rate(10)
      wait(600ms)
      step(tab, 1300ms)
      wait(1700ms)
    }
  }

  // Nothing has to move from here on, and frames are most of a test's time.
  tab.set_frame_rate(2)
  wait(600ms)
}

fn buttons_on(tab: BrowserTab) -> List<BoundingBox> {
  tab.bounding_boxes(css(if tab.count(css("dialog")) > 0 { "dialog button" } else { "button" }))
}

// These screens' buttons move between climbs and moves, so each has its own answer.
fn steps_after_each_button(screen: Screen) -> List<Text> {
  match screen {
    // Back, Play, Forward, Practice from here and Close, which goes back to that practice.
    :replay => ["3", "5", "7", "5", "5"]
    :practice_question => ["8", "0"]
    // The header's four, and Take back.
    :practice => ["5", "0", "5", "5", "3"]
    // The header's four, Next pane, Climb again, Take back, Replay and Save picture.
    else => ["29", "0", "29", "29", "0", "0", "28", "0", "29"]
  }
}

test "on every screen, a double click or a double tap on a button takes no step" {
  set_time_limit(300s)
  (screen, input) = (each(Screen.all), each(Input.mouse, Input.finger))
  tab = open_game(on: :small)
  keep_a_climb(tab)

  // A row with Watch is taller, and all of the list has to show.
  if screen == :pane_list { tab.resize(360, 660) }
  go_to(tab, screen)
  for index in 0..buttons_on(tab).size {
    if index > 0 { go_to(tab, screen) }
    before = steps(tab)
    press_twice(tab, input, buttons_on(tab)[index])
    expect not is_foot_up(tab)
    if screen is :replay | :practice_question | :practice | :practice_result {
      expect steps(tab) == steps_after_each_button(screen)[index]
    } else {
      expect [before, "0"].has(steps(tab))
    }
  }
}

table Closing | is_by_pointer: Bool {
  click       | true
  tap         | true
  click_aside | true
  tap_aside   | true
  escape      | false
  enter       | false
  space       | false
}

fn close_dialog(tab: BrowserTab, closing: Closing) {
  match closing {
    :click => tab.click("Close")
    :tap => tab.tap("Close")
    :click_aside => press_point(tab, :mouse, 2.0, 300.0)
    :tap_aside => press_point(tab, :finger, 2.0, 300.0)
    :escape => tab.press("escape")
    :enter => tab.press_in("Close", "enter")
    :space => tab.press_in("Close", "space")
  }
}

test "the glass ignores just a pointer, just after a pointer has closed a dialog, for 500 ms" {
  set_time_limit(300s)
  is_paused = each(false, true)
  presses: List<(Input, Duration)> = [(:key, 0ms), (:finger, 0ms), (:mouse, 499ms), (:mouse, 500ms)]
  tab = open_game(on: :small, frame_rate: 2)
  for closing in Closing.all {
    for (input, delay) in presses {
      tab.click("Start over")
      if is_paused { tab.key_down("space") }
      tab.click("How to play")
      if is_paused { tab.key_up("space") }
      close_dialog(tab, closing)
      wait(delay)
      tab.point_at(glass, 180.0, 300.0)
      push_down(tab, input)
      wait(100ms)
      let_up(tab, input)
      is_ignored = closing.is_by_pointer and input != :key and delay < 500ms
      expect (steps(tab), is_foot_up(tab))
        == if is_ignored { ("0", is_paused) } else { ("1", false) }
    }
  }
}

test "each button that closes the result holds the glass off if it's clicked, and not for a key" {
  set_time_limit(300s)
  (button, is_clicked) = (each("Climb again", "Start over"), each(true, false))
  tab = open_game(on: :small)
  fall(tab)
  if is_clicked { tab.click(button) } else { tab.press_in(button, "enter") }
  tab.click(glass)
  expect steps(tab) == if is_clicked { "0" } else { "1" }
}

test "a double click on Next pane takes no step" {
  set_time_limit(300s)
  tab = open_game(on: :small)
  _ = climb_carefully(tab, start_of(:first_light), frame_ms: 100)
  wait(3s)
  tab.double_click("Next pane")
  expect text_of(tab, ".panel h2") == "Just Misted" and steps(tab) == "0"
}

test "the glass works at once after a click that closed nothing" {
  tab = open_game(on: :small)
  for button in ["Sound", "Start over"] {
    tab.click(button)
    tab.click(glass)
    expect steps(tab) == "1"
  }
}

test "closing a replay holds the glass off if it's by a click, and not for a key" {
  set_time_limit(120s)
  tab = open_game(on: :small)
  keep_a_climb(tab)
  for (button, key) in [
    ("Close", none), ("Close", some("enter")), ("Close", some("escape")),
    ("Practice from here", none), ("Practice from here", some("space")),
  ] {
    watch_kept(tab)
    if key is some(name) {
      tab.press_in(button, name)
    } else {
      wait(600ms)
      tab.click(button)
    }

    tab.click(glass)
    expect steps(tab) == if key is none { "0" } else { "1" }
    tab.click("Start over")
  }
}

// Which control comes under the pointer depends on the window.
test "a double click that opens or closes a replay presses nothing that takes its button's place" {
  set_time_limit(300s)
  input = each(Input.mouse, Input.finger)
  tab = open_game(on: :small)
  go_to(tab, :result)
  var met = Set<Text>()
  for (width, height) in [(320, 480), (390, 800), (480, 280), (600, 700)] {
    tab.resize(width, height)
    for (name, next) in [("Replay", ".replay"), ("Close", ".outcome")] {
      wait(600ms)
      button = tab.bounding_box(role(:button, name))
      if input == :mouse {
        tab.double_click(role(:button, name))
      } else {
        press_twice(tab, input, button)
      }

      expect tab.count(css(next)) == 1 and tab.downloads().is_empty()
      if name == "Replay" {
        expect line(tab) == "Move 0 of 3: The start." and tab.value("Move") == "0"
        expect tab.is_visible("Play")
      }

      (x, y) = (button.x + button.width / 2.0, button.y + button.height / 2.0)
      pointer = BoundingBox { x, y, width: 0.1, height: 0.1 }
      for kind in ["input", "button"] {
        controls = css("{next} {kind}")
        if tab.count(controls) > 0
            and tab.bounding_boxes(controls).any(box => box.overlaps(pointer)) {
          met.add("{next} {kind}")
        }
      }
    }
  }

  expect met == Set.of([".replay input", ".replay button", ".outcome button"])
}

test "the glass has as many pixels as the screen, up to a density of 2" {
  set_time_limit(120s)
  tab = open_game(on: :small)
  for (density, pixels) in [
    (1.0, "390 by 664"), (1.5, "585 by 996"), (3.0, "780 by 1328"), (2.0, "780 by 1328"),
  ] {
    tab.resize(390, 664, pixel_ratio: density)
    wait(100ms)
    expect ["width", "height"].filter_map(side => tab.attribute(glass, side)).join(" by ") == pixels
  }
}
