// What lifts a foot, what plants it, and what leaves it waiting in the air.
import test_tabs { BrowserTab, role, wait }
import ./helpers { Input, glass, let_up, open_game, push_down, step, steps, text_of }

with test_tabs

test "Space, the mouse and a finger each take a step when they're let go" {
  tab = open_game()
  tab.key_down("space")
  tab.key_repeat("space")
  wait(200ms)
  expect steps(tab) == "0"
  tab.key_up("space")
  expect steps(tab) == "1"

  tab.point_at(glass, 640.0, 300.0)
  tab.pointer_down()
  expect steps(tab) == "1"
  tab.pointer_up()
  tab.finger_down(glass, 640.0, 300.0)
  expect steps(tab) == "2"
  tab.finger_up()
  expect steps(tab) == "3"
}

test "a second finger or a key can't plant the foot that the first finger holds" {
  tab = open_game()
  tab.finger_down(glass, 640.0, 300.0)
  tab.press("space")
  tab.finger_down(glass, 600.0, 300.0, finger: 2)
  tab.finger_up(finger: 2)
  expect steps(tab) == "0"
  tab.finger_up()
  expect steps(tab) == "1"
}

test "whatever lifted a foot plants it, and nothing else does" {
  set_time_limit(120s)
  tab = open_game(on: :small, frame_rate: 20)
  tab.point_at(glass, 180.0, 300.0)
  var planted = 0
  for holder in Input.all {
    for other in Input.all.filter(input => input != holder) {
      push_down(tab, holder)
      push_down(tab, other)
      let_up(tab, other)
      wait(50ms)
      expect steps(tab) == "{planted}"
      let_up(tab, holder)
      planted += 1
      expect steps(tab) == "{planted}"
    }
  }
}

test "a foot is planted even if the mouse or the focus has strayed to a button by then" {
  tab = open_game()
  tab.point_at(glass, 640.0, 300.0)
  tab.pointer_down()
  tab.hover("Panes")
  tab.pointer_up()
  expect steps(tab) == "1"

  tab.key_down("space")
  tab.focus("Panes")
  tab.key_up("space")
  expect steps(tab) == "2" and tab.count(role(:dialog)) == 0
}

test "a tap or a click on the glass takes the focus back from a button" {
  tab = open_game()
  for input in [Input.finger, :mouse] {
    tab.focus("Panes")
    if input == :finger { tab.tap(glass) } else { tab.click(glass) }
    expect tab.is_focused(glass)
  }
}

// While another button is down, a browser sends a mouseup and no pointerup. No step of a test can
// hold two buttons, so this sends that event by itself.
test "letting go of the mouse's main button plants the foot, even if another is still down" {
  tab = open_game()
  tab.point_at(glass, 640.0, 300.0)
  tab.pointer_down()
  wait(400ms)
  tab.fire_event(glass, "mouseup")
  expect steps(tab) == "1"
  tab.pointer_up()
  expect steps(tab) == "1"
}

test "a right click takes no step" {
  tab = open_game()
  tab.right_click(glass)
  expect steps(tab) == "0"
}

test "Space on a button presses the button, and lifts nothing" {
  tab = open_game()
  tab.press_in("Panes", "space")
  expect tab.count(role(:dialog)) == 1 and steps(tab) == "0"
}

test "an interrupted touch plants nothing, and the next hold finishes the step" {
  tab = open_game()
  tab.finger_down(glass, 640.0, 300.0)
  wait(400ms)
  tab.cancel_touch()
  expect steps(tab) == "0"
  step(tab, 100ms)
  expect steps(tab) == "1"
}

test "leaving the tab with Space held doesn't leave the key stuck" {
  tab = open_game()
  tab.key_down("space")
  wait(400ms)
  tab.hide()
  tab.show()
  tab.key_up("space")
  expect steps(tab) == "0"
  tab.click(glass)
  expect steps(tab) == "1"
}

type Interruption = lost_focus | hidden_tab | canceled_touch

fn interrupt_with(tab: BrowserTab, interruption: Interruption) {
  match interruption {
    // The glass is the page's first control, so this takes the focus out of a window that stays
    // visible.
    :lost_focus => tab.press("shift+tab")
    :hidden_tab => {
      tab.hide()
      tab.show()
    }
    :canceled_touch => tab.cancel_touch()
  }
}

test "after each interruption the foot waits where it was, and then goes on from there" {
  set_time_limit(120s)
  interruption = each(Interruption.all)
  tab = open_game(on: :small, frame_rate: 20)

  // Each round adds 21 notches. The second shows that the page is still listening.
  for load in ["Load 54", "Load 60"] {
    tab.focus(glass)
    if interruption == :canceled_touch {
      tab.finger_down(glass, 180.0, 300.0)
    } else {
      tab.key_down("space")
    }

    wait(400ms)
    interrupt_with(tab, interruption)
    wait(300ms)
    if interruption != :canceled_touch { tab.key_up("space") }
    expect text_of(tab, ".gauge p") == "Paused in mid-step. Hold again to go on."
    expect text_of(tab, ".balance span:first-child") == load and steps(tab) == "0"
  }

  tab.click(glass)
  expect steps(tab) == "1"
}
