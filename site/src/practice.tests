// Starting a practice, taking back in one, and what it earns.
import test_tabs { css, wait }
import ./helpers {
  choose, fall, glass, in_28, in_29, is_foot_up, is_practice, leave_a_foot_up, line, listed,
  open_game, practice_from, step, step_on_the_spot, steps, store_best_climb, stride, stride_to_fall,
  text_of, top_first_light, watch_best_climb,
}

with test_tabs

// The height, the steps and the slips.
const tally = ".tally dd b"

test "a practice can take back a slip and try again, and Start over ends it" {
  set_time_limit(300s)
  tab = open_game(on: :small)
  stride_to_fall(tab, :sandbars)
  tab.click("Replay")
  tab.type("Move", "6")
  tab.double_click("Practice from here")
  expect is_practice(tab) and text_of(tab, tally) == "7 | 6 | 0" and not is_foot_up(tab)
  stride(tab, 1)
  expect text_of(tab, tally) == "2 | 7 | 1"
  tab.click("Take back")
  expect text_of(tab, tally) == "7 | 6 | 0"
  step(tab, 500ms)
  expect text_of(tab, tally) == "8 | 7 | 0"
  for _ in 0..8 { tab.press("backspace") }
  expect text_of(tab, tally) == "0 | 0 | 0" and is_practice(tab)

  tab.click("Start over")
  expect not is_practice(tab) and not tab.is_visible("Take back")
  tab.key_down("space")
  tab.press("backspace")
  tab.key_up("space")
  tab.press("backspace")
  expect steps(tab) == "1"
}

test "practice asks before it throws a long climb away, and Keep climbing goes back to that" {
  set_time_limit(120s)
  tab = open_game(on: :small)
  waiting = leave_a_foot_up(tab)
  for answer in ["Keep climbing", "escape", "Start practice"] {
    tab.key_down("space")
    tab.click("Panes")
    tab.key_up("space")
    tab.click("Watch First Light")
    expect text_of(tab, ".panel h2") == "First Light"
    tab.type("Move", "5")
    wait(600ms)
    tab.click(glass)
    expect steps(tab) == "5" and not is_foot_up(tab)

    // The question stops a replay that's playing.
    tab.click("Play")
    tab.click("Practice from here")
    wait(1500ms)
    expect text_of(tab, "dialog p") == "You’ll lose this climb of 8 steps."
    expect tab.is_focused("Keep climbing")
    if answer == "escape" { tab.press(answer) } else { tab.click(answer) }
    expect tab.is_focused(glass)
    if answer != "Start practice" { expect text_of(tab, "main") == waiting }
  }

  expect text_of(tab, ".panel h2") == "First Light" and steps(tab) == "5" and is_practice(tab)
  tab.press("space")
  expect steps(tab) == "6"
}

test "practice takes the place of a climb of 7 steps without asking" {
  tab = open_game(on: :small)
  store_best_climb(tab)
  step_on_the_spot(tab, 7)
  watch_best_climb(tab)
  tab.click("Practice from here")
  expect steps(tab) == "0" and is_practice(tab)
}

test "with a foot up, Backspace undoes just that lift, and puts its specks back" {
  set_time_limit(300s)
  tab = open_game(on: :small)
  stride_to_fall(tab, :first_light)
  expect text_of(tab, ".outcome h2") == "Down in the moss" and steps(tab) == "32"
  tab.click("Replay")
  tab.type("Move", "9")
  tab.click("Practice from here")
  tab.resize(1280, 800)
  expect text_of(tab, ".front_left") == "Front left 18 Plain glass 6 specks"
  tab.key_down("space")
  expect text_of(tab, ".front_left small:last-child") == "3 specks"
  tab.press("backspace")
  tab.key_repeat("space")
  wait(200ms)
  tab.key_up("space")
  expect steps(tab) == "9" and not is_foot_up(tab)
  expect text_of(tab, ".front_left") == "Front left 18 Plain glass 6 specks"
}

test "a second finger can take back the lift that the first is holding, and only that" {
  tab = open_game(on: :small)
  practice_from(tab, 5)
  tab.finger_down(glass, 180.0, 300.0)
  wait(300ms)
  tab.finger_down("Take back", 20.0, 10.0, finger: 2)
  tab.finger_up(finger: 2)
  expect steps(tab) == "5" and not is_foot_up(tab)
  tab.finger_up()
  expect steps(tab) == "5"
  tab.tap("Take back")
  expect steps(tab) == "4"
}

test "each way of taking back undoes a held or paused lift once, and leaves Space to the gecko" {
  set_time_limit(120s)
  tab = open_game(on: :small)
  practice_from(tab, 5)
  for way in ["click", "tap", "enter", "space", "backspace"] {
    for is_paused in [false, true] {
      // The button can only be given a Space once the last one has come up.
      if way == "space" and not is_paused { continue }
      tab.key_down("space")
      if is_paused {
        tab.click("How to play")
        tab.key_up("space")
        tab.press("backspace")
        tab.press("escape")
      }

      expect is_foot_up(tab)
      match way {
        "click" => tab.click("Take back")
        "tap" => tab.tap("Take back")
        else => tab.press_in("Take back", way)
      }

      if not is_paused { tab.key_up("space") }
      expect steps(tab) == "5" and not is_foot_up(tab) and tab.is_focused(glass)
    }
  }
}

test "a fall can be taken back from its result, and the replay leaves out what was taken back" {
  set_time_limit(120s)
  is_by_key = each(false, true)
  tab = open_game(on: :small)
  fall(tab)
  tab.click("Replay")
  tab.type("Move", "2")
  tab.click("Practice from here")
  step(tab, 3500ms)
  expect text_of(tab, ".outcome h2, .outcome strong") == "Down in the moss | Practice"

  // A replay of it can't be taken back, and can't take back the practice that's waiting.
  tab.click("Replay")
  tab.press("backspace")
  tab.press("escape")
  expect text_of(tab, tally) == "0 | 2 | 3"
  if is_by_key { tab.press("backspace") } else { tab.click("Take back") }
  expect text_of(tab, tally) == "0 | 2 | 2" and is_practice(tab)

  tab.press("space")
  step(tab, 3500ms)
  tab.click("Replay")
  tab.type("Move", "3")
  expect line(tab) == "Move 3 of 4: Back right planted, grip 30."
  tab.press("escape")
  choose(tab, :after_dinner)
  expect steps(tab) == "0" and not is_practice(tab)
}

test "a practice earns nothing, even one that's played from the bottom and beats the record" {
  set_time_limit(400s)
  tab = open_game(on: :small)
  top_first_light(tab, in_29)
  tab.reload()
  tab.click("Panes")
  tab.click("Watch First Light")
  expect line(tab) == "Move 0 of 29: The start." and not is_practice(tab)
  tab.click("Practice from here")
  top_first_light(tab, in_28)
  expect text_of(tab, ".tally dd") == "35 of 35 cm | 28 par 30 | 0 of 3" and is_practice(tab)
  expect text_of(tab, ".outcome h2, .outcome strong") == "The moth is yours | Practice"
  expect tab.count(css(".outcome li, .outcome svg")) == 0
  expect listed(tab, :first_light) == "3 stars, 29 steps, 29 moves"

  tab.click("Replay")
  expect line(tab) == "Move 0 of 28: The start." and is_practice(tab)
  tab.press("escape")
  tab.click("Climb again")
  expect not is_practice(tab)
  top_first_light(tab, in_28)
  expect listed(tab, :first_light) == "3 stars, 28 steps, 28 moves"
}
