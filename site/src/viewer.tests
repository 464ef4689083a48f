import test_tabs { css, wait }
import ./camera
import ./helpers {
  color_on_glass, fall, glass, in_29, is_foot_up, is_practice, leave_a_foot_up, line, open_game,
  start_of, step, steps, stride_to_fall, text_of, top_first_light, watch_best_climb, window_size,
}
import ./rules/moves { after_moves }
import ./rules/point { point }

with test_tabs

const figures = ".tally dd, .feet li"

test "a replay shows each move of a fall as it stood, and Escape brings the result back" {
  set_time_limit(300s)
  tab = open_game(on: :small)
  stride_to_fall(tab, :sandbars)
  tab.resize(1280, 800)
  result = text_of(tab, "main")
  tab.click("Replay")
  expect line(tab) == "Move 0 of 17: The start." and steps(tab) == "0"
  tab.click("Back")
  expect line(tab) == "Move 0 of 17: The start."

  tab.type("Move", "6")
  expect line(tab) == "Move 6 of 17: Front left planted, grip 10."
  expect text_of(tab, ".tally dd b") == "7 | 6 | 0"
  expect text_of(tab, ".feet b") == "30 | 10 | 30 | 24"
  sixth = text_of(tab, figures)
  tab.press("right")
  expect line(tab) == "Move 7 of 17: Back right slipped, load 65, grip 64."
  expect text_of(tab, ".tally dd b") == "2 | 7 | 1"
  expect text_of(tab, ".feet b") == "30 | 30 | 30 | 30" and tab.value("Move") == "7"
  tab.press("left")
  expect text_of(tab, figures) == sixth
  expect text_of(tab, ".feet small:last-child") == "No dust | 10 specks | No dust | 3 specks"

  tab.type("Move", "16")
  for _ in 0..2 { tab.click("Forward") }
  expect line(tab) == "Move 17 of 17: Back left slipped, load 73, grip 72."
  expect steps(tab) == "16" and text_of(tab, ".tally div:last-child b") == "3"
  expect tab.attribute("Practice from here", "aria-disabled") == "true"
  tab.fire_event("Practice from here", "click")
  expect tab.count(css(".replay")) == 1 and not is_practice(tab)
  tab.press("escape")
  expect text_of(tab, "main") == result and text_of(tab, ".outcome h2") == "Down in the moss"
  expect tab.is_focused(glass)
}

test "a replay draws the gecko close up, with only the prints that it had left by then" {
  set_time_limit(300s)
  tab = open_game(on: :small)
  stride_to_fall(tab, :sandbars)
  tab.click("Replay")
  tab.resize(1280, 800)
  wait(200ms)
  sixth = after_moves(start_of(:sandbars), List.filled(6, 99))
  (print, palm) = (sixth.prints[1].hold.place, sixth.hold(:front_left).place + point(3.0, 0.0))
  at_start = camera.following(window_size, 0.0)
  bare = color_on_glass(tab, at_start, print)
  expect color_on_glass(tab, at_start, palm).r < 190

  tab.type("Move", "6")
  wait(1500ms)
  following = camera.following(window_size, sixth.body().y)
  expect color_on_glass(tab, following, palm).r > 190
  expect color_on_glass(tab, following, print).g > bare.g + 25
}

test "Play runs to the last move and stops, and then begins again" {
  set_time_limit(120s)
  tab = open_game(on: :small)
  fall(tab)
  tab.click("Replay")
  wait(2s)
  expect line(tab) == "Move 0 of 3: The start."
  tab.click("Play")
  var lines = Set<Text>(), was_foot_up = false
  for _ in 0..25 {
    wait(200ms)
    lines.add(line(tab))
    was_foot_up = was_foot_up or is_foot_up(tab)
  }

  expect was_foot_up
    and lines == Set.of([
      "Move 0 of 3: The start.",
      "Move 1 of 3: Back left slipped, load 91, grip 90.",
      "Move 2 of 3: Front left slipped, load 91, grip 90.",
      "Move 3 of 3: Back right slipped, load 91, grip 90.",
    ])

  expect tab.value("Move") == "3"
  tab.click("Play")
  expect line(tab) == "Move 0 of 3: The start." and tab.is_visible("Pause")
}

test "Pause, and each way of choosing a move, stops a replay with no foot up" {
  set_time_limit(120s)
  tab = open_game(on: :small)
  fall(tab)
  tab.click("Replay")
  for (way, move) in [("Pause", 1), ("Back", 0), ("Forward", 2), ("left", 0), ("Move", 2)] {
    tab.type("Move", "1")
    tab.click("Play")
    wait(700ms)
    expect is_foot_up(tab)
    match way {
      "left" => tab.press(way)
      "Move" => tab.type(way, "2")
      else => tab.click(way)
    }

    expect not is_foot_up(tab) and tab.is_visible("Play")
    wait(1200ms)
    expect line(tab).starts_with("Move {move} of 3") and tab.value("Move") == "{move}"
  }
}

test "an arrow moves by one wherever the focus is, and Space plays" {
  set_time_limit(120s)
  tab = open_game(on: :small)
  fall(tab)
  tab.press_in("Replay", "enter")
  expect tab.is_focused("Play")
  for target in ["Move", "Close", glass] {
    tab.focus(target)
    for (key, move) in [("right", 1), ("right", 2), ("left", 1), ("left", 0), ("left", 0)] {
      tab.press(key)
      expect line(tab).starts_with("Move {move} of 3") and tab.value("Move") == "{move}"
    }
  }

  tab.press_in("Play", "space")
  expect tab.is_focused("Pause")
}

test "an arrow is left to the browser while Alt, Ctrl or Meta is held" {
  set_time_limit(120s)
  tab = open_game(on: :small)
  top_first_light(tab, in_29)
  tab.click("Replay")
  for modifier in ["alt", "ctrl", "meta"] {
    tab.press("{modifier}+right")
    expect line(tab) == "Move 0 of 29: The start."
  }

  tab.press("right")
  expect line(tab) == "Move 1 of 29: Back left planted, grip 30."
}

test "nothing that's pressed in a replay changes the climb that's waiting" {
  set_time_limit(120s)
  tab = open_game(on: :small)
  waiting = leave_a_foot_up(tab)
  for closing in ["Close", "escape"] {
    watch_best_climb(tab)
    tab.type("Move", "5")
    wait(600ms)
    tab.tap(glass)
    tab.click(glass)
    step(tab, 300ms)
    for key in ["backspace", "enter"] { tab.press(key) }
    expect steps(tab) == "5" and not is_foot_up(tab)
    tab.click("Play")
    wait(1700ms)

    // A Space that went down in the replay holds nothing afterward, either.
    tab.focus(glass)
    tab.key_down("space")
    if closing == "escape" { tab.press(closing) } else { tab.click(closing) }
    tab.key_repeat("space")
    wait(300ms)
    tab.key_up("space")
    expect text_of(tab, "main") == waiting
  }

  tab.press("space")
  expect steps(tab) == "9"
}

test "no single click or tap in a replay loses the long climb that's waiting" {
  set_time_limit(120s)
  tab = open_game(on: :small)
  waiting = leave_a_foot_up(tab)
  tab.set_frame_rate(2)
  for is_tap in [false, true] {
    for name in ["Back", "Play", "Forward", "Move", "Practice from here", "Close"] {
      watch_best_climb(tab)
      wait(600ms)
      if is_tap { tab.tap(name) } else { tab.click(name) }
      if name == "Move" { expect ["14", "15"].has(steps(tab)) }
      tab.press("escape")
      expect text_of(tab, "main") == waiting
    }
  }
}
