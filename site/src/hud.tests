import test_tabs { css, wait }
import ./helpers {
  choose, fall, glass, is_foot_up, is_practice, line, open_game, practice_from, step, steps, stride,
  stride_to_fall, text_of,
}

with test_tabs

test "the feet come up in the same order, one at a time" {
  tab = open_game()
  var lifted = List<Text>()
  for _ in 0..5 {
    expect tab.count(css(".feet .up")) == 0
    next = text_of(tab, ".feet [aria-current] span")
    tab.key_down("space")
    expect text_of(tab, ".feet .up span") == next
    lifted.push(next)
    tab.key_up("space")
  }

  expect lifted == ["Back left", "Front left", "Back right", "Front right", "Back left"]
}

test "the load rises with the reach, and falls back with it" {
  tab = open_game()
  expect text_of(tab, ".balance span") == "Load 48 | Grip 90"
  tab.key_down("space")
  var loads = List<Text>()
  for time in [750ms, 600ms, 600ms] {
    wait(time)
    loads.push(text_of(tab, ".balance span:first-child"))
  }

  // The foot is at 51%, 99% and 49% of its arc, and a full reach adds 30.
  expect loads == ["Load 63", "Load 77", "Load 62"]
  expect tab.attribute(css(".needle"), "style")?.contains("51.6") == true
}

test "each foot's figure comes from its glass and its dust, and the gauge adds up three" {
  set_time_limit(120s)
  tab = open_game()
  stride(tab, 6)
  expect tab.texts(css(".feet li")) == [
    "Back left 30 Plain glass No dust",
    "Front left 18 Plain glass 6 specks",
    "Back right 30 Plain glass No dust",
    "Front right 40 Clean patch No dust",
  ]
  expect text_of(tab, ".balance span") == "Load 48 | Grip 88"
  expect text_of(tab, ".tally dd") == "7 of 35 cm | 6 par 30 | 0 of 3"
  track = tab.bounding_box(css(".track")).width
  wait(300ms)
  expect tab.bounding_boxes(css(".share")).map(box => (box.width * 120.0 / track).round())
    == [30.0, 18.0, 40.0]
}

test "the legend gives the rules' numbers" {
  expect open_game().texts(css(".legend small")) == [
    "Grips 40, and wipes off 5 specks.",
    "Grips 30, and wears off 3 specks.",
    "Grips only 10, but rinses the toes.",
    "Clings, and costs 2 grip a speck.",
  ]
}

// The height, the steps and the slips.
const tally = ".tally dd b"

test "a practice can take back a slip and try again, and Start over ends it" {
  set_time_limit(300s)
  tab = open_game(on: :small)
  stride_to_fall(tab, :sandbars)
  tab.click("Replay")
  tab.type("Move", "6")
  tab.double_click("Practice from here")
  expect is_practice(tab) and text_of(tab, tally) == "7 | 6 | 0" and not is_foot_up(tab)
  stride(tab, 1)
  expect text_of(tab, tally) == "2 | 7 | 1"
  tab.click("Take back")
  expect text_of(tab, tally) == "7 | 6 | 0"
  step(tab, 500ms)
  expect text_of(tab, tally) == "8 | 7 | 0"
  for _ in 0..8 { tab.press("backspace") }
  expect text_of(tab, tally) == "0 | 0 | 0" and is_practice(tab)

  tab.click("Start over")
  expect not is_practice(tab) and not tab.is_visible("Take back")
  tab.key_down("space")
  tab.press("backspace")
  tab.key_up("space")
  tab.press("backspace")
  expect steps(tab) == "1"
}

test "with a foot up, Backspace undoes just that lift, and puts its specks back" {
  set_time_limit(300s)
  tab = open_game(on: :small)
  stride_to_fall(tab, :first_light)
  expect text_of(tab, ".outcome h2") == "Down in the moss" and steps(tab) == "32"
  tab.click("Replay")
  tab.type("Move", "9")
  tab.click("Practice from here")
  tab.resize(1280, 800)
  expect text_of(tab, ".front_left") == "Front left 18 Plain glass 6 specks"
  tab.key_down("space")
  expect text_of(tab, ".front_left small:last-child") == "3 specks"
  tab.press("backspace")
  tab.key_repeat("space")
  wait(200ms)
  tab.key_up("space")
  expect steps(tab) == "9" and not is_foot_up(tab)
  expect text_of(tab, ".front_left") == "Front left 18 Plain glass 6 specks"
}

test "a second finger can take back the lift that the first is holding, and only that" {
  tab = open_game(on: :small)
  practice_from(tab, 5)
  tab.finger_down(glass, 180.0, 300.0)
  wait(300ms)
  tab.finger_down("Take back", 20.0, 10.0, finger: 2)
  tab.finger_up(finger: 2)
  expect steps(tab) == "5" and not is_foot_up(tab)
  tab.finger_up()
  expect steps(tab) == "5"
  tab.tap("Take back")
  expect steps(tab) == "4"
}

test "each way of taking back undoes a held or paused lift once, and leaves Space to the gecko" {
  set_time_limit(120s)
  tab = open_game(on: :small)
  practice_from(tab, 5)
  for way in ["click", "tap", "enter", "space", "backspace"] {
    for is_paused in [false, true] {
      // The button can only be given a Space once the last one has come up.
      if way == "space" and not is_paused { continue }
      tab.key_down("space")
      if is_paused {
        tab.click("How to play")
        tab.key_up("space")
        tab.press("backspace")
        tab.press("escape")
      }

      expect is_foot_up(tab)
      match way {
        "click" => tab.click("Take back")
        "tap" => tab.tap("Take back")
        else => tab.press_in("Take back", way)
      }

      if not is_paused { tab.key_up("space") }
      expect steps(tab) == "5" and not is_foot_up(tab) and tab.is_focused(glass)
    }
  }
}

test "a fall can be taken back from its result, and the replay leaves out what was taken back" {
  set_time_limit(120s)
  is_by_key = each(false, true)
  tab = open_game(on: :small)
  fall(tab)
  tab.click("Replay")
  tab.type("Move", "2")
  tab.click("Practice from here")
  step(tab, 3500ms)
  expect text_of(tab, ".outcome h2, .outcome strong") == "Down in the moss | Practice"

  // A replay of it can't be taken back, and can't take back the practice that's waiting.
  tab.click("Replay")
  tab.press("backspace")
  tab.press("escape")
  expect text_of(tab, tally) == "0 | 2 | 3"
  if is_by_key { tab.press("backspace") } else { tab.click("Take back") }
  expect text_of(tab, tally) == "0 | 2 | 2" and is_practice(tab)

  tab.press("space")
  step(tab, 3500ms)
  tab.click("Replay")
  tab.type("Move", "3")
  expect line(tab) == "Move 3 of 4: Back right planted, grip 30."
  tab.press("escape")
  choose(tab, :after_dinner)
  expect steps(tab) == "0" and not is_practice(tab)
}
