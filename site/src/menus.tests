import test_tabs { BrowserTab, css, role, wait }
import ./helpers {
  choose, glass, is_foot_up, open_game, step, step_on_the_spot, steps, stride, text_of,
}

with test_tabs

test "the list shows each pane's record, and the page opens at the first that has none" {
  tab = open_game(
    frame_rate: 4,
    records: `{"bests":{"first_light":{"stars":3,"steps":28},"sandbars":{"stars":1,"steps":61},"daily 2027-02-28":{"stars":2,"steps":55}}}`,
  )
  expect text_of(tab, ".panel h2") == "Just Misted"
  tab.click("Panes")
  earned = List.filled_by(7, row => tab.count(css(".panes li:nth-child({row + 1}) .earned")))
  expect earned == [3, 0, 1, 0, 0, 0, 0]
  expect tab.texts(css(".best")).filter(text => text != "") == ["28 steps", "61 steps"]
  expect text_of(tab, ".panes [aria-current] b") == "Just Misted"
}

test "choosing a pane starts it afresh, and Space goes straight to the gecko" {
  tab = open_game()
  stride(tab, 1)
  tab.click("Panes")
  tab.click(css(".panes button", showing: "After Dinner"))
  expect text_of(tab, ".tally dd") == "0 of 60 cm | 0 par 57 | 0 of 3"
  expect text_of(tab, ".balance span") == "Load 64 | Grip 90"
  tab.press("space")
  expect steps(tab) == "1" and tab.count(role(:dialog)) == 0
}

test "opening the help in mid-step pauses the foot, and Space goes on with it afterward" {
  tab = open_game()
  tab.key_down("space")
  wait(750ms)
  tab.click("How to play")
  tab.key_up("space")
  wait(1s)
  expect tab.count(role(:dialog)) == 1
  tab.press("escape")
  expect text_of(tab, ".gauge p") == "Paused in mid-step. Hold again to go on."
  expect text_of(tab, ".balance span") == "Load 63 | Grip 90"
  tab.press("space")
  expect steps(tab) == "1" and tab.count(role(:dialog)) == 0
}

test "starting over in mid-step drops the step, and the release plants nothing" {
  tab = open_game()
  step(tab, 500ms)
  tab.key_down("space")
  wait(500ms)
  tab.click("Start over")
  tab.key_up("space")
  expect steps(tab) == "0" and tab.count(css(".feet .up")) == 0
  tab.press("space")
  expect steps(tab) == "1"
}

test "the sound stays off after a reload, and turning it off leaves Space to the gecko" {
  tab = open_game()
  expect tab.attribute("Sound", "aria-pressed") == "true"
  tab.click("Sound")
  tab.press("space")
  expect steps(tab) == "1"
  tab.reload()
  expect tab.attribute("Sound", "aria-pressed") == "false"
}

const figures = ".tally dd, .feet b, .balance span"

// These are short enough to be quick, and long enough to gain some height.
fn take_steps(tab: BrowserTab, count: Int) {
  for _ in 0..count { step(tab, 500ms) }
}

fn is_asking(tab: BrowserTab) -> Bool { tab.count(css("dialog button", text: "Start again")) == 1 }

test "Start over asks first from the eighth step on, and Escape keeps the climb" {
  set_time_limit(120s)
  tab = open_game(on: :small)
  take_steps(tab, 7)
  expect steps(tab) == "7"
  tab.click("Start over")
  expect tab.count(css("dialog")) == 0 and steps(tab) == "0"

  take_steps(tab, 8)
  tab.resize(1280, 800)
  before = text_of(tab, figures)
  tab.click("Start over")
  expect tab.texts(css("dialog button")) == ["Keep climbing", "Start again"]
  expect tab.is_focused("Keep climbing")
  tab.press("escape")
  expect not is_asking(tab) and steps(tab) == "8" and text_of(tab, figures) == before
  tab.press("space")
  expect steps(tab) == "9"

  tab.click("Start over")
  tab.click("Start again")
  expect not is_asking(tab) and text_of(tab, ".tally dd") == "0 of 35 cm | 0 par 30 | 0 of 3"
  tab.press("space")
  expect steps(tab) == "1"
}

test "the question pauses a held foot, and outlasts the Space that held it" {
  set_time_limit(120s)
  tab = open_game(on: :small)
  take_steps(tab, 8)
  tab.key_down("space")
  wait(400ms)
  tab.click("Start over")
  wait(300ms)
  tab.key_repeat("space")
  tab.key_up("space")
  expect is_asking(tab)

  tab.double_click("Keep climbing")
  wait(300ms)
  expect not is_asking(tab) and steps(tab) == "8"
  expect text_of(tab, ".gauge p") == "Paused in mid-step. Hold again to go on."
  expect text_of(tab, ".balance span:first-child") == "Load 54"
}

test "choosing the pane that's being climbed only closes the list, and another asks nothing" {
  set_time_limit(120s)
  tab = open_game(on: :small)
  take_steps(tab, 10)
  choose(tab, :first_light)
  expect tab.count(css("dialog")) == 0 and steps(tab) == "10"
  choose(tab, :sandbars)
  expect tab.count(css("dialog")) == 0
  expect text_of(tab, ".panel h2") == "Sandbars" and steps(tab) == "0"
}

test "no single click or tap loses a climb of 8 steps, but for one on another pane" {
  set_time_limit(300s)
  (pane, is_tap) = each((Pane.first_light, false), (Pane.daily, true))
  tab = open_game(on: :small)
  choose(tab, pane)
  take_steps(tab, 8)
  tab.set_frame_rate(2)
  before = text_of(tab, ".panel h2, .tally dd")
  expect steps(tab) == "8"

  // Each round tabs one button further, on the page and then in each of its menus.
  focused = css("button:focus")
  for opener in [none, some("Panes"), some("How to play")] {
    for index in 0..20 {
      tab.focus(glass)
      if opener is some(name) { tab.click(name) }
      count = tab.count(css(if opener is none { "button" } else { "dialog button" }))
      for _ in 0..index + (if opener is none { 1 } else { 0 }) { tab.press("tab") }
      if tab.count(css(".panes button:focus:not([aria-current])")) == 0 {
        if is_tap { tab.tap(focused) } else { tab.click(focused) }
      }

      if tab.count(css("dialog")) > 0 { tab.press("escape") }
      expect text_of(tab, ".panel h2, .tally dd") == before
      if index == count - 1 { break }
    }
  }
}

test "once a long climb is over, Start over and its own pane each begin again at once" {
  set_time_limit(120s)
  is_from_list = each(false, true)
  tab = open_game(on: :small)
  choose(tab, :after_dinner)
  step_on_the_spot(tab, 8)
  while tab.count(css(".gauge")) == 1 { step(tab, 1500ms) }
  expect steps(tab) == "10"
  if is_from_list { choose(tab, :after_dinner) } else { tab.click("Start over") }
  expect tab.count(css("dialog")) == 0
  expect text_of(tab, ".tally dd") == "0 of 60 cm | 0 par 57 | 0 of 3"
}

test "choosing the pane that's being climbed keeps even its first step, paused" {
  tab = open_game(on: :small)
  tab.key_down("space")
  choose(tab, :first_light)
  tab.key_up("space")
  expect text_of(tab, ".gauge p") == "Paused in mid-step. Hold again to go on."
}

test "a double click on Start over leaves the question open, and Space then keeps the climb" {
  set_time_limit(120s)
  tab = open_game(on: :small)
  step_on_the_spot(tab, 8)
  for (width, height) in [(320, 480), (480, 280), (1280, 800)] {
    tab.resize(width, height)
    tab.double_click(role(:button, "Start over"))
    expect is_asking(tab) and tab.is_focused("Keep climbing")
    tab.press("space")
    expect not is_asking(tab) and steps(tab) == "8" and not is_foot_up(tab)
    wait(500ms)
  }
}

test "How to play begins with the goal, and says how to be rid of dust" {
  tab = open_game(on: :small)
  tab.click("How to play")
  lines = tab.texts(css("dialog p, dialog li"))
  expect lines[0] == "Climb to the moth at the top."
  expect lines.has("To wear dust off, a foot must step clear of the specks it leaves.")
}
