import test_tabs { BrowserTab, css, role, wait }
import ./helpers {
  choose, glass, is_foot_up, open_game, short_steps, step, step_on_the_spot, steps, text_of,
}
import ./rules/panes { Pane }

with test_tabs

const figures = ".tally dd, .feet b, .balance span"

fn is_asking(tab: BrowserTab) -> Bool { tab.count(css("dialog button", text: "Start again")) == 1 }

test "Start over asks first from the eighth step on, and Escape keeps the climb" {
  set_time_limit(120s)
  tab = open_game(on: :small)
  short_steps(tab, 7)
  expect steps(tab) == "7"
  tab.click("Start over")
  expect tab.count(css("dialog")) == 0 and steps(tab) == "0"

  short_steps(tab, 8)
  tab.resize(1280, 800)
  before = text_of(tab, figures)
  tab.click("Start over")
  expect tab.texts(css("dialog button")) == ["Keep climbing", "Start again"]
  expect tab.is_focused("Keep climbing")
  tab.press("escape")
  expect not is_asking(tab) and steps(tab) == "8" and text_of(tab, figures) == before
  tab.press("space")
  expect steps(tab) == "9"

  tab.click("Start over")
  tab.click("Start again")
  expect not is_asking(tab) and text_of(tab, ".tally dd") == "0 of 35 cm | 0 par 30 | 0 of 3"
  tab.press("space")
  expect steps(tab) == "1"
}

test "the question pauses a held foot, and outlasts the Space that held it" {
  set_time_limit(120s)
  tab = open_game(on: :small)
  short_steps(tab, 8)
  tab.key_down("space")
  wait(400ms)
  tab.click("Start over")
  wait(300ms)
  tab.key_repeat("space")
  tab.key_up("space")
  expect is_asking(tab)

  tab.double_click("Keep climbing")
  wait(300ms)
  expect not is_asking(tab) and steps(tab) == "8"
  expect text_of(tab, ".gauge p") == "Paused in mid-step. Hold again to go on."
  expect text_of(tab, ".balance span:first-child") == "Load 54"
}

test "no single click or tap loses a climb of 8 steps, but for one on another pane" {
  set_time_limit(300s)
  (pane, is_tap) = each((Pane.first_light, false), (Pane.daily, true))
  tab = open_game(on: :small)
  choose(tab, pane)
  short_steps(tab, 8)
  tab.set_frame_rate(2)
  before = text_of(tab, ".panel h2, .tally dd")
  expect steps(tab) == "8"

  // Each round tabs one button further, on the page and then in each of its menus.
  focused = css("button:focus")
  for opener in [none, some("Panes"), some("How to play")] {
    for index in 0..20 {
      tab.focus(glass)
      if opener is some(name) { tab.click(name) }
      count = tab.count(css(if opener is none { "button" } else { "dialog button" }))
      for _ in 0..index + (if opener is none { 1 } else { 0 }) { tab.press("tab") }
      if tab.count(css(".panes button:focus:not([aria-current])")) == 0 {
        if is_tap { tab.tap(focused) } else { tab.click(focused) }
      }

      if tab.count(css("dialog")) > 0 { tab.press("escape") }
      expect text_of(tab, ".panel h2, .tally dd") == before
      if index == count - 1 { break }
    }
  }
}

test "once a long climb is over, Start over and its own pane each begin again at once" {
  set_time_limit(120s)
  is_from_list = each(false, true)
  tab = open_game(on: :small)
  choose(tab, :after_dinner)
  step_on_the_spot(tab, 8)
  while tab.count(css(".gauge")) == 1 { step(tab, 1500ms) }
  expect steps(tab) == "10"
  if is_from_list { choose(tab, :after_dinner) } else { tab.click("Start over") }
  expect tab.count(css("dialog")) == 0
  expect text_of(tab, ".tally dd") == "0 of 60 cm | 0 par 57 | 0 of 3"
}

test "a double click on Start over leaves the question open, and Space then keeps the climb" {
  set_time_limit(120s)
  tab = open_game(on: :small)
  step_on_the_spot(tab, 8)
  for (width, height) in [(320, 480), (480, 280), (1280, 800)] {
    tab.resize(width, height)
    tab.double_click(role(:button, "Start over"))
    expect is_asking(tab) and tab.is_focused("Keep climbing")
    tab.press("space")
    expect not is_asking(tab) and steps(tab) == "8" and not is_foot_up(tab)
    wait(500ms)
  }
}
