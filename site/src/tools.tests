import test_tabs { css, wait }
import ./helpers { open_game, step, steps }

with test_tabs

test "starting over in mid-step drops the step, and the release plants nothing" {
  tab = open_game()
  step(tab, 500ms)
  tab.key_down("space")
  wait(500ms)
  tab.click("Start over")
  tab.key_up("space")
  expect steps(tab) == "0" and tab.count(css(".feet .up")) == 0
  tab.press("space")
  expect steps(tab) == "1"
}

test "the sound stays off after a reload, and turning it off leaves Space to the gecko" {
  tab = open_game()
  expect tab.attribute("Sound", "aria-pressed") == "true"
  tab.click("Sound")
  tab.press("space")
  expect steps(tab) == "1"
  tab.reload()
  expect tab.attribute("Sound", "aria-pressed") == "false"
}
