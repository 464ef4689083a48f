import test_tabs { css, role, wait }
import ./helpers { open_game, step, steps, text_of }

with test_tabs

test "How to play begins with the goal, and says how to be rid of dust" {
  tab = open_game(on: :small)
  tab.click("How to play")
  lines = tab.texts(css("dialog p, dialog li"))
  expect lines[0] == "Climb to the moth at the top."
  expect lines.has("To wear dust off, a foot must step clear of the specks it leaves.")
}

test "opening the help in mid-step pauses the foot, and Space goes on with it afterward" {
  tab = open_game()
  tab.key_down("space")
  wait(750ms)
  tab.click("How to play")
  tab.key_up("space")
  wait(1s)
  expect tab.count(role(:dialog)) == 1
  tab.press("escape")
  expect text_of(tab, ".gauge p") == "Paused in mid-step. Hold again to go on."
  expect text_of(tab, ".balance span") == "Load 63 | Grip 90"
  tab.press("space")
  expect steps(tab) == "1" and tab.count(role(:dialog)) == 0
}
