import test_tabs { css, role }
import ./helpers { choose, open_game, short_steps, steps, stride, text_of }

with test_tabs

test "the list shows each pane's record, and the page opens at the first that has none" {
  tab = open_game(
    frame_rate: 4,
    records: `{"bests":{"first_light":{"stars":3,"steps":28},"sandbars":{"stars":1,"steps":61},"daily 2027-02-28":{"stars":2,"steps":55}}}`,
  )
  expect text_of(tab, ".panel h2") == "Just Misted"
  tab.click("Panes")
  earned = List.filled_by(7, row => tab.count(css(".panes li:nth-child({row + 1}) .earned")))
  expect earned == [3, 0, 1, 0, 0, 0, 0]
  expect tab.texts(css(".best")).filter(text => text != "") == ["28 steps", "61 steps"]
  expect text_of(tab, ".panes [aria-current] b") == "Just Misted"
}

test "choosing a pane starts it afresh, and Space goes straight to the gecko" {
  tab = open_game()
  stride(tab, 1)
  tab.click("Panes")
  tab.click(css(".panes button", showing: "After Dinner"))
  expect text_of(tab, ".tally dd") == "0 of 60 cm | 0 par 57 | 0 of 3"
  expect text_of(tab, ".balance span") == "Load 64 | Grip 90"
  tab.press("space")
  expect steps(tab) == "1" and tab.count(role(:dialog)) == 0
}

test "choosing the pane that's being climbed only closes the list, and another asks nothing" {
  set_time_limit(120s)
  tab = open_game(on: :small)
  short_steps(tab, 10)
  choose(tab, :first_light)
  expect tab.count(css("dialog")) == 0 and steps(tab) == "10"
  choose(tab, :sandbars)
  expect tab.count(css("dialog")) == 0
  expect text_of(tab, ".panel h2") == "Sandbars" and steps(tab) == "0"
}

test "choosing the pane that's being climbed keeps even its first step, paused" {
  tab = open_game(on: :small)
  tab.key_down("space")
  choose(tab, :first_light)
  tab.key_up("space")
  expect text_of(tab, ".gauge p") == "Paused in mid-step. Hold again to go on."
}
