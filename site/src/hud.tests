import test_tabs { css, wait }
import ./helpers { glass, open_game, stride, text_of }

with test_tabs

test "the feet come up in the same order, one at a time" {
  tab = open_game()
  var lifted = List<Text>()
  for _ in 0..5 {
    expect tab.count(css(".feet .up")) == 0
    next = text_of(tab, ".feet [aria-current] span")
    tab.key_down("space")
    expect text_of(tab, ".feet .up span") == next
    lifted.push(next)
    tab.key_up("space")
  }

  expect lifted == ["Back left", "Front left", "Back right", "Front right", "Back left"]
}

test "the load rises with the reach, and falls back with it" {
  tab = open_game()
  expect text_of(tab, ".balance span") == "Load 48 | Grip 90"
  tab.key_down("space")
  var loads = List<Text>()
  for time in [750ms, 600ms, 600ms] {
    wait(time)
    loads.push(text_of(tab, ".balance span:first-child"))
  }

  // The foot is at 51%, 99% and 49% of its arc, and a full reach adds 30.
  expect loads == ["Load 63", "Load 77", "Load 62"]
  expect tab.attribute(css(".needle"), "style")?.contains("51.6") == true
}

test "each foot's figure comes from its glass and its dust, and the gauge adds up three" {
  set_time_limit(120s)
  tab = open_game()
  stride(tab, 6)
  expect tab.texts(css(".feet li")) == [
    "Back left 30 Plain glass No dust",
    "Front left 18 Plain glass 6 specks",
    "Back right 30 Plain glass No dust",
    "Front right 40 Clean patch No dust",
  ]
  expect text_of(tab, ".balance span") == "Load 48 | Grip 88"
  expect text_of(tab, ".tally dd") == "7 of 35 cm | 6 par 30 | 0 of 3"
  track = tab.bounding_box(css(".track")).width
  wait(300ms)
  expect tab.bounding_boxes(css(".share")).map(box => (box.width * 120.0 / track).round())
    == [30.0, 18.0, 40.0]
}

test "the legend gives the rules' numbers" {
  expect open_game().texts(css(".legend small")) == [
    "Grips 40, and wipes off 5 specks.",
    "Grips 30, and wears off 3 specks.",
    "Grips only 10, but rinses the toes.",
    "Clings, and costs 2 grip a speck.",
  ]
}
