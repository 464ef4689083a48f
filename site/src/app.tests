import test_tabs { BrowserTab, TestColor, wait }
import ./camera
import ./helpers { climb_carefully, glass, open_game, start_of, step, stride, text_of }
import ./rules/point { Point, point }

with test_tabs

const window = Point { x: 1280.0, y: 800.0 }

fn color_on_glass(tab: BrowserTab, shown: camera.Camera, place: Point) -> TestColor {
  pixel = shown.to_window(place)
  tab.color_at(glass, pixel.x, pixel.y)
}

test "a careful climb ends with a lit print wherever a foot was planted" {
  set_time_limit(180s)
  tab = open_game()
  climb = climb_carefully(tab, start_of(:first_light))
  expect text_of(tab, ".tally dd") == "35 of 35 cm | {climb.steps()} par 30 | 0 of 3"

  wait(3s)
  shown = camera.whole_pane(window, 700.0, 0.0, 0.0)
  for print in climb.prints {
    expect color_on_glass(tab, shown, print.hold.place).r
        + color_on_glass(tab, shown, print.hold.place).g
      > 300
  }

  expect color_on_glass(tab, shown, point(200.0, -100.0)).g < 80
}
