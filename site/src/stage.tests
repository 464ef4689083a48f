import test_tabs { wait }
import ./helpers { glass, open_game }

with test_tabs

test "the glass has as many pixels as the screen, up to a density of 2" {
  set_time_limit(120s)
  tab = open_game(on: :small)
  for (density, pixels) in [
    (1.0, "390 by 664"), (1.5, "585 by 996"), (3.0, "780 by 1328"), (2.0, "780 by 1328"),
  ] {
    tab.resize(390, 664, pixel_ratio: density)
    wait(100ms)
    expect ["width", "height"].filter_map(side => tab.attribute(glass, side)).join(" by ") == pixels
  }
}
