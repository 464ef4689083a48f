import test_tabs { BrowserTab, css, open_blank_tab, wait }

pub const glass = css("#glass")

// At 20 frames a second, a hold that's a multiple of 50 ms is a whole number of frames.
pub fn open_game() -> BrowserTab {
  tab = open_blank_tab()
  tab.set_frame_rate(20)
  tab.visit("/")
  wait(200ms)
  tab
}

pub fn step(tab: BrowserTab, held_for: Duration) {
  tab.key_down("space")
  wait(held_for)
  tab.key_up("space")
}

pub fn steps(tab: BrowserTab) -> Text { tab.texts(css("#steps")).join("") }
