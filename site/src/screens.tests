// Every screen that has buttons, for the tests that try them all.
import test_tabs { BrowserTab, css, role, wait }
import ./helpers { fall, practice_from, step, steps, watch_kept }

pub type Screen =
  | climbing
  | pane_list
  | help
  | question
  | result
  | replay
  | practice_question
  | practice
  | practice_result

pub fn go_to(tab: BrowserTab, screen: Screen) {
  if tab.count(css("dialog, .replay")) > 0 { tab.press("escape") }
  match screen {
    :climbing => {}
    :pane_list => tab.click("Panes")
    :help => tab.click("How to play")
    :question => {
      if steps(tab) == "0" {
        for _ in 0..8 { tab.press("space") }
      }

      tab.click(role(:button, "Start over"))
    }
    :result => if tab.count(css(".outcome")) == 0 {
      tab.set_frame_rate(10)
      fall(tab)
    }
    :replay => {
      watch_kept(tab)
      tab.type("Move", "5")
    }
    :practice_question => {
      if steps(tab) == "0" {
        for _ in 0..8 { tab.press("space") }
      }

      watch_kept(tab)
      tab.click("Practice from here")
    }
    :practice => practice_from(tab, 5)
    :practice_result => if tab.count(css(".outcome strong")) == 0 {
      if steps(tab) != "28" { practice_from(tab, 28) }
      tab.set_frame_rate(10)
      wait(600ms)
      step(tab, 1300ms)
      wait(1700ms)
    }
  }

  // Nothing has to move from here on, and frames are most of a test's time.
  tab.set_frame_rate(2)
  wait(600ms)
}
