// Every screen that has buttons, for the tests that try them all.
import test_tabs { BrowserTab, css, role, wait }
import ./helpers {
  fall, glass, is_practice, practice_from, step, step_on_the_spot, steps, watch_best_climb,
}

pub table Screen    | is_dialog: Bool {
  climbing          | false
  pane_list         | true
  help              | true
  question          | true
  result            | false
  replay            | false
  practice_question | true
  practice          | false
  practice_result   | false
}

// A screen that's one press away from this one.
pub table neighbor_of(screen: Screen) -> Screen {
  :pane_list or :help or :question => :climbing
  :climbing or :result or :practice_question or :practice_result => :replay
  :replay or :practice             => :practice_result
}

// Goes there from wherever the tab is, given that First Light has a best climb. From the screen's
// neighbor, `is_by_key` leaves the pointer alone.
pub fn go_to(tab: BrowserTab, screen: Screen, is_by_key: Bool = false) {
  if has(tab, "dialog") or (has(tab, ".replay") and screen != :practice_question) {
    tab.press("escape")
  }

  match screen {
    :climbing => {}
    :pane_list => push(tab, "Panes", is_by_key)
    :help => push(tab, "How to play", is_by_key)
    :question => {
      make_long(tab)
      push(tab, "Start over", is_by_key)
    }
    :result => if not has(tab, ".outcome") {
      if is_practice(tab) { tab.click("Start over") }
      tab.set_frame_rate(10)
      fall(tab)
    }
    :replay => if has(tab, ".outcome") {
      push(tab, "Replay", is_by_key)
    } else {
      watch_best_climb(tab)
      tab.type("Move", "5")
    }
    :practice_question => {
      if not has(tab, ".replay") {
        make_long(tab)
        watch_best_climb(tab)
      }

      push(tab, "Practice from here", is_by_key)
    }
    :practice => if has(tab, ".outcome strong") {
      tab.press_in(glass, "backspace")
    } else {
      practice_from(tab, 5)
    }
    :practice_result => if not has(tab, ".outcome strong") {
      if steps(tab) != "28" { practice_from(tab, 28) }
      tab.set_frame_rate(10)
      wait(600ms)
      step(tab, 1300ms)
      wait(1700ms)
    }
  }

  // Nothing has to move from here on, and frames are most of a test's time.
  tab.set_frame_rate(2)
  wait(600ms)
}

// Makes the climb long enough to be asked about.
pub fn make_long(tab: BrowserTab) {
  if steps(tab) == "0" { step_on_the_spot(tab, 8) }
}

fn has(tab: BrowserTab, selector: Str) -> Bool { tab.count(css(selector)) > 0 }

fn push(tab: BrowserTab, name: Str, is_by_key: Bool) {
  button = role(:button, name)
  if is_by_key { tab.press_in(button, "enter") } else { tab.click(button) }
}
