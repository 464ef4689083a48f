// The page's state: which pane is being climbed, and what's holding the foot up.
import locale
import time { Date }
import ./play { Play }
import ./rules/panes { Pane }

// Only the finger or the key that lifted a foot can plant it.
pub type Holder = key | pointer(Int)

pub var course = Pane.first_light.course(today())
pub var play = Play(@course.start)
var holder: Holder? = none

pub fn today() -> Date { locale.local_date(Clock.now()) else time.date(Clock.now()) }

pub fn press(by: Holder) {
  if @holder is not none { return }
  @holder = by
  @play.hold()
}

pub fn let_go(by: Holder) {
  if @holder != by { return }
  @holder = none
  @play.release()
}

pub fn interrupt() {
  @holder = none
  @play.pause()
}

pub fn lose(by: Holder) {
  if @holder == by { interrupt() }
}

pub fn advance(ms: F64) { @play.advance(ms) }

// A key that's let go in another window is never reported.
task pause_when_away {
  loop {
    await Window.wait_for(["blur", "visibilitychange"])
    interrupt()
  }
}
