// The page's state: which pane is being climbed, and what's holding the foot up.
import locale
import storage
import time { Date }
import ./play { Play }
import ./rules/panes { Pane }
import ./rules/score { Best, Records }

// Only the finger or the key that lifted a foot can plant it.
pub type Holder = key | pointer(Int)

live saved = storage.slot("records", Records {})
pub live records = @saved.value

pub var course = @records.first_unclimbed(today()).course(today())
pub var play = Play(@course.start)
var holder: Holder? = none

pub fn today() -> Date { locale.local_date(Clock.now()) else time.date(Clock.now()) }

pub fn choose(pane: Pane) {
  @course = pane.course(today())
  restart()
}

pub fn restart() {
  @play = Play(@course.start)
  @holder = none
  Window.focus("glass")
}

pub fn press(by: Holder) {
  if @holder is not none { return }
  @holder = by
  @play.hold()
}

pub fn let_go(by: Holder) {
  if @holder != by { return }
  @holder = none
  was_over = @play.climb.is_over()
  @play.release()
  if @play.climb.stage == :arrived and not was_over { save_record() }
}

fn save_record() {
  name = score.record_key(@course.pane, @course.day)
  climbed = Best { stars: score.stars(@play.climb, @course.par), steps: @play.climb.steps() }
  @saved.change(it => it.add(name, climbed))
}

pub fn interrupt() {
  @holder = none
  @play.pause()
}

pub fn lose(by: Holder) {
  if @holder == by { interrupt() }
}

pub fn advance(ms: F64) { @play.advance(ms) }

// A key that's let go in another window is never reported.
task pause_when_away {
  loop {
    await Window.wait_for(["blur", "visibilitychange"])
    interrupt()
  }
}
