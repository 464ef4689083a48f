// The page's state: which pane is being climbed or watched, and what's holding the foot up.
import ./calendar
import ./play { Play }
import ./records
import ./replay { Replay }
import ./rules/grip { strength }
import ./rules/moves { Move }
import ./rules/panes { Course, Pane }
import ./sound
import ./unfinished
import ./watching

// Only the key, the mouse or the finger that lifted a foot can plant it.
pub type Holder = key | mouse | pointer(Int)

var opening = climb_to_open()
pub var course = @opening.0
pub var play = @opening.1
var holder: Holder? = none

pub fn is_current(pane: Pane) -> Bool { pane == @course.pane and not calendar.is_outdated(@course) }

fn climb_to_open() -> (Course, Play) { unfinished.find() else first_unclimbed() }

fn first_unclimbed() -> (Course, Play) {
  first = records.all.first_unclimbed(calendar.today).course(calendar.today)
  (first, Play(first.start))
}

// Gives what a reload would, in a page that has heard nothing since it was left.
pub fn reopen() {
  calendar.read_again()
  records.read_again()
  (@course, @play) = climb_to_open()
  @holder = none
  watching.close()
}

// Call this when the climb has been played, and at no other time. Otherwise a tab that was only
// opened or left would take the place of the one that was played last.
fn remember() { unfinished.save(@course, @play) }

pub fn choose(pane: Pane) {
  if is_current(pane) and not @play.climb.is_over() { return }
  @course = pane.course(calendar.today)
  restart()
}

pub fn restart() {
  @play = Play(@course.start)
  remember()
  @holder = none
  Window.focus("glass")
}

pub fn watch(of: Course, moves: [Move], is_of_practice: Bool = false) {
  interrupt()
  watching.open(Replay(of, moves, is_of_practice: is_of_practice))
  Window.focus("play")
}

pub fn practice() {
  watched = watching.replay else return
  @play = watched.practice() else return
  @course = watched.course
  remember()
  watching.close()
  Window.focus("glass")
}

pub fn is_held_by_touch() -> Bool { @holder is some(:pointer(_)) }

pub fn take_back() {
  if not @play.is_practice or watching.is_open { return }
  @play.take_back()
  remember()
  @holder = none
  Window.focus("glass")
}

pub fn press(by: Holder) {
  if @holder is not none or watching.is_open { return }
  @holder = by
  slips = @play.climb.slips
  @play.hold()
  if @play.climb.slips == slips and not @play.is_lifted() { return }

  remember()
  if @play.is_lifted() { sound.peel() } else { sound.slip() }
}

pub fn let_go(by: Holder) {
  if @holder != by { return }
  @holder = none
  (foot, steps) = (@play.climb.turn(), @play.climb.steps())
  @play.release()
  if @play.climb.steps() == steps { return }

  // At the top this drops the unfinished climb, and comes first to leave the record its room.
  remember()
  sound.plant(foot, @play.climb.hold(foot).surface, strength(@play.climb.grip(foot)))
  if @play.climb.stage == :arrived {
    sound.arrive()
    if not @play.is_practice { records.save(@course, @play, calendar.today) }
  }
}

pub fn interrupt() {
  @holder = none
  @play.pause()
}

pub fn lose(by: Holder) {
  if @holder == by { interrupt() }
}

pub fn advance(ms: F64) {
  slips = @play.climb.slips
  @play.advance(ms)
  if @play.climb.slips == slips { return }

  remember()
  sound.slip()
}

// A key that's let go in another window is never reported.
task pause_when_away {
  loop {
    await wait_until_away()
    interrupt()
  }
}

// A phone can hide a tab without taking its focus, which no test can do, so the claim stands in.
fn wait_until_away() {
  claim before Window.wait_for(events) { events.has("blur") and events.has("visibilitychange") }

  await Window.wait_for(["blur", "visibilitychange"])
}
