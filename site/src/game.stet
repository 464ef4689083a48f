// The climb that's being played, and each way of changing it.
import ./calendar
import ./holder
import ./play { Play }
import ./records
import ./replay { Replay }
import ./rules/moves { Move }
import ./rules/panes { Course, Pane }
import ./sound { Cue }
import ./unfinished
import ./watching

var opening = climb_to_open()
pub var course = @opening.0
pub var play = @opening.1

pub fn is_current(pane: Pane) -> Bool { pane == @course.pane and not calendar.is_outdated(@course) }

fn climb_to_open() -> (Course, Play) { unfinished.find() else first_unclimbed() }

fn first_unclimbed() -> (Course, Play) {
  first = records.all.first_unclimbed(calendar.today).course(calendar.today)
  (first, Play(first.start))
}

// Call this when the climb has been played, and at no other time. Otherwise a tab that was only
// opened or left would take the place of the one that was played last.
fn remember() { unfinished.save(@course, @play) }

// Whatever replaces the climb ends with this, so that the next press lifts one of its feet.
fn hand_to_player() {
  holder.clear()
  watching.close()
  Window.focus("glass")
}

pub fn choose(pane: Pane) {
  if is_current(pane) and not @play.climb.is_over() { return }
  @course = pane.course(calendar.today)
  restart()
}

pub fn restart() {
  @play = Play(@course.start)
  remember()
  hand_to_player()
}

pub fn practice() {
  watched = watching.replay else return
  @play = watched.practice() else return
  @course = watched.course
  remember()
  hand_to_player()
}

pub fn take_back() {
  if not @play.is_practice or watching.is_open { return }
  @play.take_back()
  remember()
  hand_to_player()
}

// Gives what a reload would, in a page that has heard nothing since it was left. Unlike the others,
// this isn't playing, so it isn't remembered.
pub fn reopen() {
  calendar.read_again()
  records.read_again()
  (@course, @play) = climb_to_open()
  hand_to_player()
}

pub fn hold() {
  slips = @play.climb.slips
  @play.hold()
  if @play.is_lifted() { follow_up(:peel) } else if @play.climb.slips > slips { follow_up(:slip) }
}

pub fn release() {
  (foot, steps) = (@play.climb.turn(), @play.climb.steps())
  @play.release()
  if @play.climb.steps() > steps { follow_up(:plant(foot)) }
}

pub fn advance(ms: F64) {
  slips = @play.climb.slips
  @play.advance(ms)
  if @play.climb.slips > slips { follow_up(:slip) }
}

fn follow_up(cue: Cue) {
  // At the top this drops the unfinished climb, and comes first to leave the record its room.
  remember()
  sound.announce(cue, @play.climb)
  if @play.climb.stage == :arrived and not @play.is_practice {
    records.save(@course, @play, calendar.today)
  }
}

// Leaves any held foot waiting in the air.
pub fn interrupt() {
  holder.clear()
  @play.pause()
}

// Sets the climb aside for a replay of these moves.
pub fn watch(of: Course, moves: [Move], is_of_practice: Bool = false) {
  interrupt()
  watching.open(Replay(of, moves, is_of_practice: is_of_practice))
  Window.focus("play")
}
