// Start over and Practice from here throw the climb away, so they ask first if it's a long one.
import ./dialogs
import ./game
import ./watching

// From this many steps on, the player is asked before an unfinished climb is thrown away.
const steps_worth_keeping = 8

fn is_worth_keeping() -> Bool {
  not game.play.climb.is_over() and game.play.climb.steps() >= steps_worth_keeping
}

pub fn start_over() {
  if is_worth_keeping() { dialogs.show(:start_over) } else { game.restart() }
}

pub fn practice() {
  replay = watching.replay else return
  if replay.is_at_end() { return }
  if is_worth_keeping() {
    // The replay mustn't play on while the question is open.
    watching.go_to_move(replay.move)
    return dialogs.show(:practice)
  }

  game.practice()
}

pub fn keep_climbing() {
  watching.close()
  dialogs.close()
}
