// The replay that's open, if there is one. The climb that's being played waits meanwhile.
import ./replay { Replay }

pub var replay: Replay? = none
pub live is_open = @replay is not none

pub fn open(take opened: Replay) { @replay = opened }
pub fn close() { @replay = none }

pub fn go_to_move(move: Int) {
  if edit @replay is some(replay) { replay.go_to(move) }
}

pub fn play_or_pause() {
  if edit @replay is some(replay) { replay.play_or_pause() }
}

pub fn advance(ms: F64) {
  if edit @replay is some(replay) { replay.advance(ms) }
}
