// The climb that the page shows: a replay's while one is open, and otherwise the game's.
import ./game
import ./watching

pub live play = if watching.replay is some(replay) { replay.shown } else { game.play }
pub live course = if watching.replay is some(replay) { replay.course } else { game.course }
pub live is_practice = watching.replay?.is_of_practice else game.play.is_practice

pub fn advance(ms: F64) {
  if watching.is_open { watching.advance(ms) } else { game.advance(ms) }
}
