// A finished climb that's being looked through, a move at a time.
import ./play { Play }
import ./rules/moves { Ending, Move, endings }
import ./rules/panes { Course }

// Each move is a rest and then a sweep, which takes as long whatever its reach.
const rest_ms = 400.0
const sweep_ms = 600.0

pub type Replay {
  pub readonly course: Course,
  pub readonly moves: List<Move>,
  pub readonly is_of_practice: Bool,
  // How many of the moves have been made.
  pub readonly move: Size = 0,
  pub readonly shown: Play,
  pub readonly is_playing: Bool = false,
  endings: List<Ending>,
  into_move_ms: F64 = 0.0,
}
  claim @move <= @moves.size and identical(@shown.start, @course.start)
  claim if @is_playing { @move < @moves.size }
  // Wherever it has stopped on the way, it shows the climb exactly as it stood after that move.
  claim @is_playing or @move == @moves.size or @shown.stands_after(@course.start, @moves[..@move])

pub fn Replay.new(
  take course: Course,
  take moves: List<Move>,
  is_of_practice: Bool = false,
) -> Replay {
  claim result.moves == moves and result.move == 0 and not result.is_playing

  Replay {
    shown: Play(course.start),
    endings: endings(course.start, moves),
    course,
    moves,
    is_of_practice,
  }
}

pub fn Replay.is_at_end(self) -> Bool { @move == @moves.size }

// Stops at this move, or at the end that it's beyond.
pub fn Replay.go_to(edit self, move: Int) {
  claim @move == (if move < 0 { 0 } else { min(move, @moves.size) }) and not @is_playing
  claim @moves == old @moves and @shown.stands_after(old @course.start, @moves[..@move])

  @move = move.clamp(0, @moves.size)
  @shown.jump_to(@moves[..@move])
  @is_playing = false
  @into_move_ms = 0.0
}

pub fn Replay.play_or_pause(edit self) {
  if @is_playing { return @go_to(@move) }
  if @is_at_end() { @go_to(0) }
  @is_playing = not @is_at_end()
}

pub fn Replay.advance(edit self, ms: F64) {
  claim @moves == old @moves
  claim old @is_playing or (@move == old @move and not @is_playing)

  @shown.advance(ms)
  @shown.linger()
  if not @is_playing { return }

  @into_move_ms += ms
  if @shown.is_sliding() { @into_move_ms = min(@into_move_ms, rest_ms) }
  if @into_move_ms <= rest_ms { return }
  move = @moves[@move]
  swept = min((@into_move_ms - rest_ms) / sweep_ms, 1.0)
  @shown.sweep_to((F64(move) * swept).to_int_clamped(0, move))

  // A foot that was left held would sweep on at its own pace.
  if swept == 1.0 { @shown.release() } else { @shown.pause() }
  if @shown.is_lifted() { return }
  @move += 1
  @into_move_ms = 0.0
  @is_playing = @move < @moves.size
}

pub fn Replay.practice(self) -> Play? {
  claim if result is some(play) {
    @move < @moves.size and play.is_practice and play.stands_after(@course.start, @moves[..@move])
  } else {
    @move == @moves.size
  }

  if @is_at_end() { return none }
  var play = copy @shown
  play.jump_to(@moves[..@move])
  play
}

pub fn Replay.line(self) -> Text {
  count = "Move {@move} of {@moves.size}"
  if @move == 0 { return "{count}: The start." }
  match @endings[@move - 1] {
    :planted(foot, grip) => "{count}: {foot.label} planted, grip {grip}."
    :slipped(foot, load, support) => "{count}: {foot.label} slipped, load {load}, grip {support}."
  }
}
