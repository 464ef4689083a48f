import ./helpers { course_of, play_at_random }
import ./rules/panes { Pane }

// These end in a fall.
fn strides_on_sandbars() -> Replay { Replay(course_of(:sandbars), List.filled(17, 99)) }

fn advance_for(edit replay: Replay, ms: Int) {
  for _ in 0..ms / 20 { replay.advance(20.0) }
}

test "any move can be chosen, in any order, and shows the climb as it stood then" {
  course = course_of(each(Pane.all))
  (play, stood) = play_at_random(course.start, 7)
  var replay = Replay(course, play.moves)
  for turn in 0..100 {
    move = turn * 37 % stood.size
    replay.go_to(move)
    advance_for(edit replay, 100)
    expect replay.move == move and replay.shown.climb == stood[move]
  }
}

test "playing passes through the climb as it stood after each move, at any frame rate" {
  (course, frame_ms) = (course_of(each(Pane.all)), each(7.0, 100.0))
  (play, stood) = play_at_random(course.start, 8)
  var replay = Replay(course, play.moves), seen = Set.of([0])
  replay.play_or_pause()
  while replay.is_playing {
    replay.advance(frame_ms)
    seen.add(replay.move)
    expect replay.shown.is_lifted() or replay.shown.climb == stood[replay.move]
  }

  expect seen.size == stood.size and replay.shown.climb == play.climb
}

test "a move takes a second, in which its foot sweeps out to where it was planted" {
  var replay = Replay(course_of(:first_light), [80, 0, 40]), seen = List<(Int, Int)>()
  replay.play_or_pause()
  for ms in [400, 300, 280, 20, 1000, 700, 300] {
    advance_for(edit replay, ms)
    seen.push((replay.move, replay.shown.climb.reach()))
  }

  expect seen == [(0, 0), (0, 40), (0, 77), (1, 0), (2, 0), (2, 20), (3, 0)]
  expect not replay.is_playing
}

test "pausing in mid-move goes back to the move that the line gives" {
  var replay = strides_on_sandbars()
  replay.go_to(5)
  before = copy replay.shown.climb
  replay.play_or_pause()
  advance_for(edit replay, 700)
  expect replay.shown.is_lifted()
  replay.play_or_pause()
  advance_for(edit replay, 2000)
  expect replay.move == 5 and replay.shown.climb == before
}

test "nothing goes past either end" {
  var replay = strides_on_sandbars()
  replay.go_to(-1)
  expect replay.line() == "Move 0 of 17: The start."
  replay.go_to(18)
  expect replay.line() == "Move 17 of 17: Back left slipped, load 73, grip 72."
}

test "at the end the view stays close, and the gecko stays in it" {
  var replay = strides_on_sandbars()
  replay.go_to(17)
  pads = replay.shown.pads()
  expect (replay.shown.watched_height - replay.shown.climb.body().y).abs() <= 30.001
  advance_for(edit replay, 5000)
  expect replay.shown.overview() == 0.0 and replay.shown.pads() == pads
}

test "practice takes over at any move but the last, even while the next is being played" {
  course = course_of(each(Pane.all))
  (play, stood) = play_at_random(course.start, 9)
  var replay = Replay(course, play.moves)
  for move, climb in stood[..stood.size - 1] {
    replay.go_to(move)
    replay.play_or_pause()
    advance_for(edit replay, 500)
    if replay.move != move { continue }
    practice = replay.practice() else panic("it was refused")
    expect practice.climb == climb and practice.moves == play.moves[..move] and practice.is_practice
  }

  replay.go_to(play.moves.size)
  expect replay.practice() is none
}
