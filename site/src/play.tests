import ./helpers { play_at_random, start_of }
import ./rules/moves { after_moves }
import ./rules/panes { Pane }
import ./rules/stepping { bare }

test "a foot sweeps as far in the same time, whatever the frame rate" {
  frames = each(1, 3, 50)
  var play = Play(bare())
  play.hold()
  for _ in 0..frames { play.advance(750.0 / F64(frames)) }
  expect play.climb.reach() == 51
}

test "a quick tap is a step on the spot" {
  var play = Play(bare())
  before = play.pads()
  play.hold()
  play.advance(140.0)
  play.release()
  expect play.climb.steps() == 1 and play.pads() == before
}

test "one long frame can't skip over the top of a sweep that would slip" {
  // Three feet grip 90, and only a full reach pulls 91.
  var play = Play(bare(weight: 61))
  play.hold()
  play.advance(1500.0)
  expect play.climb.slips == 1
}

test "a paused foot stays in the air until it's held and let go again" {
  var play = Play(bare())
  play.hold()
  play.advance(390.0)
  play.pause()
  play.advance(5000.0)
  play.release()
  expect play.is_paused() and play.climb.reach() == 21
  play.hold()
  play.advance(270.0)
  expect play.climb.reach() == 32
  play.release()
  expect play.climb.steps() == 1 and not play.is_lifted()
}

test "nothing can be lifted during a slide, and the hold that slipped plants nothing" {
  var play = Play(bare(weight: 90))
  play.hold()
  play.advance(300.0)
  play.release()
  play.hold()
  expect play.is_sliding() and not play.is_lifted() and play.climb.steps() == 1
  play.advance(700.0)
  play.hold()
  expect play.is_lifted()
}

test "a move is noted where its foot was planted or slipped, on the way out or back, and on any round" {
  var play = Play(bare())
  for held_ms in [100.0, 750.0, 1950.0, 3150.0] {
    play.hold()
    play.advance(held_ms)
    play.release()
  }

  var heavy = Play(bare(weight: 64))
  heavy.hold()
  heavy.advance(1350.0)
  expect play.moves == [0, 51, 151, 51] and heavy.moves == [90]
}

test "a climb's moves give it again as it stood after each, down to each speck" {
  (pane, seed) = (each(Pane.all), each(0..3))
  (play, stood) = play_at_random(start_of(pane), seed)
  expect stood.size == play.moves.size + 1
  for count, climb in stood { expect after_moves(play.start, play.moves[..count]) == climb }
}

test "taking back passes through the climb as it stood after each move, as far as the start" {
  (climbed, stood) = play_at_random(start_of(each(Pane.all)), 4)
  var play = Play(climbed.start)
  play.jump_to(climbed.moves)
  for climb in reverse stood {
    expect play.climb == climb

    // A lift that's taken back leaves none of its specks on the glass.
    play.hold()
    if not climb.is_over() { play.take_back() }
    expect play.climb == climb and not play.is_sliding()
    play.take_back()
  }

  expect play.climb == stood[0] and play.moves.is_empty() and play.is_practice
}

test "an ordinary climb can't be taken back" {
  var (play, _) = play_at_random(start_of(:first_light), 4)
  before = copy play
  play.take_back()
  expect play == before
}
