import ./rules/glass { Glass }
import ./rules/grip { Weight }

fn bare(weight: Weight = 50) -> Play { Play(Climb(Glass { height: 500.0 }, [], weight)) }

test "a foot sweeps as far in the same time, whatever the frame rate" {
  frames = each(1, 3, 50)
  var play = bare()
  play.hold()
  for _ in 0..frames { play.advance(750.0 / F64(frames)) }
  expect play.climb.reach() == 51
}

test "a quick tap is a step on the spot" {
  var play = bare()
  before = play.pads()
  play.hold()
  play.advance(140.0)
  play.release()
  expect play.climb.steps() == 1 and play.pads() == before
}

test "one long frame can't skip over the top of a sweep that would slip" {
  // Three feet grip 90, and only a full reach pulls 91.
  var play = bare(weight: 61)
  play.hold()
  play.advance(1500.0)
  expect play.climb.slips == 1
}

test "a paused foot stays in the air until it's held and let go again" {
  var play = bare()
  play.hold()
  play.advance(390.0)
  play.pause()
  play.advance(5000.0)
  play.release()
  expect play.is_paused() and play.climb.reach() == 21
  play.hold()
  play.advance(270.0)
  expect play.climb.reach() == 32
  play.release()
  expect play.climb.steps() == 1 and not play.is_lifted()
}

test "nothing can be lifted during a slide, and the hold that slipped plants nothing" {
  var play = bare(weight: 90)
  play.hold()
  play.advance(300.0)
  play.release()
  play.hold()
  expect play.is_sliding() and not play.is_lifted() and play.climb.steps() == 1
  play.advance(700.0)
  play.hold()
  expect play.is_lifted()
}
