import ./helpers { course_of, in_29, moves_of, play_at_random }
import ./rules/climb { Climb }
import ./rules/glass { Glass, Spot }
import ./rules/point { Point }

fn after_reload(course: Course, play: Play) -> Play {
  (reopened, back) = read(write(course, play) else "") else panic("nothing came back")
  expect reopened == course and back.start == course.start and back.moves == play.moves
  expect back.is_practice == play.is_practice and not back.is_sliding()
  expect back.watched_height == play.climb.body().y
  back
}

test "a climb comes back as it stood after each lift and each move, and ends as it would have" {
  set_time_limit(120s)
  course = course_of(each(Pane.all))
  (climbed, stood) = play_at_random(course.start, 1)
  var play = Play(course.start)
  for count, move in climbed.moves {
    expect (write(course, play) is none) == (count == 0)
    play.hold()
    if play.is_lifted() {
      just_lifted = copy play.climb
      play.sweep_to(move / 2)
      if play.is_lifted() {
        play = after_reload(course, play)
        expect play.climb == just_lifted and play.is_paused()
        play.sweep_to(move)
      }
    }

    play.release()
    if not play.climb.is_over() { play = after_reload(course, play) }
    expect play.climb == stood[count + 1]
  }

  expect play.climb.is_over() and not play.is_practice and write(course, play) is none
}

test "a practice comes back as a practice" {
  course = course_of(:first_light)
  var play = Play(course.start)
  play.jump_to(moves_of(in_29)[..28])
  back = after_reload(course, play)
  expect back.is_practice and back.climb == play.climb
}

// This is written out, since a later version of the page has to read it too.
const sample =
  `{"pane":"daily","day":"2027-02-28","moves":[99,7],"is_lifted":true,"is_practice":false}`

test "an unfinished climb has the pane of its own day, whichever that is" {
  day = each("2027-02-28", "0001-01-01", "9999-12-31")
  (course, play) = read(sample.replace("2027-02-28", day)) else panic("nothing came back")
  expect course.pane == :daily and "{course.day}" == day
  expect play.moves == [99, 7] and play.is_paused() and not play.is_practice
}

test "text that's cut short, or has a part that's wrong or missing, is no climb" {
  for size in 0..sample.size { expect read(sample.first_bytes(size)) is none }
  for (part, damaged) in [
    (sample, "null"),
    (sample, `{}`),
    ("daily", "weekly"),
    ("02-28", "02-30"),
    ("99", "200"),
    ("99", "-1"),
    ("99", "9.5"),
    ("[99,7]", "null"),
    (`,"is_practice":false`, ""),
    ("false", "null"),
  ] {
    expect read(sample.replace(part, damaged)) is none
  }
}

fn on_first_light(moves: [Move], is_lifted: Bool) -> Play? {
  day = course_of(:first_light).day
  read(json.encode(Unfinished { pane: :first_light, day, moves, is_lifted, is_practice: false }))?.1
}

test "moves that get to the top, go on past it or end in a fall are no unfinished climb" {
  (top, is_lifted) = (moves_of(in_29), each(false, true))
  expect on_first_light(top[..28], is_lifted) is not none
  for moves in [top, top + [0], List.filled(33, Move(99))] {
    expect on_first_light(moves, is_lifted) is none
  }

  expect (on_first_light([], is_lifted) is not none) == is_lifted
}

test "a foot can't come back in the air where lifting it would have slipped" {
  puddle = Spot { center: Point {}, radius: 300.0 }
  start = Climb(Glass { height: 500.0, droplets: [puddle] }, [], 50)
  expect Play.resumed(start, [0], false, false)?.climb.slips == 1
  expect Play.resumed(start, [0], true, false) is none
}
