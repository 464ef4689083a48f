import time { Date }
import ./helpers { course_of, in_28, moves_of }
import ./rules/panes { Pane }
import ./rules/stepping { bare, take_step }

test "the caption names a fixed pane, and dates a daily one" {
  day = Date.of(2027, 3, 1) else panic("not a date")
  (fixed, daily) = (Pane.misted.course(day), Pane.daily.course(day))
  expect caption(fixed, Play(fixed.start)) == "Just Misted  ·  0 steps  ·  ☆☆☆"
  expect caption(daily, Play(daily.start)) == "2027-03-01  ·  0 steps  ·  ☆☆☆"
}

test "the caption has the steps and the stars of a finished climb" {
  day = Date.of(2027, 3, 1) else panic("not a date")
  var climb = bare(weight: 50, height: 30.0)
  while not climb.is_over() { take_step(edit climb, 100) }

  course = Course { ..Pane.misted.course(day), par: 1 }
  expect caption(course, Play(climb)) == "Just Misted  ·  2 steps  ·  ★★☆"
}

test "a practice's caption says so in place of stars" {
  course = course_of(:first_light)
  var play = Play(course.start)
  play.jump_to(moves_of(in_28))
  expect caption(course, play) == "First Light  ·  28 steps  ·  Practice"
}
