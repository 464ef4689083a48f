import time { Date }
import ./rules/panes { Pane }

test "the caption names a fixed pane, and dates a daily one" {
  day = Date.of(2027, 3, 1) else panic("not a date")
  (fixed, daily) = (Pane.misted.course(day), Pane.daily.course(day))
  expect caption(fixed, Play(fixed.start)) == "Just Misted  ·  0 steps  ·  ☆☆☆"
  expect caption(daily, Play(daily.start)) == "2027-03-01  ·  0 steps  ·  ☆☆☆"
}
