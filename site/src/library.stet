// Where the browser keeps the best climbs. Each has a key of its own, so that damage to one costs
// no other, and a daily climb that ends after its midnight can't take the place of today's.
import json
import time { Date }
import ./rules/kept { Kept }
import ./rules/panes { Course, Pane }
import ./rules/score { record_key }

pub fn key_of(pane: Pane, day: Date) -> Text { "climb/{record_key(pane, day)}" }

pub fn keep_if_best(course: Course, climb: Kept) {
  claim before Storage.set { Kept.beats returned true }

  key = key_of(course.pane, course.day)
  older = json.try_decode<Kept>(Storage.get(:local, key) else "") else Kept {}
  if climb.beats(older, course) { _ = Storage.set(:local, key, json.encode(climb)) }
}

pub fn drop_days_before(today: Date) {
  for key in Storage.keys(:local) {
    day = Date.parse(key.strip_prefix("climb/daily ") else continue) else continue
    if day < today { _ = Storage.set(:local, key, none) }
  }
}
