// Where the browser saves the best climbs. Each has a key of its own, so that damage to one costs
// no other, and a daily climb that ends after its midnight can't take the place of today's.
import json
import storage
import time { Date }
import ./rules/best_climb { BestClimb }
import ./rules/panes { Course, Pane }
import ./rules/score { record_key }

fn key_of(pane: Pane, day: Date) -> Text { "climb/{record_key(pane, day)}" }

// A pane's best climb, whichever tab saves it. The pane and the day are read only once.
pub helper follow(pane: Pane, day: Date) {
  live saved = storage.slot(key_of(pane, day), BestClimb {})
  pub live climb = @saved.value
}

pub fn save_if_better(course: Course, climb: BestClimb) {
  claim before Storage.set { BestClimb.beats returned true }

  key = key_of(course.pane, course.day)
  older = json.try_decode<BestClimb>(Storage.get(:local, key) else "") else BestClimb {}
  if climb.beats(older, course) { _ = Storage.set(:local, key, json.encode(climb)) }
}

pub fn drop_days_before(today: Date) {
  for key in Storage.keys(:local) {
    (_, last_word) = key.cut_last(' ')
    day = Date.parse(last_word else continue) else continue
    if day < today and key == key_of(:daily, day) { _ = Storage.set(:local, key, none) }
  }
}
