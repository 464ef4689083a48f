// Where the browser saves each pane's most stars and fewest steps.
import storage
import time { Date }
import ./best_climbs
import ./play { Play }
import ./rules/best_climb { BestClimb }
import ./rules/panes { Course }
import ./rules/score { Records }

live saved = storage.slot("records", Records {})
pub live all = @saved.value

pub fn read_again() { @saved.read_again() }

// Saves all that a climb to the top has earned, both as a record and as a best climb.
pub fn save(course: Course, finished: Play, today: Date) {
  proved require not finished.is_practice

  @saved.change(it => it.add_climb(course, finished.climb))
  best_climbs.save_if_better(course, BestClimb { moves: finished.moves })
  best_climbs.drop_days_before(today)
}
