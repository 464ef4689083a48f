// The one unfinished climb that the browser saves, so that the page can open where it was left.
import json { Json }
import time { Date }
import ./play { Play, resumes }
import ./rules/climb { differs_only_in_stage }
import ./rules/moves { Move }
import ./rules/panes { Course, Pane }

const key = "unfinished"

// No field has a default, so that a practice that has lost its mark can't pass for a real climb.
data Unfinished { pane: Pane, day: Date, moves: List<Move>, is_lifted: Bool, is_practice: Bool }
Unfinished is Json { is_saved = true }

// This takes the place of the unfinished climb that any tab has saved.
pub fn save(course: Course, play: Play) {
  // No record or best climb has this key.
  claim before Storage.set(_, written, _) { written == "unfinished" }

  // If the browser refuses, what it has from earlier would undo the steps since.
  if not Storage.set(:local, key, write(course, play)) { _ = Storage.set(:local, key, none) }
}

pub fn saved_text() -> Text? { Storage.get(:local, key) }
pub fn find() -> (Course, Play)? { read(try saved_text()) }

// It's none if there's nothing to come back to.
fn write(course: Course, play: Play) -> Text? {
  claim (result is none) == match play.climb.stage {
    :standing => play.moves.is_empty()
    :lifted(_) => false
    :arrived | :fallen => true
  }

  if not play.is_under_way() { return none }
  json.encode(Unfinished {
    pane: course.pane,
    day: course.day,
    moves: play.moves,
    is_lifted: play.is_lifted(),
    is_practice: play.is_practice,
  })
}

fn read(text: Str) -> (Course, Play)? {
  saved = try json.try_decode<Unfinished>(text)
  course = saved.pane.course(saved.day)
  play = try Play.resumed(course.start, saved.moves, saved.is_lifted, saved.is_practice)
  (course, play)
}

// Whatever is written reads back as the same climb on the same pane, down to each speck, step and
// slip. Only a lifted foot differs, by waiting at the start of its arc.
pub proof fn comes_back(course: Course, play: Play, text: Text) {
  require identical(course, course.pane.course(course.day)) and identical(play.start, course.start)
  require write(course, play) == some(text)
  claim if read(text) returns found {
    found is some((reopened, back))
      and identical(reopened, course)
      and differs_only_in_stage(play.climb, back.climb)
      and back.climb.stage == (if play.is_lifted() { :lifted(0) } else { :standing })
      and back.is_paused() == play.is_lifted()
      and back.moves == play.moves
      and back.is_practice == play.is_practice
  }

  resumes(play)
}
