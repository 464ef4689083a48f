// Each pane's best climb to the top, which is saved as its moves.
import json { Json }
import ./moves { Move, after_moves, retraced }
import ./panes { Course }
import ./score { Best, stars }

// The default has no moves, and so counts as no climb.
pub data BestClimb { moves: List<Move> = [] }
pub BestClimb is Json { is_saved = true }

// The stars and steps are worked out and not saved, so that damaged moves can't pass for a climb.
// It's none unless the last move gets to the top.
pub fn BestClimb.score(self, course: Course) -> Best? {
  claim retraced(course.start, @moves) is some(climb)
    and if climb.stage == :arrived and climb.steps() == @moves.size {
      result == some(Best { stars: stars(climb, course.par), steps: @moves.size })
    } else {
      result is none
    }

  climb = after_moves(course.start, @moves)
  if climb.stage != :arrived or climb.steps() != @moves.size { return none }
  Best { stars: stars(climb, course.par), steps: climb.steps() }
}

pub fn BestClimb.beats(self, older: BestClimb, course: Course) -> Bool {
  claim result == match (@score(course), older.score(course)) {
    (none, _) => false
    (some(_), none) => true
    (some(a), some(b)) => a.stars > b.stars or (a.stars == b.stars and a.steps < b.steps)
  }

  mine = @score(course) else return false
  theirs = older.score(course) else return true
  if mine.stars == theirs.stars { mine.steps < theirs.steps } else { mine.stars > theirs.stars }
}
