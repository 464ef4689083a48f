// A climb written down as its moves. Nothing in the rules is left to chance, so the same moves from
// the same start give the same climb again.
import ./climb { Climb, Swing }
import ./feet { Foot }
import ./grip { load }

// One lift, given by how far through its sweep the foot was when it was planted or slipped.
pub type Move = Swing

// A slip cuts this short, since only a lifted foot can be swept or planted.
fn make_move(edit climb: Climb, move: Move) {
  climb.lift()
  for _ in 0..move { climb.sweep() }
  climb.plant()
}

pub fn after_moves(start: Climb, moves: [Move]) -> Climb {
  var climb = copy start
  for move in moves { make_move(edit climb, move) }
  climb
}

// How a move ended. A slip has the first load that was too much, and the other three feet's grip.
pub type Ending = planted(foot: Foot, grip: Int) | slipped(foot: Foot, load: Int, support: Int)

pub fn endings(start: Climb, moves: [Move]) -> List<Ending> {
  var climb = copy start, found = List<Ending>()
  for move in moves { found.push(end_move(edit climb, move)) }
  found
}

fn end_move(edit climb: Climb, move: Move) -> Ending {
  (foot, slips, support) = (climb.turn(), climb.slips, climb.support())
  first_red = if climb.safe_reach() is some(limit) { limit + 1 } else { 0 }
  make_move(edit climb, move)
  if climb.slips == slips { return :planted(foot, climb.grip(foot)) }
  :slipped(foot, load(climb.weight, first_red), support)
}
