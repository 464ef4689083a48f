// A careful player that looks only one step ahead. Its climb shows that a pane can be done without
// a slip, and sets the pane's par.
import ./climb { Climb }
import ./grip { Reach, full_reach }

const most_steps = 200

// People can't let go on the very notch that they mean to, so the scout leaves itself this much
// room.
const margin = 6

// The reach that best trades height for grip, among those that the other three feet can carry.
pub fn best_reach(climb: Climb) -> Reach {
  limit = climb.safe_reach() else return 0
  arc = climb.arc()
  var best: Reach = 0, best_score = -1
  for reach in 0..=limit by 5 {
    if limit < full_reach and reach > limit - margin { break }
    score = reach + 5 * climb.grip_at(climb.turn(), arc.at(reach))
    if score > best_score { (best, best_score) = (reach, score) }
  }

  best
}

// How many steps the scout takes to the top, or none if it slips on the way.
pub fn steps_to_top(take climb: Climb) -> Size? {
  while climb.steps() < most_steps {
    reach = best_reach(climb)
    climb.lift()
    for _ in 0..reach { climb.sweep() }
    climb.plant()
    if climb.slips > 0 { return none }
    if climb.stage == :arrived { return climb.steps() }
  }

  none
}
