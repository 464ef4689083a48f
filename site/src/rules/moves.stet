// A climb written down as its moves. Nothing in the rules is left to chance, so the same moves from
// the same start give the same climb again.
import ./climb { Climb, Swing, differs_only_in_stage }
import ./feet { Foot }
import ./grip { load }

// One lift, given by how far through its sweep the foot was when it was planted or slipped.
pub type Move = Swing

// A slip cuts this short, since only a lifted foot can be swept or planted.
fn make_move(edit climb: Climb, move: Move) {
  spec stood = old climb
  claim identical(moved(stood, move), some(climb)) and climb.stage is not :lifted(_)

  climb.lift()
  for notch in 0..move {
    invariant identical(swung(stood, notch), some(climb))

    climb.sweep()
  }

  climb.plant()
}

pub fn after_moves(start: Climb, moves: [Move]) -> Climb {
  claim identical(retraced(start, moves), some(result))
  claim start.stage is :lifted(_) or result.stage is not :lifted(_)

  var climb = copy start
  for count, move in moves {
    invariant identical(retraced(start, moves[..count]), some(climb))

    make_move(edit climb, move)
  }

  climb
}

// How a move ended. A slip has the first load that was too much, and the other three feet's grip.
pub type Ending = planted(foot: Foot, grip: Int) | slipped(foot: Foot, load: Int, support: Int)

pub fn endings(start: Climb, moves: [Move]) -> List<Ending> {
  var climb = copy start, found = List<Ending>()
  for move in moves { found.push(end_move(edit climb, move)) }
  found
}

fn end_move(edit climb: Climb, move: Move) -> Ending {
  spec before = old climb
  claim match result {
    :planted(foot, grip) =>
      foot == before.turn() and grip == climb.grip(foot) and climb.slips == before.slips
    :slipped(foot, too_much, support) => foot == before.turn()
      and support == before.support()
      and too_much == max(before.weight, support + 1)
      and climb.slips != before.slips
  }

  (foot, slips, support) = (climb.turn(), climb.slips, climb.support())
  first_red = if climb.safe_reach() is some(limit) { limit + 1 } else { 0 }
  make_move(edit climb, move)
  if climb.slips == slips { return :planted(foot, climb.grip(foot)) }
  :slipped(foot, load(climb.weight, first_red), support)
}

// The rest is only for the claims.

// The moves give this very climb, once any foot that's in the air has been swept as far.
pub spec fn leads_to(start: Climb, moves: [Move], climb: Climb) -> Bool {
  stood = retraced(start, moves) else return false
  if climb.stage is :lifted(swing) {
    identical(swung(stood, swing), some(climb))
      and lifted(stood) is some(up)
      and up.stage == :lifted(0)
      and differs_only_in_stage(up, climb)
  } else {
    identical(stood, climb)
  }
}

pub spec fn retraced(start: Climb, moves: [Move]) -> Climb? {
  if moves.is_empty() { return start }
  moved(try retraced(start, moves[..moves.size - 1]), moves[moves.size - 1])
}

spec fn moved(climb: Climb, move: Move) -> Climb? { planted(try swung(climb, move)) }

spec fn swung(climb: Climb, notches: Int) -> Climb? {
  if notches <= 0 { lifted(climb) } else { swept(try swung(climb, notches - 1)) }
}

// A claim can't call what edits a climb, so it calls these. To a proof, none is a call that never
// returns.
fn lifted(take climb: Climb) -> Climb? {
  climb.lift()
  climb
}

fn swept(take climb: Climb) -> Climb? {
  climb.sweep()
  climb
}

fn planted(take climb: Climb) -> Climb? {
  climb.plant()
  climb
}

pub proof fn slip_is_a_move(start: Climb, moves: [Move], before: Climb, swing: Int, after: Climb) {
  require leads_to(start, moves, before) and before.stage is :lifted(last) and last == swing
  require swing < 100 and identical(swept(before), some(after)) and after.stage is not :lifted(_)
  claim leads_to(start, moves + [swing + 1], after)

  prove retraced(start, moves) is some(stood) and identical(swung(stood, swing + 1), some(after))
}
