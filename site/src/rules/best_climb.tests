import ../helpers { course_of, dawdling, in_28, in_29, in_35, moves_of }

const course = course_of(:first_light)

fn climb_of(holds: [Int]) -> BestClimb { BestClimb { moves: moves_of(holds) } }

test "stars count first, then steps, and a tie leaves the older" {
  ranked = [in_28, in_29, dawdling(in_28), dawdling(in_29), in_35, dawdling(in_35)].map(
    holds => climb_of(holds)
  )
  expect ranked.map(climb => climb.score(course)?.stars) == [3, 3, 2, 2, 1, 1]
  for place, climb in ranked {
    for other_place, other in ranked { expect climb.beats(other, course) == (place < other_place) }
  }

  tied = climb_of(dawdling(in_29, after: 4))
  expect tied.score(course) == ranked[3].score(course) and not tied.beats(ranked[3], course)
}

test "moves that stop short, go on past the top or end in a fall count as no climb" {
  moves = climb_of(in_29).moves
  broken = BestClimb { moves: each(moves[..28].list(), moves + [0], List.filled(33, 99), []) }
  expect broken.score(course) is none and not broken.beats(BestClimb {}, course)
  expect climb_of(in_35).beats(broken, course)
}
