import ../helpers { start_of }
import ./glass { Glass, Spot }
import ./stance { resting_place }

test "each move ends in a plant with its foot's grip, or a slip with the first load too many" {
  found = endings(start_of(:sandbars), List.filled(17, 99))
  expect found[5] == :planted(:front_left, 10)
  expect found[6] == :slipped(:back_right, 65, 64)
  expect found[16] == :slipped(:back_left, 73, 72)
}

test "a lift that slips at once has the gecko's weight for its load" {
  droplets =
    [Foot.front_left, :front_right].map(foot => Spot { center: resting_place(foot), radius: 5.0 })

  start = Climb(Glass { height: 500.0, droplets }, [], 60)
  expect endings(start, [0]) == [:slipped(:back_left, 60, 50)]
}

test "a fall is one move more than its steps" {
  climb = after_moves(start_of(:after_dinner), [99, 99, 99])
  expect climb.stage == :fallen and climb.steps() == 2
}
