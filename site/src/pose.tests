import ./rules/stance { resting_place }

test "a gecko at rest is upright, with its elbows back and its knees forward" {
  pose = Pose(Foot.all.map(resting_place), 0.0)
  expect pose.joint(snout).place.distance_to(point(0.0, snout)) < 3.0
  for foot in Foot.all {
    leg = pose.leg(foot)
    expect leg.pad == resting_place(foot)
    expect (leg.elbow.y < leg.socket.y) == foot.is_front
  }
}

test "the head leans away from a front foot that reaches past it" {
  var pads = Foot.all.map(resting_place)
  pads[Int(Foot.front_left)] += point(12.0, 74.0)
  expect Pose(pads, 0.0).joint(snout).place.x > 15.0
}

test "the body stays between its feet when both on one side are ahead" {
  pose =
    Pose([point(-46.0, -26.0), point(-46.0, 112.0), point(46.0, -106.0), point(46.0, 32.0)], 0.0)
  expect pose.joint(shoulders).place.x.abs() < 8.0 and pose.joint(hips).place.x.abs() < 8.0
}
