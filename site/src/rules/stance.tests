import ./feet { foot_after }
import ./glass { pad_radius }

fn resting() -> List<Point> { Foot.all.map(resting_place) }

// Takes these steps over and over, and gives the stance after each.
fn walk(reaches: [Reach], steps: Size) -> List<List<Point>> {
  var places = resting(), stances = List<List<Point>>()
  for step in 0..steps {
    foot = foot_after(step)
    arc = arc_from(places[Int(foot)], foot, body_between(places))
    places[Int(foot)] = arc.at(reaches[step % reaches.size])
    stances.push(places)
  }

  stances
}

fn body_after(reaches: [Reach], steps: Size) -> Point {
  body_between(walk(reaches, steps)[steps - 1])
}

test "an arc runs from the foot to a place ahead of it, and bows outward" {
  arc = arc_from(point(58.0, 72.0), :front_right, Point {})
  expect arc.at(0) == point(58.0, 72.0) and arc.at(100) == point(46.0, 146.0)
  expect arc.at(50).x > 70.0
}

test "short steps on one side steer the gecko that way" {
  expect body_after([60, 60, 100, 100], 16).x < -40.0
  expect body_after([100, 100, 60, 60], 16).x > 40.0
}

test "a foot that never moves holds the body back" {
  expect body_after([0, 100, 100, 100], 40).y == 48.0
}

test "feet stay on the pane and near the body, which never backs down" (
  first: Reach,
  more: List<Reach>,
) {
  var height = 0.0
  for places in walk([first] + more, 120) {
    body = body_between(places)
    expect body.y >= height - 1e-9
    height = body.y
    for foot in Foot.all {
      expect places[Int(foot)].x.abs() + pad_radius < half_width
      expect places[Int(foot)].distance_to(body + resting_place(foot)) < 85.0
    }
  }
}

test "a run of tiny steps doesn't push a foot out wide" {
  for places in walk([26, 4, 6, 7], 120) {
    body = body_between(places)
    expect Foot.all.all(foot => (places[Int(foot)].x - body.x).abs() < 110.0)
  }
}
