const origin = Point {}

fn heap(count: Size) -> List<Point> { List.filled(count, origin) }

test "a foot picks up only the specks that are under its pad" {
  var dust = Dust([point(0.0, 16.0), point(0.0, 18.0), point(-12.0, 12.0), point(13.0, 13.0)])
  dust.pick_up(:front_left, origin)
  expect Foot.all.map(foot => dust.on_toes(foot)) == [0, 2, 0, 0]
  expect dust.on_glass == [point(0.0, 18.0), point(13.0, 13.0)]
}

test "full toes leave the rest on the glass" {
  var dust = Dust(heap(13))
  dust.pick_up(:back_left, origin)
  expect dust.on_toes(:back_left) == 10 and dust.on_glass.size == 3
}

test "a foot can't shed more than it carries" {
  var dust = Dust(heap(2))
  dust.pick_up(:back_right, origin)
  dust.shed(:back_right, point(100.0, 0.0), 3)
  expect dust.on_toes(:back_right) == 0 and dust.on_glass.size == 2
}

test "shed dust lies in the print, where the next foot finds all of it" {
  var dust = Dust(heap(10))
  dust.pick_up(:front_left, origin)
  dust.shed(:front_left, point(100.0, 0.0), 10)
  expect dust.after_planting(:back_left, point(100.0, 0.0)) == 10
  expect dust.after_planting(:back_left, origin) == 0
}

test "wherever a foot sheds, each speck lands under its pad and clear of the others" (
  x: i16,
  y: i16,
  count: Specks,
) {
  pad = point(F64(x) / 7.0, F64(y) / 7.0)
  var dust = Dust(heap(10))
  dust.pick_up(:front_left, origin)
  dust.shed(:front_left, pad, count)
  expect dust.on_glass.size == count
  for index, speck in dust.on_glass {
    expect speck.distance_to(pad) < 17.0
    expect dust.on_glass[..index].all(other => other.distance_to(speck) > 3.0)
  }
}
