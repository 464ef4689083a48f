// Scatters dust, droplets and clean patches over a pane. The same recipe always gives the same
// pane.
import math { tau }
import random { Rng }
import ./climb { Climb }
import ./glass { Glass, Height, Spot, half_width }
import ./grip { Weight }
import ./point { Point, point, polar }

// The gecko starts on bare glass below this height.
const lowest_mark = 120.0

// A drift is a round cloud of dust, and a band crosses the whole pane. A trickle is a line of
// droplets.
pub data Recipe {
  seed: Int,
  height: Height,
  weight: Weight,
  patches: Size = 0,
  drifts: Size = 0,
  bands: Size = 0,
  droplets: Size = 0,
  trickles: Size = 0,
}

pub fn Recipe.begin(self) -> Climb {
  var rng = random.new(@seed), glass = Glass { height: @height }, specks = List<Point>()
  for center in spread(edit rng, @patches, @height) {
    add_apart(edit glass.clean_patches, Spot { center, radius: between(edit rng, 28.0, 42.0) })
  }

  for center in spread(edit rng, @droplets, @height) {
    add_apart(edit glass.droplets, Spot { center, radius: between(edit rng, 7.0, 17.0) })
  }

  for top in spread(edit rng, @trickles, @height) {
    add_trickle(edit rng, edit glass.droplets, top)
  }

  for center in spread(edit rng, @drifts, @height) { specks.append(drift(edit rng, center)) }
  for center in spread(edit rng, @bands, @height) { specks.append(band(edit rng, center.y)) }

  glass.droplets.retain(drop => is_on_pane(drop.center))
  specks.retain(speck => is_on_pane(speck) and not is_inside(speck, glass.clean_patches))
  specks.retain(speck => not is_inside(speck, glass.droplets))
  Climb(glass, specks, @weight)
}

fn is_on_pane(place: Point) -> Bool { place.y > lowest_mark and place.x.abs() < half_width - 8.0 }

fn is_inside(place: Point, spots: [Spot]) -> Bool {
  spots.any(spot => spot.center.distance_to(place) < spot.radius)
}

fn between(edit rng: Rng, low: F64, high: F64) -> F64 { low + (high - low) * rng.float() }

// Each place has its own slice of the pane's height, and the golden ratio steps them across its
// width, so that no route up is left bare and none is buried.
fn spread(edit rng: Rng, count: Size, height: F64) -> List<Point> {
  var places = List<Point>(), across = rng.float()
  for slice in 0..count {
    across = (across + 0.618 + between(edit rng, -0.08, 0.08)).floor_mod(1.0)
    up = (F64(slice) + between(edit rng, 0.15, 0.85)) / F64(count)
    places.push(point((across * 2.0 - 1.0) * (half_width - 42.0), 170.0 + up * (height - 110.0)))
  }

  places
}

fn add_apart(edit spots: List<Spot>, spot: Spot) {
  if spots.all(other => other.center.distance_to(spot.center) > other.radius + spot.radius + 2.0) {
    spots.push(spot)
  }
}

// The beads get bigger toward the bottom, where the water gathered.
fn add_trickle(edit rng: Rng, edit droplets: List<Spot>, top: Point) {
  var center = top
  for radius in [4.0, 5.0, 6.5, 12.0] {
    center += point(between(edit rng, -5.0, 5.0), -radius - 11.0)
    add_apart(edit droplets, Spot { center, radius })
  }
}

fn drift(edit rng: Rng, center: Point) -> List<Point> {
  radius = between(edit rng, 32.0, 52.0)
  count = (radius * radius / 30.0).to_int_clamped(0, 200)
  List.filled_by(count, _ => center + polar(rng.float() * tau, radius * rng.float().pow(0.6)))
}

fn band(edit rng: Rng, height: F64) -> List<Point> {
  (phase, slope) = (rng.float() * tau, between(edit rng, -0.18, 0.18))
  List.filled_by(290, _ => {
    x = between(edit rng, -half_width, half_width)
    middle = height + slope * x + 14.0 * (phase + x / 60.0).sin()
    point(x, middle + (rng.float() - rng.float()) * 42.0)
  })
}
