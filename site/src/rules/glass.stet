// The parts of a pane that stay where they are. Dust moves, so it has a module of its own.
import ./grip { Surface }
import ./point { Point, point }

pub const half_width = 240.0
pub const units_per_cm = 20.0

// A foot touches whatever is this close to its middle.
pub const pad_radius = 17.0

pub fn whole_cm(height: F64) -> Int { (height / units_per_cm).floor().to_int_clamped(0) }

pub data Spot { center: Point, radius: F64 }

// A pane's top is above where the gecko starts, and not so high that rounding could hide a slide.
pub type Height = F64 where 1.0 <= it <= 1e6

// The climb is over when the gecko's body gets to `height`.
pub data Glass { height: Height, droplets: List<Spot> = [], clean_patches: List<Spot> = [] }

// Water spreads under a pad that so much as touches it, but a clean patch only helps a foot whose
// middle is on it.
pub fn Glass.surface_at(self, place: Point) -> Surface {
  if @droplets.any(drop => drop.center.distance_to(place) < drop.radius + pad_radius) {
    :wet
  } else if @clean_patches.any(patch => patch.center.distance_to(place) < patch.radius) {
    :clean
  } else {
    :plain
  }
}

test "a droplet wets a pad that touches it, even on a clean patch" {
  pane = Glass {
    height: 500.0,
    droplets: [Spot { center: point(0.0, 0.0), radius: 10.0 }],
    clean_patches: [Spot { center: point(0.0, 0.0), radius: 40.0 }],
  }

  surfaces = [26.0, 28.0, 39.0, 41.0].map(x => pane.surface_at(point(x, 0.0)))
  expect surfaces == [:wet, :clean, :clean, :plain]
}
