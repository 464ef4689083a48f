// For tests that climb by the rules alone, with no page.
import ./climb { Climb }
import ./glass { Glass, Height }
import ./grip { Weight }

pub fn bare(weight: Weight = 52, height: Height = 1000.0) -> Climb {
  Climb(Glass { height }, [], weight)
}

pub fn take_step(edit climb: Climb, notches: Int) {
  climb.lift()
  for _ in 0..notches { climb.sweep() }
  climb.plant()
}
