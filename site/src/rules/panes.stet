// The panes that can be climbed: six that never change, and one for each day.
import time { Date }
import ./climb { Climb }
import ./marks { Recipe }
import ./scout

pub table Pane | title: Str        | blurb: Str {
  first_light  | "First Light"     | "A few drifts of dust, with room to step around."
  misted       | "Just Misted"     | "Droplets barely grip. Keep to one wet foot at a time."
  sandbars     | "Sandbars"        | "Step up close to each band of dust, then stretch."
  downpour     | "Downpour"        | "Water everywhere. At least it rinses the toes."
  after_dinner | "After Dinner"    | "A full belly is a heavy load. Find the clean patches."
  long_way_up  | "The Long Way Up" | "The tallest pane, and nobody has wiped it for weeks."
  daily        | "Today’s Pane"    | "The same for everyone, and new tomorrow."
}

pub fn Pane.next(self) -> Pane? { Pane.all.get(Int(self) + 1) }

// The fixed panes' seeds were picked by how often a scout with shaky timing got up them.
fn Pane.recipe(self, daily_seed: Int) -> Recipe {
  (seed, height, weight, patches, drifts, bands, droplets, trickles) = match self {
    :first_light => (9, 700.0, 48, 8, 9, 0, 0, 0)
    :misted => (8, 900.0, 48, 10, 2, 0, 18, 3)
    :sandbars => (2, 1000.0, 50, 10, 6, 3, 4, 0)
    :downpour => (12, 1100.0, 50, 14, 4, 0, 26, 9)
    :after_dinner => (7, 1200.0, 64, 34, 11, 0, 10, 2)
    :long_way_up => (11, 1600.0, 54, 22, 17, 3, 24, 6)
    :daily => (daily_seed, 1200.0, 50, 15, 10, 1, 16, 4)
  }

  Recipe { seed, height, weight, patches, drifts, bands, droplets, trickles }
}

// A pane that's ready to climb. `par` is the most steps that earn a star.
pub data Course { pane: Pane, day: Date, start: Climb, par: Size }

// About four daily panes in five can be climbed without a slip by the scout, and the first of those
// is the one that's offered.
pub fn Pane.course(self, day: Date) -> Course {
  claim result.pane == self and result.day == day

  for attempt in 0..100 {
    start = @recipe(Int(day.day_number()) * 1000 + attempt).begin()
    if scout.steps_to_top(start) is some(steps) {
      return Course { pane: self, day, start, par: steps + steps / 8 }
    }
  }

  panic("the scout can't climb {@title}")
}
