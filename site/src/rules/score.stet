// Stars for a climb, and the best that the player has done on each pane.
import json { Json }
import time { Date }
import ./climb { Climb }
import ./panes { Course, Pane }

pub type Stars = Int where 0 <= it <= 3

pub type Goal = top | no_slips | par

// No goal counts unless the gecko got to the top.
pub fn Goal.is_met(self, climb: Climb, par: Size) -> Bool {
  climb.stage == :arrived and match self {
    :top => true
    :no_slips => climb.slips == 0
    :par => climb.steps() <= par
  }
}

pub fn stars(climb: Climb, par: Size) -> Stars {
  claim (result == 0) == (climb.stage != :arrived)
  claim (result == 3) == (climb.stage == :arrived and climb.slips == 0 and climb.steps() <= par)
  claim (result == 1) == (climb.stage == :arrived and climb.slips > 0 and climb.steps() > par)

  Goal.all.count(goal => goal.is_met(climb, par))
}

// The stars and the steps may come from different climbs.
pub data Best { stars: Stars, steps: Size }
Best is Json

pub data Records { bests: Map<Text, Best> = Map() }
pub Records is Json

// Each day's pane has a record of its own.
pub fn record_key(pane: Pane, day: Date) -> Text {
  if pane == :daily { "daily {day}" } else { pane.name }
}

// A climb counts for the pane and the day that it began on, however late it ends.
pub fn Records.add_climb(edit self, course: Course, climb: Climb) {
  spec before = old self
  spec climbed = Best { stars: stars(climb, course.par), steps: climb.steps() }
  claim if climb.stage == :arrived {
    @best(course.pane, course.day) is some(best)
      and is_best_of(best, before.best(course.pane, course.day), climbed)
  } else {
    identical(self, before)
  }

  claim every pane: Pane {
    every day: Date {
      is_same_pane = pane == course.pane and (pane != :daily or day == course.day)
      is_same_pane or @best(pane, day) == before.best(pane, day)
    }
  }

  if climb.stage != :arrived { return }
  @add(record_key(course.pane, course.day), Best {
    stars: stars(climb, course.par),
    steps: climb.steps(),
  })
}

// Each figure is the better of the two, so it's one that some climb really got.
spec fn is_best_of(best: Best, earlier: Best?, climbed: Best) -> Bool {
  record = earlier else return best == climbed
  best.stars == (if climbed.stars > record.stars { climbed.stars } else { record.stars })
    and best.steps == (if climbed.steps < record.steps { climbed.steps } else { record.steps })
}

fn Records.add(edit self, key: Str, climbed: Best) {
  // No climb, however poor, costs the player anything that they had earned.
  claim @bests.get(key) is some(best) and is_best_of(best, (old @bests).get(key), climbed)
  claim every name: Text { name == key or @bests.get(name) == (old @bests).get(name) }

  best = @bests.get(key) else climbed
  @bests[key] = Best {
    stars: max(best.stars, climbed.stars),
    steps: min(best.steps, climbed.steps),
  }
}

pub fn Records.best(self, pane: Pane, day: Date) -> Best? { @bests.get(record_key(pane, day)) }

pub fn Records.first_unclimbed(self, day: Date) -> Pane {
  Pane.all.first_where(pane => @best(pane, day) is none) else :daily
}
