import ./stepping { bare, take_step }

const monday = Date.of(2027, 3, 1) else panic("not a date")
const tuesday = Date.of(2027, 3, 2) else panic("not a date")

// Three feet can carry a weight of 61 to any reach but a full one.
fn climb_after(slips: Int) -> Climb {
  var climb = bare(weight: 61, height: 100.0)
  while not climb.is_over() {
    reach = if climb.slips < slips { 100 } else { 99 }
    take_step(edit climb, reach)
  }

  climb
}

test "there's a star each for the top, for no slips, and for par" {
  (clean, shaky, fallen) = (climb_after(0), climb_after(1), climb_after(3))
  expect [stars(clean, clean.steps()), stars(clean, clean.steps() - 1)] == [3, 2]
  expect [stars(shaky, shaky.steps()), stars(shaky, shaky.steps() - 1)] == [2, 1]
  expect stars(fallen, 100) == 0
}

test "a climb with two stars is told which one it missed" {
  (clean, shaky) = (climb_after(0), climb_after(1))
  expect Goal.all.filter(goal => not goal.is_met(clean, clean.steps() - 1)) == [:par]
  expect Goal.all.filter(goal => not goal.is_met(shaky, shaky.steps())) == [:no_slips]
}

test "a record keeps the most stars and the fewest steps" {
  var records = Records {}
  records.add("misted", Best { stars: 2, steps: 50 })
  records.add("misted", Best { stars: 1, steps: 45 })
  expect records.best(:misted, monday) == Best { stars: 2, steps: 45 }
}

test "only the daily pane's record is left behind with its day" {
  var records = Records {}
  for pane in Pane.all {
    records.add(record_key(pane, monday), Best { stars: 1, steps: 60 })
  }

  expect Pane.all.filter(pane => records.best(pane, tuesday) is none) == [:daily]
  expect records.first_unclimbed(monday) == :daily
}

test "a climb is saved with its own stars and steps, under the day of its pane" {
  (clean, shaky, fallen) = (climb_after(0), climb_after(1), climb_after(3))
  course = Course { pane: :daily, day: monday, start: clean, par: clean.steps() }
  var records = Records {}
  records.add_climb(course, fallen)
  expect records.bests.size == 0
  records.add_climb(course, shaky)
  expect records.bests.keys() == ["daily 2027-03-01"]
  expect records.best(:daily, monday) == Best { stars: 1, steps: shaky.steps() }
  records.add_climb(course, clean)
  records.add_climb(course, shaky)
  expect records.best(:daily, monday) == Best { stars: 3, steps: clean.steps() }
}
