import ./feet { Foot }
import ./glass { half_width }
import ./grip { Reach }

const new_year = Date.of(2027, 1, 1) else panic("not a date")
const fixed_panes = Pane.all.filter(pane => pane != :daily)

fn days_later(days: Int) -> Date { new_year.plus_days(days) else panic("not a date") }

test "every fixed pane can be climbed without a slip, and keeps its par" {
  // People's saved stars were earned against these.
  expect fixed_panes.map(pane => pane.course(new_year).par) == [30, 40, 49, 48, 57, 79]
}

test "no pane can be climbed by always taking the longest step" {
  for pane in Pane.all {
    var climb = pane.course(new_year).start
    while not climb.is_over() {
      climb.lift()
      for _ in 0..100 { climb.sweep() }
      climb.plant()
    }

    expect climb.slips > 0
  }
}

test "the gecko starts on plain glass, with nothing on its toes" {
  for pane in Pane.all {
    start = pane.course(new_year).start
    expect Foot.all.all(foot => start.grip(foot) == 30)
  }
}

test "only the daily pane changes with the day" {
  for pane in Pane.all {
    is_same = pane.course(new_year).start == pane.course(days_later(1)).start
    expect is_same == (pane != :daily)
  }
}

test "there's a daily pane for each day of a month, now and centuries on" {
  for days in [0, 200_000] {
    for day in days..days + 31 { expect 35 < Pane.daily.course(days_later(day)).par < 120 }
  }
}

test "a slip never gains height or forces the next, and dust stays on the pane" (
  pane: Pane,
  first: Reach,
  more: List<Reach>,
) {
  reaches = [first] + more
  var climb = pane.recipe(first).begin()
  for step in 0..60 {
    (height, slips) = (climb.body().y, climb.slips)
    climb.lift()
    for _ in 0..reaches[step % reaches.size] { climb.sweep() }
    climb.plant()
    if climb.slips > slips and not climb.is_over() {
      expect climb.body().y <= height and climb.safe_reach() is not none
    }
  }

  expect climb.dust.on_glass.all(speck => speck.x.abs() < half_width)
}
