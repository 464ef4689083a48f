// The list of panes, with each one's record and its best climb to watch.
import icons { Icon }
import time { Date }
import ./best_climbs
import ./calendar
import ./dialogs
import ./game
import ./records
import ./rules/panes { Pane }
import ./rules/score { Best }

pub view PaneList() {
  <ul class="panes">
    for pane in Pane.all {
      <li>
        <button
          class="plain"
          aria-current={if game.is_current(pane) { "true" } else { none }}
          on.click={
            dialogs.close()
            game.choose(pane)
          }
        >
          <b>{pane.title}</b>
          <small>{pane.blurb}</small>
          <Record best={records.all.best(pane, calendar.today)}/>
        </button>
        <Watch pane={pane} day={calendar.today} key={calendar.today}/>
      </li>
    }
  </ul>
}

view Watch(pane: Pane, day: Date) {
  live best = best_climbs.follow(pane, day)

  // Laying a pane out takes a while, so that's skipped for those with nothing to watch.
  if @best.climb.moves.is_empty() { return }

  course = pane.course(day)

  if @best.climb.score(course) is not none {
    <button
      class="watch"
      aria-label="Watch {pane.title}"
      on.click={
        dialogs.close()
        game.watch(course, @best.climb.moves)
      }
    >
      "Watch"
    </button>
  }
}

view Record(best: Best?) {
  live stars = best?.stars else 0

  <span class="stars" role="img" aria-label="{@stars} of 3 stars">
    for star in 0..3 {
      <span class.earned={star < @stars}><Icon name={icons.star}/></span>
    }
  </span>
  <small class="best">
    if best is some(record) { "{record.steps} steps" }
  </small>
}
