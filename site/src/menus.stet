// The header's buttons, and the dialogs that they open.
import icons { Icon }
import time { Date }
import widgets/dialog
import widgets/tooltips
import ./best_climbs
import ./calendar
import ./double_click
import ./game
import ./input
import ./legend { Legend }
import ./records
import ./rules/climb { slips_to_fall }
import ./rules/panes { Pane }
import ./rules/score { Best }
import ./sound
import ./watching

// From this many steps on, the player is asked before an unfinished climb is thrown away.
const steps_worth_keeping = 8

type Menu = panes | help | start_over | practice

var open: Menu? = none
pub live is_open = @open is not none

fn show(menu: Menu) {
  game.interrupt()
  @open = menu
}

// If the focus went back to the dialog's button, the next Space would open it again.
pub fn close() {
  @open = none
  Window.focus("glass")
}

fn is_worth_keeping() -> Bool {
  not game.play.climb.is_over() and game.play.climb.steps() >= steps_worth_keeping
}

fn start_over() {
  if is_worth_keeping() { show(:start_over) } else { game.restart() }
}

pub fn practice() {
  replay = watching.replay else return
  if replay.is_at_end() { return }
  if is_worth_keeping() {
    // The replay mustn't play on while the question is open.
    watching.go_to_move(replay.move)
    return show(:practice)
  }

  game.practice()
}

fn keep_climbing() {
  watching.close()
  close()
}

pub view Tools() {
  <nav aria-label="Game">
    <button on.click={show(:panes)}><Icon name={icons.layout_grid}/><span>"Panes"</span></button>
    <button class="icon" aria-label="Start over" data-tip="Start over" on.click={start_over()}>
      <Icon name={icons.rotate_ccw}/>
    </button>
    <button
      class="icon"
      aria-label="Sound"
      data-tip="Sound"
      aria-pressed={not sound.is_muted}
      on.click={
        sound.toggle()
        Window.focus("glass")
      }
    >
      <Icon name={if sound.is_muted { icons.volume_x } else { icons.volume_2 }}/>
    </button>
    <button class="icon" aria-label="How to play" data-tip="How to play" on.click={show(:help)}>
      <Icon name={icons.circle_question_mark}/>
    </button>
  </nav>
  <tooltips.Tooltips/>
}

pub view Dialogs() {
  if @open == :start_over {
    <Question title="Start over?" accept="Start again" on.accept={game.restart()}/>
  } else if @open == :practice {
    <Question title="Practice from here?" accept="Start practice" on.accept={game.practice()}/>
  } else if @open is some(menu) {
    title = if menu == :panes { "Choose a pane" } else { "How to play" }
    <dialog.Dialog
      class="menu"
      aria-label={title}
      on.close={close()}
      on.click={double_click.after_click(event)}
      on.keydown={input.ignore_held_space(event)}
    >
      <header>
        <h2>{title}</h2>
        <button class="icon ghost" aria-label="Close" on.click={close()}>
          <Icon name={icons.x}/>
        </button>
      </header>
      if menu == :panes { <PaneList/> } else { <Help/> }
    </dialog.Dialog>
  }
}

view Question(title: Str, accept: Str, on.accept) {
  <dialog.AlertDialog
    class="menu question"
    aria-label={title}
    on.close={keep_climbing()}
    on.click={double_click.after_click(event)}
    on.keydown={input.ignore_held_space(event)}
  >
    <h2>{title}</h2>
    <p>"You’ll lose this climb of {game.play.climb.steps()} steps."</p>
    <footer>
      <button class="primary" autofocus on.click={keep_climbing()}>"Keep climbing"</button>
      <button
        on.click={
          close()
          on.accept()
        }
      >
        {accept}
      </button>
    </footer>
  </dialog.AlertDialog>
}

view PaneList() {
  <ul class="panes">
    for pane in Pane.all {
      <li>
        <button
          class="plain"
          aria-current={if game.is_current(pane) { "true" } else { none }}
          on.click={
            close()
            game.choose(pane)
          }
        >
          <b>{pane.title}</b>
          <small>{pane.blurb}</small>
          <Record best={records.all.best(pane, calendar.today)}/>
        </button>
        <Watch pane={pane} day={calendar.today} key={calendar.today}/>
      </li>
    }
  </ul>
}

view Watch(pane: Pane, day: Date) {
  live best = best_climbs.follow(pane, day)

  // Laying a pane out takes a while, so that's skipped for those with nothing to watch.
  if @best.climb.moves.is_empty() { return }

  course = pane.course(day)

  if @best.climb.score(course) is not none {
    <button
      class="watch"
      aria-label="Watch {pane.title}"
      on.click={
        close()
        game.watch(course, @best.climb.moves)
      }
    >
      "Watch"
    </button>
  }
}

view Record(best: Best?) {
  live stars = best?.stars else 0

  <span class="stars" role="img" aria-label="{@stars} of 3 stars">
    for star in 0..3 {
      <span class.earned={star < @stars}><Icon name={icons.star}/></span>
    }
  </span>
  <small class="best">
    if best is some(record) { "{record.steps} steps" }
  </small>
}

view Help() {
  <p class="goal">"Climb to the moth at the top."</p>
  <ol class="help">
    <li>
      <b>"Hold"</b>
      " Space, or press the glass, to peel the next foot. It sweeps out along its arc and back."
    </li>
    <li>
      <b>"Let go"</b>
      " to plant it. Its number is the grip that it will get, and a red cross means that the next lift would slip."
    </li>
    <li>
      <b>"The other three carry the load,"</b>
      " which grows with the reach. The arc turns red where they’d slip, and {slips_to_fall} slips are a fall."
    </li>
    <li><b>"To wear dust off,"</b> " a foot must step clear of the specks it leaves."</li>
    <li><b>"Steer"</b> " by taking shorter, wider steps on the side that you want to go to."</li>
  </ol>
  <Legend/>
}
