// The header's buttons, and the dialogs that they open.
import icons { Icon }
import widgets/dialog
import widgets/tooltips
import ./game
import ./legend { Legend }
import ./rules/climb { slips_to_fall }
import ./rules/panes { Pane }
import ./rules/score { Best }
import ./sound
import ./stage

type Menu = panes | help

var open: Menu? = none

fn show(menu: Menu) {
  game.interrupt()
  @open = menu
}

// If the focus went back to the dialog's button, the next Space would open it again.
fn close() {
  @open = none
  stage.forget_closing()
  Window.focus("glass")
}

fn start_over(click: PointerEvent) {
  if game.play.climb.is_over() { stage.note_closing(click) }
  game.restart()
}

pub view Tools() {
  <nav aria-label="Game">
    <button on.click={show(:panes)}><Icon name={icons.layout_grid}/><span>"Panes"</span></button>
    <button class="icon" aria-label="Start over" data-tip="Start over" on.click={start_over(event)}>
      <Icon name={icons.rotate_ccw}/>
    </button>
    <button
      class="icon"
      aria-label="Sound"
      data-tip="Sound"
      aria-pressed={not sound.is_muted}
      on.click={
        sound.toggle()
        Window.focus("glass")
      }
    >
      <Icon name={if sound.is_muted { icons.volume_x } else { icons.volume_2 }}/>
    </button>
    <button class="icon" aria-label="How to play" data-tip="How to play" on.click={show(:help)}>
      <Icon name={icons.circle_question_mark}/>
    </button>
  </nav>
  <tooltips.Tooltips/>
}

pub view Dialogs() {
  if @open is some(menu) {
    title = if menu == :panes { "Choose a pane" } else { "How to play" }
    <dialog.Dialog
      class="menu"
      aria-label={title}
      on.close={close()}
      // This comes after whatever the click did, on a button or outside the dialog.
      on.click={if @open is none { stage.note_closing(event) }}
      on.keydown={stage.ignore_held_space(event)}
    >
      <header>
        <h2>{title}</h2>
        <button class="icon ghost" aria-label="Close" on.click={close()}>
          <Icon name={icons.x}/>
        </button>
      </header>
      match menu {
        :panes => <PaneList/>
        :help => <Help/>
      }
    </dialog.Dialog>
  }
}

view PaneList() {
  <ul class="panes">
    for pane in Pane.all {
      is_current = pane == game.course.pane and not game.is_course_outdated
      <li>
        <button
          class="plain"
          aria-current={if is_current { "true" } else { none }}
          on.click={
            close()
            game.choose(pane)
          }
        >
          <b>{pane.title}</b>
          <small>{pane.blurb}</small>
          <Record best={game.records.best(pane, game.today)}/>
        </button>
      </li>
    }
  </ul>
}

view Record(best: Best?) {
  live stars = best?.stars else 0

  <span class="stars" role="img" aria-label="{@stars} of 3 stars">
    for star in 0..3 {
      <span class.earned={star < @stars}><Icon name={icons.star}/></span>
    }
  </span>
  <small class="best">
    if best is some(record) { "{record.steps} steps" }
  </small>
}

view Help() {
  <ol class="help">
    <li>
      <b>"Hold"</b>
      " Space, or press the glass, to peel the next foot. It sweeps out along its arc and back."
    </li>
    <li>
      <b>"Let go"</b>
      " to plant it. Its number is the grip that it will get, and a red cross means that the next lift would slip."
    </li>
    <li>
      <b>"The other three carry the load,"</b>
      " which grows with the reach. The arc turns red where they’d slip, and {slips_to_fall} slips are a fall."
    </li>
    <li><b>"Steer"</b> " by taking shorter, wider steps on the side that you want to go to."</li>
  </ol>
  <Legend/>
}
