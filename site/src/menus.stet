// Draws the dialog that's open.
import icons { Icon }
import widgets/dialog
import ./dialogs
import ./double_click
import ./game
import ./help { Help }
import ./input
import ./pane_list { PaneList }
import ./questions

pub view Dialogs() {
  if dialogs.open == :start_over {
    <Question title="Start over?" accept="Start again" on.accept={game.restart()}/>
  } else if dialogs.open == :practice {
    <Question title="Practice from here?" accept="Start practice" on.accept={game.practice()}/>
  } else if dialogs.open is some(menu) {
    title = if menu == :panes { "Choose a pane" } else { "How to play" }
    <dialog.Dialog
      class="menu"
      aria-label={title}
      on.close={dialogs.close()}
      on.click={double_click.after_click(event)}
      on.keydown={input.ignore_held_space(event)}
    >
      <header>
        <h2>{title}</h2>
        <button class="icon ghost" aria-label="Close" on.click={dialogs.close()}>
          <Icon name={icons.x}/>
        </button>
      </header>
      if menu == :panes { <PaneList/> } else { <Help/> }
    </dialog.Dialog>
  }
}

view Question(title: Str, accept: Str, on.accept) {
  <dialog.AlertDialog
    class="menu question"
    aria-label={title}
    on.close={questions.keep_climbing()}
    on.click={double_click.after_click(event)}
    on.keydown={input.ignore_held_space(event)}
  >
    <h2>{title}</h2>
    <p>"You’ll lose this climb of {game.play.climb.steps()} steps."</p>
    <footer>
      <button class="primary" autofocus on.click={questions.keep_climbing()}>
        "Keep climbing"
      </button>
      <button
        on.click={
          dialogs.close()
          on.accept()
        }
      >
        {accept}
      </button>
    </footer>
  </dialog.AlertDialog>
}
