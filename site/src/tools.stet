// The header's buttons.
import icons { Icon }
import widgets/tooltips
import ./dialogs
import ./questions
import ./sound

pub view Tools() {
  <nav aria-label="Game">
    <button on.click={dialogs.show(:panes)}>
      <Icon name={icons.layout_grid}/><span>"Panes"</span>
    </button>
    <button
      class="icon"
      aria-label="Start over"
      data-tip="Start over"
      on.click={questions.start_over()}
    >
      <Icon name={icons.rotate_ccw}/>
    </button>
    <button
      class="icon"
      aria-label="Sound"
      data-tip="Sound"
      aria-pressed={not sound.is_muted}
      on.click={
        sound.toggle()
        Window.focus("glass")
      }
    >
      <Icon name={if sound.is_muted { icons.volume_x } else { icons.volume_2 }}/>
    </button>
    <button
      class="icon"
      aria-label="How to play"
      data-tip="How to play"
      on.click={dialogs.show(:help)}
    >
      <Icon name={icons.circle_question_mark}/>
    </button>
  </nav>
  <tooltips.Tooltips/>
}
