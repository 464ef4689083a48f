// A replay's controls, which take the gauge's place.
import icons { Icon }
import ./double_click
import ./questions
import ./replay { Replay }
import ./watching

fn move_by(count: Int) {
  if watching.replay is some(replay) { watching.go_to_move(replay.move + count) }
}

fn close() {
  watching.close()
  Window.focus("glass")
}

pub fn key_down(event: KeyEvent) {
  if not watching.is_open or event.alt or event.ctrl or event.meta { return }
  match event.key {
    "ArrowLeft" => move_by(-1)
    "ArrowRight" => move_by(1)
    "Escape" => close()
    else => return
  }

  // If the slider has the focus, it would take the same arrow for one more move.
  event.prevent_default()
}

pub view Controls(replay: Replay) {
  var is_stray_press = false

  <section class="replay" aria-label="Replay">
    <p role="status">{replay.line()}</p>
    <button class="icon back" aria-label="Back" on.click={move_by(-1)}>
      <Icon name={icons.step_back}/>
    </button>
    <button
      id="play"
      class="icon primary play"
      aria-label={if replay.is_playing { "Pause" } else { "Play" }}
      on.click={watching.play_or_pause()}
    >
      <Icon name={if replay.is_playing { icons.pause } else { icons.play }}/>
    </button>
    <button class="icon forward" aria-label="Forward" on.click={move_by(1)}>
      <Icon name={icons.step_forward}/>
    </button>
    <input
      type="range"
      aria-label="Move"
      min="0"
      max={replay.moves.size}
      value={replay.move}
      // A slider moves as it's pressed, even by the rest of a double click that opened the replay.
      on.pointerdown={@is_stray_press = double_click.is_second_half(event)}
      on.keydown={@is_stray_press = false}
      on.input={if not @is_stray_press { watching.go_to_move(value) }}
    />
    // A button that's really disabled would swallow the arrows, if it had the focus.
    <button class="practice" aria-disabled={replay.is_at_end()} on.click={questions.practice()}>
      "Practice from here"
    </button>
    <button class="icon close" aria-label="Close" on.click={close()}>
      <Icon name={icons.x}/>
    </button>
  </section>
}
