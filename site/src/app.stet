import ./game
import ./stage { Stage }

view Page() {
  <main
    class="dark"
    // Space also works when nothing has the focus, but a button that has it keeps the key.
    on.keydown={if event.target_is_self { stage.key_down(event) }}
    on.keyup={if event.key == " " { game.let_go(:key) }}
  >
    <Stage/>
    <p id="steps">"{game.play.climb.steps()}"</p>
  </main>
}
