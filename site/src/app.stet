import ./game
import ./hud
import ./legend { Legend }
import ./stage { Stage }

view Page() {
  <main
    class="dark"
    // Space also works when nothing has the focus, but a button that has it keeps the key.
    on.keydown={if event.target_is_self { stage.key_down(event) }}
    on.keyup={if event.key == " " { game.let_go(:key) }}
  >
    <Stage/>
    <header class="panel">
      <h1>"Three Feet " <em>"on"</em> " Glass"</h1>
      <hgroup>
        <h2>{game.course.pane.title}</h2>
        <p>{game.course.pane.blurb}</p>
      </hgroup>
      <hud.Tally/>
    </header>
    <aside class="panel">
      <hud.Feet/>
      <Legend/>
    </aside>
    if not game.play.climb.is_over() { <hud.Gauge/> }
  </main>
}
