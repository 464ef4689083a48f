import locale
import ./game
import ./hud
import ./legend { Legend }
import ./menus
import ./outcome { Outcome }
import ./stage { Stage }

view Page() {
  <main
    class="dark"
    // Space also works when nothing has the focus, but a button that has it keeps the key.
    on.keydown={
      if event.target_is_self { stage.key_down(event) } else { stage.ignore_held_space(event) }
    }
    on.keyup={if event.key == " " { game.let_go(:key) }}
  >
    <Stage/>
    <header class="panel">
      <h1>"Three Feet " <em>"on"</em> " Glass"</h1>
      <hgroup>
        if game.is_course_outdated {
          <h2>"Pane of {locale.date(game.course.day, :month_and_day)}"</h2>
          <p>"Today has a new one, under Panes."</p>
        } else {
          <h2>{game.course.pane.title}</h2>
          <p>{game.course.pane.blurb}</p>
        }
      </hgroup>
      <hud.Tally/>
      <menus.Tools/>
    </header>
    if not game.play.climb.is_over() {
      <aside class="panel">
        <hud.Feet/>
        <Legend/>
      </aside>
      <hud.Gauge/>
    } else if game.play.overview() > 0.5 {
      // The wait keeps a player who's still in the rhythm of Space from pressing its button.
      <Outcome/>
    }
    <menus.Dialogs/>
  </main>
}
