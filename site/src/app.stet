// The page as a whole: which parts it shows, and the keys that work anywhere in it.
import locale
import ./calendar
import ./double_click
import ./game
import ./hud
import ./input
import ./legend { Legend }
import ./menus
import ./outcome { Outcome }
import ./records
import ./shown
import ./sound
import ./stage { Stage }
import ./tools { Tools }
import ./unfinished
import ./viewer
import ./visits
import ./watching

// A record or a best climb changes only in `records.save`, which is never given a practice.
claim never uses Storage.set except [records.save, unfinished.save, sound.toggle]

view Page() {
  <main
    class="dark"
    on.mount={visits.follow()}
    // Space also works when nothing has the focus, but a button that has it keeps the key.
    on.keydown={
      if event.target_is_self { input.key_down(event) } else { input.ignore_held_space(event) }
      if event.key == "Backspace" { game.take_back() }
      viewer.key_down(event)
    }
    on.keyup={input.key_up(event)}
  >
    <Stage/>
    <double_click.Guard>
      <header class="panel">
        <h1>"Three Feet " <em>"on"</em> " Glass"</h1>
        <hgroup>
          if calendar.is_outdated(shown.course) {
            <h2>"Pane of {locale.date(shown.course.day, :month_and_day)}"</h2>
            <p>"Today has a new one, under Panes."</p>
          } else {
            <h2>{shown.course.pane.title}</h2>
            <p>{shown.course.pane.blurb}</p>
          }
        </hgroup>
        if shown.is_practice { <strong class="practice-tag">"Practice"</strong> }
        <hud.Tally/>
        if not watching.is_open { <Tools/> }
      </header>
      if watching.is_open or not game.play.climb.is_over() {
        <aside class="panel">
          <hud.Feet/>
          <Legend/>
        </aside>
      }
      if watching.replay is some(replay) {
        <viewer.Controls replay={replay}/>
      } else if not game.play.climb.is_over() {
        <hud.Gauge/>
      } else if game.play.overview() > 0.5 {
        // The wait keeps a player who's still in the rhythm of Space from pressing its button.
        <Outcome/>
      }
      <menus.Dialogs/>
    </double_click.Guard>
  </main>
}
