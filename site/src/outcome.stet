// The card that's shown beside the finished trail.
import icons { Icon }
import ./game
import ./postcard
import ./rules/score { Goal }

fn wording(goal: Goal, par: Size) -> Text {
  match goal {
    :top => "Reach the top"
    :no_slips => "Never slip"
    :par => "{par} steps or fewer"
  }
}

fn replay() {
  game.watch(game.course, game.play.moves, is_of_practice: game.play.is_practice)
}

pub view Outcome() {
  live has_arrived = game.play.climb.stage == :arrived
  live next = if @has_arrived { game.course.pane.next() } else { none }

  <section class="outcome" aria-label="Result">
    <h2 role="status">
      if @has_arrived { "The moth is yours" } else { "Down in the moss" }
    </h2>
    <p>
      if @has_arrived {
        "You left {game.play.climb.steps()} prints on the glass."
      } else {
        "No harm done. Short steps carry less load, but the shortest shed no dust."
      }
    </p>
    if game.play.is_practice { <strong>"Practice"</strong> } else { <Goals/> }
    <footer>
      if @next is some(next) {
        <button class="primary" autofocus on.click={game.choose(next)}>"Next pane"</button>
      }
      <button class.primary={@next is none} autofocus={@next is none} on.click={game.restart()}>
        "Climb again"
      </button>
      if game.play.is_practice { <button on.click={game.take_back()}>"Take back"</button> }
      <button on.click={replay()}>"Replay"</button>
      <button on.click={await postcard.download(game.course, game.play)}>"Save picture"</button>
    </footer>
  </section>
}

view Goals() {
  <ul>
    for goal in Goal.all {
      is_met = goal.is_met(game.play.climb, game.course.par)
      <li class.met={is_met}>
        <Icon name={icons.star}/>
        {wording(goal, game.course.par)}
        <span class="sr-only">
          if is_met { "(earned)" } else { "(missed)" }
        </span>
      </li>
    }
  </ul>
}
