// The figures around the glass.
import ./coach
import ./game
import ./holder
import ./rules/climb { slips_to_fall }
import ./rules/feet { Foot }
import ./rules/glass { whole_cm }
import ./rules/grip { Surface, strength }
import ./shown

const best_support = 3 * Surface.clean.grip

pub view Tally() {
  live top = whole_cm(shown.play.climb.glass.height)
  live height = min(whole_cm(shown.play.climb.body().y), @top)

  <dl class="tally">
    <div><dt>"Height"</dt><dd><b>"{@height}"</b> " of {@top} cm"</dd></div>
    <div>
      <dt>"Steps"</dt>
      <dd><b id="steps">"{shown.play.climb.steps()}"</b> " par {shown.course.par}"</dd>
    </div>
    <div><dt>"Slips"</dt><dd><b>"{shown.play.climb.slips}"</b> " of {slips_to_fall}"</dd></div>
  </dl>
}

// The three feet that bear the next lift are laid end to end, and the load has to stay within them.
pub view Gauge() {
  live advice = coach.advice(game.play)
  live load = game.play.climb.load()
  live bearing = Foot.all.filter(foot => foot != game.play.climb.turn())

  <section class="gauge" aria-label="Load and grip">
    <p role="status" class.urgent={@advice.is_urgent}>{@advice.words}</p>
    <div class="balance">
      <span>"Load " <b>"{@load}"</b></span>
      <div class="track" aria-hidden="true">
        for foot in @bearing {
          grip = game.play.climb.grip(foot)
          <div class="share {strength(grip).name}" style.width="{percent(grip)}%"></div>
        }
        <div class="needle" style.width="{percent(@load)}%"></div>
      </div>
      <span>"Grip " <b>"{game.play.climb.support()}"</b></span>
    </div>
    if game.play.is_practice { <TakeBack/> }
  </section>
}

// While one finger is on the glass, some browsers send no click for another's tap. So that tap
// counts as it goes down, and any click that follows doesn't.
view TakeBack() {
  var is_second_finger = false

  <button
    class="take-back"
    on.pointerdown={
      @is_second_finger = event.touch and holder.is_touch()
      if @is_second_finger { game.take_back() }
    }
    on.click={
      if not @is_second_finger or event.click_count == 0 {
        game.take_back()
      } else {
        Window.focus("glass")
      }
    }
  >
    "Take back"
  </button>
}

fn percent(grip: Int) -> F64 { F64(grip) * 100.0 / F64(best_support) }

pub view Feet() {
  <section>
    <h3>"Four feet, in turn"</h3>
    <ol class="feet">
      for foot in Foot.all { <FootTile foot={foot}/> }
    </ol>
  </section>
}

view FootTile(foot: Foot) {
  live is_turn = foot == shown.play.climb.turn()
  live is_up = @is_turn and shown.play.is_lifted()
  live grip = shown.play.climb.grip(foot)
  live specks = shown.play.climb.dust.on_toes(foot)

  <li
    class="{foot.name} {strength(@grip).name}"
    class.up={@is_up}
    aria-current={if @is_turn { "step" } else { none }}
  >
    <span>{foot.label}</span>
    <b>
      if @is_up { "–" } else { "{@grip}" }
    </b>
    <small>
      if @is_up { "In the air" } else { {shown.play.climb.hold(foot).surface.label} }
    </small>
    <small>
      if @specks == 0 { "No dust" } else { {@specks.with_noun("speck", "specks")} }
    </small>
  </li>
}
