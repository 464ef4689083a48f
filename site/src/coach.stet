// The one line of advice that's shown under the gecko.
import ./play { Play }
import ./rules/climb { slips_to_fall }
import ./rules/grip { full_reach, load }

pub table Advice | words: Str                                        | is_urgent: Bool {
  begin          | "Hold Space, or press the glass, to lift the ringed foot." | false
  lift           | "Hold to lift the next foot."                     | false
  plant          | "Let go to plant it, clear of dust and water."    | false
  keep_short     | "The other three are weak. Keep this step short." | true
  stop_short     | "Let go before the red!"                          | true
  doomed         | "The other three can’t take the weight. This lift will slip." | true
  slipped        | "Slipped! The load was more than the grip."       | true
  last_chance    | "Slipped again! One more is a fall."              | true
  paused         | "Paused in mid-step. Hold again to go on."        | false
}

pub fn advice(play: Play) -> Advice {
  // Unless there's a slip or a pause to tell of, it warns exactly when some reach would slip, and
  // calls a lift doomed exactly when it is.
  spec weight = play.climb.weight
  spec support = play.climb.support()
  claim (result is :slipped | :last_chance) == play.has_just_slipped
  claim (result == :last_chance) == (play.has_just_slipped and play.climb.slips == 2)
  claim (result == :paused) == (play.is_paused() and not play.has_just_slipped)
  claim if not play.has_just_slipped and not play.is_paused() {
    result.is_urgent == (load(weight, full_reach) > support)
      and (result == :doomed) == (weight > support)
  }

  climb = play.climb
  if play.has_just_slipped {
    return if climb.slips == slips_to_fall - 1 { :last_chance } else { :slipped }
  }

  if play.is_paused() { return :paused }
  limit = climb.safe_reach() else return :doomed
  if play.is_lifted() {
    if limit < full_reach { :stop_short } else { :plant }
  } else if limit < full_reach {
    :keep_short
  } else if climb.steps() == 0 {
    :begin
  } else {
    :lift
  }
}
