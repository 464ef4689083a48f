// Small synthesized sounds, which tell the player's ear what their eye may have missed.
import browser
import storage
import tasks
import ./rules/climb { Climb }
import ./rules/feet { Foot }
import ./rules/grip { Strength, Surface, strength }

live muted = storage.slot("muted", false)
pub live is_muted = @muted.value

// A browser allows sound only after a click or a key press, so this is made for the first note.
var audio: AudioContext? = none

pub fn toggle() { @muted.set(not @is_muted) }

// A round of four steps plays a rising chord.
table pitch(foot: Foot) -> F64 {
  :back_left   => 261.6
  :front_left  => 329.6
  :back_right  => 392.0
  :front_right => 440.0
}

pub type Cue = peel | plant(Foot) | slip

// `climb` is as the cue has left it.
pub fn announce(cue: Cue, climb: Climb) {
  match cue {
    :peel => tone(900.0, 1700.0, 0.09, 0.015)
    :plant(foot) => plant(foot, climb.hold(foot).surface, strength(climb.grip(foot)))
    :slip => slip()
  }

  if climb.stage == :arrived { arrive() }
}

fn plant(foot: Foot, surface: Surface, hold: Strength) {
  if @audio is some(context) and context.state != :running { wake(context) }
  note = pitch(foot)
  if surface == :wet { return tone(380.0, 1150.0, 0.14, 0.12) }
  match hold {
    :strong => {
      tone(note, note, 0.5, 0.1)
      tone(note * 3.0, note * 3.0, 0.7, 0.04)
    }
    :sound => tone(note, note, 0.35, 0.1)
    :weak | :poor => tone(note / 2.0, note / 2.6, 0.16, 0.16)
  }
}

fn slip() {
  tone(1250.0, 280.0, 0.6, 0.07)
  tone(1310.0, 300.0, 0.6, 0.05)
}

fn arrive() {
  for index, note in [523.3, 659.3, 784.0, 1046.5] {
    tone(note, note, 0.9, 0.07, delay: 0.3 + 0.11 * F64(index))
  }
}

// A note that glides from one frequency to another as it fades. Whatever the browser throws is a
// panic, which would undo the step that made the sound, so the note is played apart from it.
action tone(from: F64, to: F64, seconds: F64, loudness: F64, delay: F64 = 0.0) {
  overlap if running

  if @is_muted { return }
  if @audio is none and window.supports("AudioContext") {
    @audio = AudioContext() catch _ { return }
  }

  context = @audio else return
  await tasks.isolated(() => play(context, from, to, seconds, loudness, delay)) catch _ {}
}

fn play(context: AudioContext, from: F64, to: F64, seconds: F64, loudness: F64, delay: F64) {
  start = context.current_time + delay
  wave = OscillatorNode(context, frequency: from, type: :triangle)
  wave.frequency.set_value_at_time(from, start)
  wave.frequency.exponential_ramp_to_value_at_time(to, start + seconds)
  volume = GainNode(context, gain: 0.0)
  volume.gain.set_value_at_time(0.0, start)
  volume.gain.linear_ramp_to_value_at_time(loudness, start + 0.008)
  volume.gain.exponential_ramp_to_value_at_time(0.0005, start + seconds)
  wave.connect(volume)
  volume.connect(context.destination)
  wave.start(start)
  wave.stop(start + seconds)
}

// A finger going down doesn't count as permission to play, though its coming up does. If the
// browser still refuses, the game goes on in silence.
action wake(context: AudioContext) {
  restart if running

  _ = await context.resume() catch _ { return }
}
