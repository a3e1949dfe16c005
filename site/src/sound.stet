// The game's few sounds, which are all plucked notes.
import browser
import storage
import ./rules/power { Grid, Outcome }

live muted = storage.slot("muted", false)
pub live is_muted = @muted.value

// A browser allows sound only after a click or a key press, so this is made for the first note.
var audio: AudioContext? = none

pub fn toggle_mute() { @muted.set(not @is_muted) }

// The lamps are tuned to a pentatonic scale, so that any order of taps makes a tune.
const lamp_pitches = [261.63, 293.66, 329.63, 392.0, 440.0, 523.25, 587.33, 659.25]

pub fn play_switch(lamp: Size, outcome: Outcome) {
  pitch = lamp_pitches[lamp % lamp_pitches.size]
  match outcome {
    :lit => play([pitch], 0.9)
    :put_out => play([pitch / 2.0], 0.2)
    :blew_fuse => play([1400.0, 147.0, 104.0, 73.0], 0.25, gap: 0.04)
    :no_power => play([92.0], 0.1)
  }
}

// Each kind of sound is played once, since many copies at the same instant would be harsh.
pub fn play_switches(lamps: Set<Size>, before: Grid, after: Grid) {
  var heard = Set<Outcome>()
  for index in lamps {
    lamp = before.lamps[index]
    had_power = not before.fuses[lamp.circuit].is_blown()
    outcome = outcome_of(had_power, lamp.is_lit, after.lamps[index].is_lit)
    if heard.add(outcome) { play_switch(index, outcome) }
  }
}

table outcome_of(had_power: Bool, was_lit: Bool, is_lit: Bool) -> Outcome {
  false | _     | _     => :no_power
  true  | true  | _     => :put_out
  true  | false | true  => :lit
  true  | false | false => :blew_fuse
}

pub fn play_homecoming(is_warm: Bool) {
  if is_warm { play([523.25, 659.25, 783.99, 1046.5], 1.2) } else { play([329.63, 261.63], 0.7) }
}

fn play(pitches: [F64], seconds: F64, gap: F64 = 0.11) {
  if not @is_muted { Speaker.pluck(pitches, seconds, gap) }
}

// Every sound goes through here, so that a test can listen.
pub port Speaker {
  // Each note dies away over `seconds`, and starts `gap` seconds after the one before.
  pluck(pitches: [F64], seconds: F64, gap: F64)
}

pub data WebAudio {}

pub WebAudio is Speaker {
  fn pluck(self, pitches: [F64], seconds: F64, gap: F64) { schedule(pitches, seconds, gap) }
}

fn schedule(pitches: [F64], seconds: F64, gap: F64) {
  if @audio is none and window.supports("AudioContext") { @audio = AudioContext() }
  context = @audio else return
  for index, pitch in pitches {
    start = context.current_time + F64(index) * gap
    tone = OscillatorNode(context, frequency: pitch, type: :triangle)
    volume = GainNode(context, gain: 0.0)
    volume.gain.set_value_at_time(0.0, start)
    volume.gain.linear_ramp_to_value_at_time(0.12, start + 0.01)
    volume.gain.exponential_ramp_to_value_at_time(0.001, start + seconds)
    tone.connect(volume)
    volume.connect(context.destination)
    tone.start(start)
    tone.stop(start + seconds)
  }
}
