import browser
import ./rules/melody { Tone }
import ./rules/rhythm { whole_note_ticks }

const seconds_per_tick = 2.0 / F64(whole_note_ticks)

// Vienna's orchestras tune a little high.
const concert_a = 443.0

// A browser allows sound only after a click, so this is made when it's first wanted.
var audio: AudioContext? = none
var playing: GainNode? = none

// Plays the tones, and silences any that were still to come.
pub fn play(tones: [Tone]) {
  if @audio is none and window.supports("AudioContext") { @audio = AudioContext() }
  context = @audio else return
  if @playing is some(earlier) { earlier.disconnect() }
  output = GainNode(context)
  output.connect(context.destination)
  @playing = output
  start = context.current_time + 0.05
  for tone in tones { schedule(context, output, tone, start) }
}

fn schedule(context: AudioContext, output: GainNode, tone: Tone, from: F64) {
  start = from + F64(tone.start) * seconds_per_tick
  end = from + F64(tone.end) * seconds_per_tick
  frequency = concert_a * (2.0).pow(F64(tone.midi_number - 69) / 12.0)
  oscillator = OscillatorNode(context, frequency: frequency, type: :triangle)
  volume = GainNode(context)
  volume.gain.set_value_at_time(0.0, start)
  volume.gain.linear_ramp_to_value_at_time(0.3, start + 0.015)
  volume.gain.exponential_ramp_to_value_at_time(0.06, end)
  volume.gain.linear_ramp_to_value_at_time(0.0, end + 0.03)
  oscillator.connect(volume)
  volume.connect(output)
  oscillator.start(start)
  oscillator.stop(end + 0.03)
}
