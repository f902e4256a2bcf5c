// Chimes. A smaller balloon rings higher, on a pentatonic scale, so any order of play is in tune.
import browser
import storage
import ./gap { Verdict }
import ./net { Net }

const lowest_hertz = 196.0
const scale = [0, 2, 4, 7, 9]

live muted = storage.slot("muted", false)
pub live is_on = not @muted.value

// A browser allows sound only after a click or a key press, so this is made for the first note.
var audio: AudioContext? = none

pub fn toggle() { @muted.set(@is_on) }

pub fn play_verdict(verdict: Verdict, net: Net, number: Int) {
  match verdict {
    :fits => ring(pitch(net, number), 0.0, 1.2)
    :too_big => ring(lowest_hertz * 0.7, 0.0, 0.35)
    :too_small => for bounce in 0..3 { ring(lowest_hertz * 5.6, F64(bounce) * 0.09, 0.06) }
  }
}

// A full net plays its balloons back, from the largest to the smallest.
pub fn play_flight(net: Net) {
  for i, number in net.filled.map(gap => gap.number()).sorted() {
    ring(pitch(net, number), 0.5 + F64(i) * 0.12, 1.6)
  }
}

// The pitch goes up an octave each time the radius halves.
fn pitch(net: Net, number: Int) -> F64 {
  octaves = (F64(number) / F64(-2 * net.rim.number)).log2()
  step = (octaves * F64(scale.size)).round().to_int_clamped(0, 20)
  semitones = 12 * (step / scale.size) + scale[step % scale.size]
  lowest_hertz * (F64(semitones) / 12.0).exp2()
}

fn ring(hertz: F64, delay: F64, seconds: F64) {
  if not @is_on { return }
  if @audio is none and window.supports("AudioContext") { @audio = AudioContext() }
  context = @audio else return
  start = context.current_time + delay
  tone = OscillatorNode(context, frequency: hertz, type: :triangle)
  volume = GainNode(context)
  volume.gain.set_value_at_time(0.0, start)
  volume.gain.linear_ramp_to_value_at_time(0.12, start + 0.01)
  volume.gain.exponential_ramp_to_value_at_time(0.001, start + seconds)
  tone.connect(volume)
  volume.connect(context.destination)
  tone.start(start)
  tone.stop(start + seconds)
}
