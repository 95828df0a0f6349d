// Plays the page's sounds through Web Audio.
import browser
import random
import ./rules/plank { along }
import ./rules/timbre { Blow }
import ./rules/tune { Note }
import ./speaker { Speaker }

const echo_seconds = 0.7
const waking_time = 300ms

// Everything that sounds is connected to `input`, and the notes go by way of `squeezebox`.
data Room { context: AudioContext, input: AudioNode, squeezebox: GainNode }

var room: Room? = none
var woken_at: Moment? = none

pub data WebAudio {}

pub WebAudio is Speaker {
  fn wake(self) { wake_room() }
  fn knock(self, blow: Blow, delay: Int) { play_knock(blow, delay) }
  fn note(self, note: Note) { play_note(note) }
  fn hush(self) { hush_notes() }
}

fn wake_room() {
  if @room is none and window.supports("AudioContext") { @room = open_room() }
  Room { context, .. } = @room else return
  if context.state == :running { return }
  @woken_at = Clock.now()
  resume(context)
}

fn play_knock(blow: Blow, delay: Int) {
  Room { context, input, .. } = audible_room() else return
  samples = timbre.samples(blow)
  buffer = AudioBuffer(length: samples.size, sample_rate: timbre.sample_rate)
  buffer.copy_to_channel(samples, 0)
  source = AudioBufferSourceNode(context, buffer: buffer)
  panner = StereoPannerNode(context, pan: along(blow.x) - 0.5)
  source.connect(panner)
  panner.connect(input)
  source.start(context.current_time + F64(delay) / 1000.0)
}

// A squeezebox has two reeds for each note, a little out of tune with each other. They swell in and
// out, so a note is never mistaken for a knock.
fn play_note(note: Note) {
  Room { context, squeezebox, .. } = audible_room() else return
  start = context.current_time + F64(note.delay) / 1000.0
  release = start + 0.8 * F64(note.length) / 1000.0
  casing =
    BiquadFilterNode(context, type: :lowpass, frequency: if note.is_melody { 2400 } else { 900 })
  bellows = GainNode(context, gain: 0)
  bellows.gain.set_target_at_time(if note.is_melody { 0.02 } else { 0.009 }, start, 0.012)
  bellows.gain.set_target_at_time(0, release, 0.02)
  casing.connect(bellows)
  bellows.connect(squeezebox)

  hertz = 440.0 * (F64(note.pitch - 69) / 12.0).exp2()
  for cents in [-5, 5] {
    reed = OscillatorNode(context, type: :sawtooth, frequency: hertz, detune: cents)
    reed.connect(casing)
    reed.start(start)
    reed.stop(release + 0.15)
  }
}

// A tap sends a whole beat of notes ahead. They fade out together, and later ones go another way.
fn hush_notes() {
  Room { context, input, squeezebox } = @room else return
  squeezebox.gain.set_target_at_time(0, context.current_time, 0.005)
  @room = Room { context, input, squeezebox: new_squeezebox(context, input) }
}

fn new_squeezebox(context: AudioContext, input: AudioNode) -> GainNode {
  squeezebox = GainNode(context)
  squeezebox.connect(input)
  squeezebox
}

action resume(context: AudioContext) {
  overlap if running

  await context.resume()
}

// Sounds that are sent to a sleeping context would pile up, and all play at once when it woke.
fn audible_room() -> Room? {
  Room { context, .. } = try @room
  is_waking = @woken_at is some(moment) and Clock.now() - moment < waking_time
  if context.state == :running or is_waking { @room } else { none }
}

// A small room's echo, and a limiter to keep a flurry of knocks from clipping.
fn open_room() -> Room {
  context = AudioContext(latency_hint: :interactive)
  input = GainNode(context)
  echo = ConvolverNode(context, buffer: echo_of_room(context.sample_rate))
  echo_level = GainNode(context, gain: 0.3)
  limiter = DynamicsCompressorNode(context, threshold: -9, knee: 6, attack: 0.001, release: 0.1)
  input.connect(limiter)
  input.connect(echo)
  echo.connect(echo_level)
  echo_level.connect(limiter)
  limiter.connect(context.destination)
  Room { context, input, squeezebox: new_squeezebox(context, input) }
}

fn echo_of_room(sample_rate: F64) -> AudioBuffer {
  length = (echo_seconds * sample_rate).to_int_clamped(1)
  buffer = AudioBuffer(length: length, number_of_channels: 2, sample_rate: sample_rate)
  var noise = random.new(1)
  for channel in 0..2 {
    tail = List.filled_by(length, i => F32(noise.normal() * (-8.0 * F64(i) / F64(length)).exp()))
    buffer.copy_to_channel(tail, channel)
  }

  buffer
}
