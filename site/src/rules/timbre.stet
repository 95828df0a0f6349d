// What a knock sounds like. It's the sum of a few tones that die away, some from the plank and some
// from whatever struck it.
import math { pi, tau }
import ./contact { Part }
import ./plank { Source, along }
import ./skeleton { Side }

pub const sample_rate = 32000.0
const sample_count = 6400
const headroom = 0.8

// All that a knock's sound depends on: what struck the plank, where, and how hard.
pub data Blow { source: Source, x: F64, force: F64 }

// A tone falls to about a third of its level every `ring` seconds.
data Tone { hertz: F64, level: F64, ring: F64 }

const plank_tones = [
  Tone { hertz: 150.0, level: 0.26, ring: 0.028 },
  Tone { hertz: 372.0, level: 0.24, ring: 0.022 },
  Tone { hertz: 715.0, level: 0.14, ring: 0.014 },
  Tone { hertz: 1190.0, level: 0.08, ring: 0.009 },
]

// A block of wood's overtones are out of tune with each other, which is why it knocks and doesn't
// sing.
const overtones = [1.0, 1.58, 2.41, 3.37, 4.62, 6.1]

table striker_hertz(side: Side, part: Part) -> F64 {
  :left  | :heel => 640.0
  :right | :heel => 730.0
  :left  | :toe  => 1060.0
  :right | :toe  => 1210.0
}

fn striker(source: Source) -> Tone {
  match source {
    :hand(_) => Tone { hertz: 78.0, level: 0.2, ring: 0.028 }
    :foot(sole) => Tone { hertz: striker_hertz(sole.side, sole.part), level: 0.34, ring: 0.014 }
  }
}

// A knock is deeper toward the plank's tip. A harder one is louder, and brighter too.
fn tones(blow: Blow) -> List<Tone> {
  out = along(blow.x)
  var found = List<Tone>()
  for i, tone in plank_tones {
    // Each of the plank's tones has places where a blow stirs it most.
    stirring = 0.5 + 0.5 * ((F64(i) + 0.5) * pi * out).sin().abs()
    found.push(Tone { ..tone, level: tone.level * stirring })
  }

  lowest = striker(blow.source)
  brightness = 0.45 + 0.35 * blow.force
  for i, ratio in overtones {
    level = lowest.level * (-brightness).powi(i)
    found.push(Tone { hertz: lowest.hertz * ratio, level, ring: lowest.ring / ratio })
  }

  for edit tone in found {
    tone.hertz *= (0.65 - out).exp2()
    tone.level *= headroom * blow.force.pow(0.75)
  }

  found
}

pub fn samples(blow: Blow) -> List<F32> {
  var mix = List.filled(sample_count, 0.0)
  for tone in tones(blow) { add_tone(edit mix, tone) }
  mix.map(sample => F32(sample))
}

// Each sample of a dying sine wave follows from the two before it, which is quicker than `sin`.
fn add_tone(edit mix: List<F64>, tone: Tone) {
  turn = tau * tone.hertz / sample_rate
  fade = (-1.0 / (tone.ring * sample_rate)).exp()
  pull = 2.0 * fade * turn.cos()
  var current = 0.0, next = tone.level * fade * turn.sin()
  for edit sample in mix {
    sample += current
    (current, next) = (next, pull * next - fade * fade * current)
  }
}
