// A steady beat, which the page drums by itself.
import ./contact { Tap }

pub const slowest_tempo = 80
pub const fastest_tempo = 220

// A tempo is in beats a minute.
pub type Tempo = Int where slowest_tempo <= it <= fastest_tempo
pub data Pulse { finger: Tap, tempo: Tempo }

pub fn Pulse.period(self) -> Int { 60000 / @tempo }
