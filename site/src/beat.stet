// The player's own finger and tempo. A demonstration drums with its lesson's instead.
import ./rules/contact { Tap }
import ./rules/pulse { Pulse, Tempo }

pub var pulse = Pulse { finger: :rap, tempo: 130 }

pub fn set_finger(finger: Tap) { @pulse.finger = finger }

pub fn set_tempo(tempo: Tempo) { @pulse.tempo = tempo }
