// The things that can strike the plank.
import json { Json }
import ./skeleton { Side }

// Each finger of the drumming hand strikes at its own place, and harder than the one before.
pub table Tap | label: Str | x: F64 | speed: F64 {
  tick        | "Tick"     | 262.0  | 1050.0
  pat         | "Pat"      | 291.0  | 1400.0
  rap         | "Rap"      | 320.0  | 1800.0
  thump       | "Thump"    | 349.0  | 2250.0
}

pub Tap is Json

// `reach` is how far in front of the ankle that part of the sole is.
pub table Part | reach: F64 {
  heel         | -13.0
  toe          | 40.0
}

pub data Contact { side: Side, part: Part }

pub const all = [
  Contact { side: :left, part: :heel },
  Contact { side: :left, part: :toe },
  Contact { side: :right, part: :heel },
  Contact { side: :right, part: :toe },
]

// Whatever goes through `all` takes in each heel and each toe, once.
claim every sole: Contact { all.count(listed => listed == sole) == 1 }
