// What the keyboard does.
import ./performance
import ./rules/contact { Tap }
import ./speaker { Speaker }

const nudge = 10

// Each finger rests on its home key, and either hand will do.
table keys_of(finger: Tap) -> (Str, Str) {
  :tick  => ("A", ";")
  :pat   => ("S", "L")
  :rap   => ("D", "K")
  :thump => ("F", "J")
}

pub fn letter(finger: Tap) -> Str { keys_of(finger).0 }

fn finger_on(key: Str) -> Tap? {
  Tap.all.first_where(finger => keys_of(finger).0 == key or keys_of(finger).1 == key)
}

// On any other keyboard, the keys in the same places work.
table finger_at(place: Str) -> Tap? {
  "KeyA" or "Semicolon" => :tick
  "KeyS" or "KeyL"      => :pat
  "KeyD" or "KeyK"      => :rap
  "KeyF" or "KeyJ"      => :thump
  else                  => none
}

// A keyboard for another alphabet types no R, so there the key in its place will do.
fn is_record_key(event: KeyEvent) -> Bool {
  event.key is "r" | "R" or (event.code == "KeyR" and not event.key.is_ascii())
}

// A slider needs the arrow keys for itself, but the drumming keys should still work there.
pub fn keep_arrows(event: KeyEvent) {
  if event.key.starts_with("Arrow") { event.stop_propagation() }
}

pub fn press(event: KeyEvent) {
  if event.ctrl or event.meta or event.alt { return }
  match event.key {
    "ArrowUp" => move_stick(nudge, 0)
    "ArrowDown" => move_stick(-nudge, 0)
    "ArrowLeft" => move_stick(0, -nudge)
    "ArrowRight" => move_stick(0, nudge)
    else => {
      finger = finger_on(event.key.upper_ascii()) else finger_at(event.code)
      if finger is none and not is_record_key(event) { return }
      if not event.repeat {
        if finger is some(drumming) {
          performance.tap(drumming)
        } else {
          performance.toggle_recording()
        }
      }
    }
  }

  event.prevent_default()
}

// This can set him down on the plank before anyone has tapped it, and that has to be heard too.
fn move_stick(up: Int, forward: Int) {
  Speaker.wake()
  performance.nudge_hold(up, forward)
}
