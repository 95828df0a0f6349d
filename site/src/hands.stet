// The player's two hands.
import ./keys
import ./rules/contact { Tap }
import ./rules/doll { Doll }
import ./rules/geometry { down, point }
import ./rules/plank { Knock, Plank }

const knuckle_y = 418.0
const hover_y = 500.0
const lifting_milliseconds = 170.0

// This hand holds the stick, which goes into the doll's back.
pub view Holding(doll: Doll) {
  socket = doll.hips + doll.body.carry(point(-20.0, -58.0))
  tilt = down.angle_to(doll.body).to_degrees() * 0.15

  <g
    class="hand"
    transform="translate({socket.x.to_fixed(1)} {socket.y.to_fixed(1)}) rotate({tilt.to_fixed(2)})"
  >
    <rect class="stick" x="-480" y="-4" width="480" height="8" rx="4"/>
    <g transform="translate(-420 0) scale(1.12)">
      <path class="skin" d="M-70-20Q-40-22-24-30Q0-36 16-20L20 18Q-20 38-44 24L-70 22Z"/>
      for x in [-28, -13, 2, 17] {
        <rect class="skin" x={x} y="-9" width="16" height="41" rx="8"/>
      }
      <path class="skin" d="M-14-31Q20-32 48-17Q55-6 43-4L2-11"/>
      <path class="sleeve" d="M-300-40L-76-30V32L-300 50Z"/>
      <rect class="cuff" x="-84" y="-27" width="24" height="56" rx="6"/>
    </g>
  </g>
}

// This hand drums, and each of its fingers wears the letter of its key.
pub view Drumming(plank: Plank, knocks: [Knock], now: Int) {
  dip = 10.0 * (Tap.all.map(finger => depth(finger, knocks, now)).max() else 0.0)

  <g class="hand" transform="translate(0 {dip.to_fixed(1)})">
    <path class="skin" d="M300 368Q352 376 376 414Q392 444 384 455Q372 464 362 444L330 410Z"/>
    <path class="skin" d="M160 362Q220 354 262 356Q322 360 348 420L300 432H238Q222 410 160 414Z"/>
    <path class="sleeve" d="M-10 356L160 354V422L-10 450Z"/>
    <rect class="cuff" x="150" y="356" width="26" height="64" rx="6"/>
    for finger in Tap.all {
      tip = hover_y + (plank.surface(finger.x) - hover_y) * depth(finger, knocks, now) - dip
      <Finger finger={finger} length={(tip - knuckle_y).round()}/>
    }
  </g>
}

view Finger(finger: Tap, length: F64) {
  <g class="finger-{finger.name}" transform="translate({finger.x} {knuckle_y + length})">
    <path class="skin" d="M-30 {-length}Q-13-56-13-13A13 13 0 0 0 13-13Q17-56-1 {-length}"/>
    <path class="crease" d="M-7-42Q0-41 5-44M-8-48Q-2-47 4-50"/>
    <rect class="nail" x="-10" y="-28" width="20" height="23" rx="7"/>
    <text y="-11">{keys.letter(finger)}</text>
  </g>
}

// This is 1 while the finger is on the plank, and falls to 0 as it lifts.
fn depth(finger: Tap, knocks: [Knock], now: Int) -> F64 {
  latest = knocks.last_where(knock => knock.source == :hand(finger)) else return 0.0
  (1.3 - F64(now - latest.time) / lifting_milliseconds).clamp(0.0, 1.0)
}
