// The stage, where the doll dances on his plank.
import ./commentary
import ./figure { Figure }
import ./hands
import ./performance
import ./presses
import ./rules/geometry { Point, point }
import ./rules/hold { Hold }
import ./rules/lessons { lesson_for }
import ./rules/plank { Knock, Plank, tip_x }
import ./scenery
import ./turn

const width = 1000.0
const height = 640.0
const spark_milliseconds = 260.0

pub view Stage() {
  dance = performance.show.dance

  <svg
    id="stage"
    viewBox="0 0 {width} {height}"
    role="img"
    aria-label="A wooden doll on a plank"
    // A mouse that only passes over the stage doesn't interrupt a demonstration or a replay.
    on.pointermove={if not performance.has_playback { follow(event) }}
    on.pointerdown={
      if not presses.admit(event) { return }
      follow(event)
      if not event.touch and event.button == 0 { performance.tap(:rap) }
    }
    // A mouse that wanders off mustn't leave him out of the plank's reach.
    on.pointerleave={
      if not event.touch and not performance.has_playback { performance.set_hold(Hold {}) }
    }
  >
    <scenery.Room/>
    <figure.Shadow doll={dance.doll}/>
    <scenery.Stool/>
    <Board plank={dance.plank}/>
    <scenery.Clamp/>
    <hands.Drumming plank={dance.plank} knocks={commentary.recent.knocks} now={dance.time}/>
    <hands.Holding doll={dance.doll}/>
    <Figure doll={dance.doll}/>
    if not performance.has_playback and turn.practicing is some(step) {
      <Target spot={lesson_for(step).hold.pointer()} aim={performance.hold.pointer()}/>
    }
    for knock in commentary.recent.knocks.filter(knock => knock.source is :foot(_))
        key (knock.time, knock.source) {
      <Spark knock={knock} plank={dance.plank} now={dance.time}/>
    }
  </svg>
}

fn follow(event: PointerEvent) {
  performance.set_hold(Hold.from_pointer(point(event.x, event.y) * (width / event.width)))
}

// The plank is a few thick strokes along the curve of its top surface, each a little lower.
view Board(plank: Plank) {
  curve = surface_points(plank)

  <g fill="none">
    <polyline points={curve} transform="translate(1 7)" stroke="#2b1a10" stroke-width="16"/>
    <polyline points={curve} transform="translate(0 7)" stroke="#d9a25c" stroke-width="13"/>
    <polyline
      points={curve}
      transform="translate(0 7)"
      stroke="#a8702f"
      stroke-dasharray="130 24 50 60"
    />
    <polyline
      points={curve}
      transform="translate(0 11)"
      stroke="#a8702f"
      stroke-dasharray="60 30 170 20"
    />
    <polyline
      id="plank"
      points={curve}
      transform="translate(0 2)"
      stroke="#f6d79e"
      stroke-width="3"
    />
  </g>
}

fn surface_points(plank: Plank) -> Text {
  List
    .filled_by(24, i => tip_x - 38.0 * F64(i))
    .map(x => "{x},{plank.surface(x).to_fixed(1)}")
    .join(" ")
}

// A burst where a foot has just landed, which is wider for a harder knock.
view Spark(knock: Knock, plank: Plank, now: Int) {
  :foot(sole) = knock.source else return
  age = F64(now - knock.time) / spark_milliseconds

  if age >= 1.0 { return }

  size = (0.7 + 1.6 * knock.force) * (0.6 + age)

  <path
    class="spark {sole.side.name}"
    d="M-15-3L-26-5M-12-10L-20-17M12-10L20-17M15-3L26-5M-9 15L-13 22M0 17V25M9 15L13 22"
    transform="translate({knock.x.to_fixed(1)} {plank.surface(knock.x).to_fixed(1)}) scale({size.to_fixed(2)})"
    opacity={1.0 - age}
  />
}

// Where to put the pointer for the step that's being practiced. A dot shows where it is now, since
// the arrow keys move no pointer.
view Target(spot: Point, aim: Point) {
  <g id="target" transform="translate({spot.x} {spot.y})" fill="none">
    <circle r="22" stroke="#17100b" stroke-width="8" opacity="0.6"/>
    <circle r="22" stroke="#fff" stroke-width="3.5" stroke-dasharray="9 4.8"/>
  </g>
  <circle
    id="aim"
    transform="translate({aim.x} {aim.y})"
    r="6"
    fill="#fff"
    stroke="#17100b"
    stroke-width="2"
  />
}
