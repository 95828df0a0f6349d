// The drawing of the doll. Each piece is drawn hanging straight down from a pin at the origin, and
// is then put where the skeleton says.
import ./rules/doll { Doll }
import ./rules/geometry { Point, down, point }
import ./rules/skeleton { Chain, Piece, Side }

pub view Figure(doll: Doll) {
  <g id="doll" transform="translate({doll.hips.x.to_fixed(2)} {doll.hips.y.to_fixed(2)})">
    <Arm side={:left} chain={doll.arm(:left)}/>
    <Leg side={:left} chain={doll.leg(:left)}/>
    <Leg side={:right} chain={doll.leg(:right)}/>
    <g class="body" transform={placing(Piece { pin: Point {}, direction: doll.body })}>
      <Head/>
      <Jacket/>
    </g>
    <Arm side={:right} chain={doll.arm(:right)}/>
  </g>
}

fn placing(piece: Piece) -> Text {
  degrees = down.angle_to(piece.direction).to_degrees()
  "translate({piece.pin.x.to_fixed(2)} {piece.pin.y.to_fixed(2)}) rotate({degrees.to_fixed(2)})"
}

view Leg(side: Side, chain: Chain) {
  <g class="leg {side.name}">
    <g class="upper" transform={placing(chain.upper)}>
      <path class="bare" d="M-10 62H10V84A10 10 0 0 1-10 84Z"/>
      <path class="cloth" d="M-17 0A17 17 0 0 1 17 0Q20 36 13 71H-13Q-20 36-17 0Z"/>
      <path class="seam" d="M-6 8V63M6 8V63"/>
      <rect class="clog" x="-14" y="64" width="28" height="7" rx="2"/>
    </g>
    <g class="lower" transform={placing(chain.lower)}>
      <path class="bare" d="M-11 0A11 11 0 0 1 11 0L7 84A7 7 0 0 1-7 84Z"/>
      <path class="cloth" d="M-11 15H11L8 70H-8Q-16 34-11 15Z"/>
      <path class="stripe" d="M-11 26H9.5M-11 38H9M-10 50H8.5M-8 62H8"/>
      <circle class="brass" r="3.5"/>
    </g>
    <g class="tip" transform={placing(chain.tip)}>
      <path class="clog" d="M-12-7H9Q13 4 28 5Q44 5 45 15H-15Q-17 3-12-7Z"/>
      <path class="sole" d="M-15 14H45Q44 20 40 20H14L2 17V20H-14Z"/>
      <circle class="brass" r="3"/>
    </g>
  </g>
}

view Arm(side: Side, chain: Chain) {
  <g class="arm {side.name}">
    <g class="tip" transform={placing(chain.tip)}>
      <path class="bare" d="M-6-4H6L7 4Q15 6 13 13L8 12Q8 23 0 23Q-9 23-8 10Z"/>
    </g>
    <g class="lower" transform={placing(chain.lower)}>
      <path class="cloth" d="M-9 0A9 9 0 0 1 9 0L8 54H-8Z"/>
      <rect class="coat" x="-9" y="47" width="18" height="8" rx="2"/>
    </g>
    <g class="upper" transform={placing(chain.upper)}>
      <path class="cloth" d="M-12 0A12 12 0 0 1 12 0L9 56A9 9 0 0 1-9 56Z"/>
      <rect class="clog" x="-11.5" y="25" width="23" height="6" rx="2"/>
      <circle class="brass" r="4"/>
      <circle class="brass" cy="56" r="3"/>
    </g>
  </g>
}

view Jacket() {
  <path
    class="coat"
    d="M-31-104Q-30-122-8-124H12Q31-121 33-102Q39-50 33-14L35 14L18 6L4 15L-33 10Q-27-44-31-104Z"
  />
  <path class="shade" d="M-31-104Q-30-122-8-124Q-22-70-14 12L-33 10Q-27-44-31-104Z"/>
  <path class="cloth" d="M2-124H14Q24-122 28-116L20-80Z"/>
  for y in [-70, -52, -34, -16] { <circle class="brass" cx="21" cy={y} r="3.2"/> }
  <path class="chain" d="M21-34Q8-14-6-30"/>
  <path class="ink" d="M-14-31H2"/>
  <path class="kerchief" d="M-12-130H16L18-124L34-130L32-116L20-120L26-103L14-108L13-120H-13Z"/>
}

view Head() {
  <rect class="bare" x="-8" y="-138" width="19" height="18"/>
  <ellipse class="face" cx="3" cy="-162" rx="31" ry="32"/>
  <path class="hair" d="M-27-180H-6Q-6-166-10-152L-17-154Q-18-146-22-143Q-33-160-27-180Z"/>
  <ellipse class="face" cx="-16" cy="-160" rx="5" ry="7"/>
  <circle class="cheek" cx="2" cy="-153" r="7"/>
  <ellipse class="felt" cx="9" cy="-167" rx="2.2" ry="3.2"/>
  <ellipse class="felt" cx="25" cy="-167" rx="1.8" ry="3"/>
  <path class="ink" d="M3-174Q8-178 13-175M22-175Q26-178 29-174M11-143Q17-137 23-143"/>
  <path
    class="hair"
    d="M19-153Q10-154 5-148Q2-147 0-151Q1-141 11-145L19-148L26-145Q37-142 37-152Q34-147 31-149Q26-154 19-153Z"
  />
  <ellipse class="nose" cx="20" cy="-157" rx="6" ry="5"/>
  <g transform="rotate(-7 0 -184)">
    <path class="felt" d="M-25-184Q-27-220 3-220Q32-220 30-184Z"/>
    <path class="coat" d="M-25-194H30V-184H-25Z"/>
    <path class="felt" d="M-38-189Q2-181 43-189Q44-180 32-179H-27Q-39-180-38-189Z"/>
    <path class="feather" d="M-15-190Q-40-204-37-232Q-15-218-15-190Z"/>
  </g>
}

// His shadow on the wall, in a few thick strokes.
pub view Shadow(doll: Doll) {
  limbs = Side.all.map(
    side => outline(doll.leg(side), point(34.0, 12.0)) + outline(doll.arm(side), point(0.0, 14.0))
  )

  <g
    class="shadow"
    transform="translate({(doll.hips.x + 74.0).to_fixed(1)} {(doll.hips.y + 16.0).to_fixed(1)})"
  >
    <path d={limbs.join("")} stroke-width="21"/>
    <g transform={placing(Piece { pin: Point {}, direction: doll.body })}>
      <path d="M0-16V-94M3-160V-188" stroke-width="62"/>
      <path d="M-36-180L40-189" stroke-width="9"/>
    </g>
  </g>
}

// A path through a limb's pins, and on to a spot on its last piece.
fn outline(chain: Chain, end: Point) -> Text {
  spots = [chain.upper.pin, chain.lower.pin, chain.tip.pin, chain.tip.at(end)]
  "M" + spots.map(spot => "{spot.x.to_fixed(1)} {spot.y.to_fixed(1)}").join("L")
}
