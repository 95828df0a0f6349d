// The corner of the pub where he dances. Nothing here moves.

const flag_colors: [Literal] = ["#c2362b", "#e9d9b4", "#d9a03a", "#4f9db0"]

pub view Room() {
  <defs>
    <radialGradient id="lamplight" gradientUnits="userSpaceOnUse" cx="645" cy="310" r="620">
      <stop offset="0" stop-color="#6f8a62"/>
      <stop offset="0.45" stop-color="#2f5044"/>
      <stop offset="1" stop-color="#12231f"/>
    </radialGradient>
    <radialGradient id="floorlight" gradientUnits="userSpaceOnUse" cx="645" cy="600" r="620">
      <stop offset="0" stop-color="#6b4526"/>
      <stop offset="1" stop-color="#25160d"/>
    </radialGradient>
  </defs>
  <rect width="1000" height="640" fill="url(#lamplight)"/>
  for x in 10..1000 by 44 {
    <rect x={x} width="16" height="420" fill="#fff" opacity="0.025"/>
  }
  <rect y="420" width="1000" height="180" fill="#0c1512" opacity="0.45"/>
  <path d="M0 420H1000" stroke="#0c1512" stroke-width="10" opacity="0.5"/>
  for x in 18..1000 by 124 {
    <rect
      x={x}
      y="446"
      width="96"
      height="128"
      rx="3"
      fill="#0002"
      stroke="#ffffff0d"
      stroke-width="2"
    />
  }
  <rect y="596" width="1000" height="44" fill="url(#floorlight)"/>
  <path d="M0 596H1000M0 609H1000M0 626H1000" stroke="#0005" stroke-width="1.5"/>
  <Bunting/>
}

view Bunting() {
  <path d="M0 2Q500 62 1000 2" fill="none" stroke="#b9a57c" stroke-width="1.5" opacity="0.6"/>
  for i in 0..20 {
    out = (F64(i) + 0.5) / 20.0
    <path
      d="M-17 0H17L0 34Z"
      transform="translate({1000.0 * out} {2.0 + 120.0 * out * (1.0 - out)}) rotate({7.0 - 14.0 * out})"
      fill={flag_colors[i % flag_colors.size]}
      opacity="0.6"
    />
  }
}

pub view Stool() {
  <g stroke="#1d110a" stroke-width="2" stroke-linejoin="round">
    <path d="M30 586H130V596H30Z" fill="#4d2d17"/>
    <path d="M28 550H46L32 630H16ZM112 550H130L142 630H126Z" fill="#63391c"/>
    <rect x="8" y="534" width="146" height="20" rx="7" fill="#7b4a25"/>
  </g>
}

pub view Clamp() {
  <g fill="none" stroke-linecap="round" stroke-linejoin="round">
    <path d="M112 478V514M97 478H127" stroke="#b8bdb9" stroke-width="5"/>
    <path d="M118 499H78V561H118" stroke="#1b2124" stroke-width="13"/>
    <path d="M118 499H78V561H118" stroke="#566468" stroke-width="8"/>
    <path d="M101 516H123" stroke="#b8bdb9" stroke-width="6"/>
  </g>
}
