#doll { stroke: #2b1a10; stroke-width: 1.6; stroke-linejoin: round; stroke-linecap: round; --cloth: #fbf1dc; --bare: #e3b378 }

/* His left side is the far one, so it's in shade. */
.left { --cloth: #d9c9aa; --bare: #c4935a }

.cloth { fill: var(--cloth) }
.bare { fill: var(--bare) }
.clog { fill: var(--foot) }
.sole { fill: #6b3f1d }
.coat { fill: #c2362b }
.felt { fill: #241d1c }
.hair { fill: #54301a; stroke-width: 1 }
.face { fill: #f3cf9f }
.nose { fill: #eba077; stroke-width: 1.2 }
.cheek { fill: #ec8a72; stroke: none }
.brass { fill: #f2c14e; stroke-width: 1 }
.kerchief { fill: #2f7f6b }
.feather { fill: var(--left-foot) }
.shade { fill: #0003; stroke: none }
.ink { fill: none }
.chain { fill: none; stroke: #f2c14e; stroke-width: 2; stroke-dasharray: 1 3 }
.seam { stroke: #0002 }
.stripe { stroke: #c2362b; stroke-width: 5; stroke-linecap: butt }
.shadow { fill: none; stroke: #06100c; stroke-linecap: round; stroke-linejoin: round; opacity: 0.2 }
