.hand { stroke: #2b1a10; stroke-width: 1.8; stroke-linejoin: round; stroke-linecap: round }
.stick { fill: #c98f4c }
.skin { fill: #c98c62 }
.crease { fill: none; stroke: #96603d }
.nail { fill: #f3d9c0; stroke: #96603d }
.sleeve { fill: #2c3e5c }
.cuff { fill: #3d547a }
text { fill: #3a2212; stroke: none; font-size: 16px; font-weight: 700; text-anchor: middle }
