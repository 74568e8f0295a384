.you { --wool: var(--yours); --stripe: #fff1d6 }
.neighbor { --wool: var(--his); --stripe: var(--gold) }

.wool { fill: var(--wool) }
.snow-edge { fill: #e3eaf7; stroke: #23204a22; stroke-width: 1 }
.snow-face { fill: #fffdf8 }
.snow-powder .snow-edge { fill: #f3f0fc }
.snow-wet .snow-edge { fill: #b4c8dc }
.snow-wet .snow-face { fill: #e4eef4 }
.dust { stroke: #cfc8ee; stroke-width: 4; stroke-linecap: round }
.gloss { fill: none; stroke: #fff; stroke-width: 6; stroke-linecap: round }
.drip { fill: #8fb4d4 }
.coal { fill: #2a2740 }
.tier path.coal { stroke: #8f9fd0; stroke-width: 1.5 }
.carrot { fill: #ee8434 }
.cheek { fill: #ee7f7a; opacity: 0.45 }
.track { fill: #23204a; opacity: 0.12 }
.quaver { stroke: #fffdf8; stroke-width: 3; stroke-linejoin: round; paint-order: stroke }

.pen, .twig, .swirl, .vein { fill: none; stroke-linecap: round; stroke-linejoin: round }
.pen { stroke: #2a2740; stroke-width: 3 }
.twig { stroke: #8a5f45; stroke-width: 5 }
.swirl { stroke: #d3def0; stroke-width: 4 }
.vein { stroke: var(--stripe); stroke-width: 2 }

.scarf { fill: none; stroke: var(--wool); stroke-width: 17 }
.scarf.stripes { stroke: var(--stripe); stroke-dasharray: 6 14; stroke-dashoffset: -8 }

.lane text { fill: var(--ink); font-size: 24px; text-anchor: middle }
.lane .turns { font-weight: bold; font-variant-numeric: lining-nums }
.lane .verdict { font-style: italic; stroke: var(--card-paper); stroke-width: 5; stroke-linejoin: round; paint-order: stroke }

.you .coat { fill: #eaa83c }
.you .sleeve { fill: #f5bd55 }
.you .skin { fill: #c98d66 }
.neighbor .coat { fill: #584a66 }
.neighbor .sleeve { fill: #6d5d7c }
.neighbor .skin { fill: #f1c3a4 }
.hair { fill: #43302e }
.whiskers { fill: #eceaea }
.nose { fill: #e48a7c }
.tweed { fill: #6b4f3a }
.trousers { fill: #3f4a75 }
.stripe { fill: var(--stripe) }
.pen.fine { stroke-width: 2.2 }
.steam { fill: none; stroke: #fffdf8; stroke-width: 2.5; stroke-linecap: round }
.puppet .scarf { stroke-width: 10 }
.puppet .stripes { stroke-dasharray: 4 8 }

.note-paper { fill: var(--card-paper) }
.bubble text { fill: var(--ink); font-size: 22px; font-style: italic; text-anchor: middle }
