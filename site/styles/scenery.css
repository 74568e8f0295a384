/* The light goes from afternoon to night, a step for each ball. */
@property --zenith { syntax: "<color>"; inherits: true; initial-value: #8fc1d8 }
@property --horizon { syntax: "<color>"; inherits: true; initial-value: #fbebcb }

.hour-0 { --dusk: 0%; --zenith: #8fc1d8; --horizon: #fbebcb; --sun: -290px }
.hour-1 { --dusk: 12%; --zenith: #8bb0d6; --horizon: #fddcb0; --sun: -255px }
.hour-2 { --dusk: 32%; --zenith: #8490c6; --horizon: #fbbf9c; --sun: -210px }
.hour-3 { --dusk: 58%; --zenith: #565c9e; --horizon: #eb9e9c; --night: 0.3 }
.hour-4 { --dusk: 82%; --zenith: #303a78; --horizon: #a479a6; --night: 0.7 }
.hour-5 { --dusk: 100%; --zenith: #171f4d; --horizon: #4a5298; --night: 1 }

.stage {
  position: relative;
  overflow: hidden;
  background: linear-gradient(var(--zenith), var(--horizon) 68%);
  transition: --zenith 4s, --horizon 4s;
}

.stage > * {
  position: absolute;
  inset: 0;
  width: 100%;
  height: 100%;
  will-change: transform;
}

.shadow { fill: #23204a; opacity: 0.2 }
.lifted { filter: drop-shadow(0 -1px 2px #23204a40) }
.white, .glitter { fill: #fffdf8 }
.gold { fill: var(--gold) }

/* Each of these papers has a color by day and another by night. */
.far-hill { --day: #c3d3e6; --dark: #566099 }
.near-hill { --day: #dae5f1; --dark: #7380b5 }
.far-snow { --day: #dce8f4; --dark: #9facd8 }
.near-snow { --day: #cfdff0; --dark: #8f9fd0 }
.snow-powder .far-snow { --day: #ebebfa; --dark: #b0b2e2 }
.snow-powder .near-snow { --day: #dfe0f6; --dark: #a2a5da }
.snow-wet .far-snow { --day: #c5d5df; --dark: #8c9fc2 }
.snow-wet .near-snow { --day: #b4c8d6; --dark: #7c91b8 }
.puddle { --day: #8fadc6; --dark: #5d71a2 }
.roof-snow { --day: #fffdf8; --dark: #c6cef0 }
.ice { --day: #eef8ff; --dark: #c0cff2 }
.fir { --day: #5d8f88; --dark: #263f5e }
.slate { --day: #5d5873; --dark: #2a2a52 }
.brick { --day: #a85a4c; --dark: #5c3552 }
.gutter { --day: #454a66; --dark: #20234a }
.trim { --day: #fff6e4; --dark: #c0bcd8 }
.picket { --day: #b07d52; --dark: #775760 }
.pale-picket { --day: #cc9c6b; --dark: #957273 }
.rail { --day: #82583c; --dark: #523b4c }
.glass { --day: #e9dfb8; --dark: #ffd877 }
.you .wall { --day: #eebf7c; --dark: #85657a }
.you :is(.door, .curtain) { --day: #c8564a; --dark: #973f50 }
.neighbor .wall { --day: #a9c2ae; --dark: #526688 }
.neighbor :is(.door, .curtain) { --day: #38787a; --dark: #24526a }

.far-hill, .near-hill, .far-snow, .near-snow, .roof-snow, .ice, .fir, .slate, .brick, .gutter,
.puddle, .trim, .picket, .pale-picket, .rail, .glass, .wall, .door, .curtain {
  fill: color-mix(in oklab, var(--day), var(--dark) var(--dusk));
  transition: fill 4s;
}

.seam { stroke: #23204a; stroke-width: 1.5; opacity: 0.1 }
.wreath { fill: none; stroke: #2f5d4a; stroke-width: 8; stroke-dasharray: 6 1 }
.smoke { fill: none; stroke: #fffdf8; stroke-width: 7; stroke-linecap: round; opacity: 0.5 }

.sun, .moon, .stars, .clouds { transition: translate 4s, opacity 4s }
.sun { translate: 10px var(--sun, -80px) }
.sunlight { fill: #ffd27d }
.moon { translate: -265px calc(-440px - 90px * var(--night, 0)); opacity: var(--night, 0) }
.moonlight { fill: #fff0bf }
.stars { fill: #ffeab0; opacity: var(--night, 0) }
.clouds { opacity: calc(0.75 - 0.75 * var(--night, 0)) }

.snowfall i {
  position: absolute;
  top: -12px;
  aspect-ratio: 1;
  border-radius: 50% 35% 55% 40%;
  background: #fffdf8;
  opacity: 0.8;
  animation: fall linear infinite;
}

.snow-powder .snowfall i { scale: 0.55 }
.snow-wet .snowfall i { scale: 0.9 1.9; opacity: 0.6 }

@keyframes fall {
  25% { translate: 22px 25vh }
  50% { translate: 4px 50vh }
  75% { translate: 30px 75vh }
  100% { translate: 14px 100vh }
}

@media (prefers-reduced-motion: reduce) {
  .snowfall { display: none }
}
