/* The floor plan. Lengths here are millimetres of floor, unless a stroke is non-scaling. */
.viewport { position: relative; height: max(22rem, 100dvh - 16rem) }
#plan { display: block; width: 100%; height: 100%; user-select: none; touch-action: none }
#plan text { text-anchor: middle; pointer-events: none }

/* The zoom buttons get a strip of their own, so that they don't cover the room. */
#plan { padding-right: 2.6rem }
.viewport .zoomable-buttons { flex-direction: column }

/* The zoom buttons leave the picture easing, which would lag behind the fingers. */
.viewport.pinched .zoomable-picture { transition: none }

.walls { fill: light-dark(#3b3430, #6a6168) }
.floor { fill: light-dark(#fbf7ec, #26242a) }
.grid { fill: none; stroke: light-dark(#e2d9c4, #36333b); stroke-width: 14 }
.grid.faint { stroke-width: 4 }
.dimension { fill: var(--muted-foreground) }

.aisles, .aisle-middles { fill: none; stroke: var(--door); stroke-opacity: 0.13 }
.aisles { stroke-linecap: round }
.aisle-middles { stroke-linecap: square }

.counter, .counter-edge, .rails, .belt { fill: none; stroke-linejoin: round }
.counter-edge { stroke: light-dark(#c39b62, #6d5230) }
.counter { stroke: light-dark(#ebcf9f, #94744a) }
.staff-side { fill: light-dark(#e9e6dc, #302f36) }
.rails { stroke: light-dark(#8a8f98, #9a9fa8) }
.belt { stroke: light-dark(#3c414b, #15171c) }
.rejected :is(.counter, .counter-edge) { opacity: 0.35 }
.rejected .belt { stroke: light-dark(#9c3423, #b8432f) }

.tile { fill: light-dark(#d6e2ee, #27374f); stroke: light-dark(#eef4fa, #1f2c40); stroke-width: 16 }
.kitchen > rect { stroke: light-dark(#48648f, #6f8fc2); stroke-width: 30 }
.kitchen text { fill: light-dark(#34507d, #b4c9ec); font-weight: 700; letter-spacing: 0.3em }

.pillar rect { fill: light-dark(#6e655f, #7d757b); stroke: light-dark(#3b3430, #aaa1a8); stroke-width: 20 }
.pillar text { fill: #fff; dominant-baseline: central; font-size: 0.9em; font-weight: 600 }

.opening { fill: var(--panel); stroke: var(--door); stroke-width: 30 }
.landing { fill: var(--door); fill-opacity: 0.14; stroke: var(--door); stroke-width: 16; stroke-dasharray: 60 40 }
.door text { fill: var(--door); dominant-baseline: central; font-weight: 700 }

.stool { stroke: rgb(40 25 10 / 0.4); stroke-width: 14 }
.cut-off { fill: none; stroke: var(--muted-foreground); stroke-width: 24; pointer-events: all }
.seat text { fill: #2a2522; font-size: 180px; font-weight: 600; dominant-baseline: central }
.number-tab { stroke-width: 270; stroke-linecap: round; pointer-events: none }
.stool:hover { stroke: var(--marked); stroke-width: 45 }
.way { fill: none; stroke: var(--marked); stroke-linejoin: round; pointer-events: none }
.setting { pointer-events: none }
.saucer { fill: #fffdf8 }
.tea { fill: #a3b86c; stroke: #fffdf8; stroke-width: 12 }
.chopsticks { stroke: #7a4a2b; stroke-width: 9; stroke-linecap: round }

.fault, .clash {
  fill: rgb(225 60 40 / 0.18);
  stroke: var(--vermilion);
  stroke-width: 3px;
  stroke-dasharray: 7 4;
  vector-effect: non-scaling-stroke;
  pointer-events: none;
}
