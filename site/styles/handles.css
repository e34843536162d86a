.grip { cursor: grab; outline: none }
.grip:active { cursor: grabbing }
.kitchen-size { cursor: nwse-resize }
:is(.kitchen, .pillar):is(.chosen, :focus-visible) > rect { stroke: var(--handle); stroke-width: 55 }
.door:is(.chosen, :focus-visible) rect { stroke: var(--handle); stroke-width: 40; stroke-dasharray: none }

.straight path { fill: none; stroke: var(--handle); stroke-linecap: round; opacity: 0 }
.straight.pointed-at path { opacity: 0.25 }
.straight:is(.chosen, :focus-visible) path { opacity: 0.45 }

.take-up { pointer-events: none }
.take-up path { fill: none; stroke: var(--take-up); stroke-linecap: round; opacity: 0.55 }
.take-up text { fill: var(--take-up); font-size: 0.9em; font-weight: 700; dominant-baseline: central }

.handle > :is(circle, rect, path) {
  fill: var(--panel);
  stroke: var(--handle);
  stroke-width: 1.75px;
  vector-effect: non-scaling-stroke;
}

.handle text { fill: var(--handle); font-size: 0.95em; font-weight: 700; dominant-baseline: central }
.handle:is(.pointed-at, .chosen, :focus-visible) > * { fill: var(--handle) }
.handle:is(.pointed-at, .chosen, :focus-visible) > text { fill: var(--panel) }

/* An unseen rim makes a small handle easier to hit. */
#plan .reach { fill: transparent; stroke: transparent; stroke-width: 10px }
@media (pointer: coarse) { #plan .reach { stroke-width: 20px } }

.guides { opacity: 0.45; pointer-events: none }
.guides.shown { opacity: 1 }
.guides > * { fill: none; stroke: var(--handle); stroke-dasharray: 3 3; vector-effect: non-scaling-stroke }
