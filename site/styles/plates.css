.moving { pointer-events: none }
.joints { fill: none; stroke: #727987 }
.marked { fill: none; stroke: var(--marked); stroke-width: 45 }

/* As in a real restaurant, the colour of a plate's rim goes with what's on it. */
.dish.salmon { --rim: #7db4e6; --topping: #f5854f }
.dish.tuna { --rim: #e9c46a; --topping: #c92a3e; --grain: #e2606c }
.dish.egg { --rim: #f6f1e7; --topping: #f6c934 }
.dish.cucumber_roll { --rim: #8fc79a; --topping: #4f9d3a }
.dish.roe { --rim: #e0705c; --topping: #ff6a1f }
.dish.prawn { --rim: #b9a3de; --topping: #ffb9a0; --grain: #f0603a }
.dish.mackerel { --rim: #f2b5c4; --topping: #7f9bb3; --grain: #2f4558 }

circle.plate { fill: var(--topping) }
.rim { fill: var(--rim) }
.well { fill: #fffdf8 }
.topping { fill: var(--topping) }
.nori { fill: #1d2b22 }
.grain { stroke: var(--grain, #ffe3cf); stroke-width: 3 }
.beads { stroke: var(--topping); stroke-width: 13; stroke-linecap: round }

.playback { display: flex; align-items: center; gap: 0.6rem; min-height: 2.9rem; padding: 0.4rem 1rem }
.playback p { display: flex; align-items: center; gap: 0.45rem; margin: 0 0 0 0.4rem; font-variant-numeric: tabular-nums }
.playback .wait-scale { margin-left: auto; color: var(--muted-foreground); font-size: 0.8rem }

.wait-scale span {
  width: 4rem;
  height: 0.55rem;
  border-radius: 0.3rem;
  background: linear-gradient(90deg in oklch, oklch(0.82 0.12 135), oklch(0.82 0.12 25));
}

.sign.for-marked { border: 3px solid var(--marked); border-radius: 50% }
