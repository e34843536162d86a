.report {
  grid-column: 1 / -1;
  display: grid;
  grid-template-columns: repeat(auto-fit, minmax(min(21rem, 100%), 1fr));
  gap: 0.9rem;
}

.pending { margin: 0; text-align: center }
.report .panel { grid-template-columns: minmax(0, 1fr) }
.schedule { --background: var(--panel); font-variant-numeric: tabular-nums }
@media screen { .schedule { max-height: 17rem } }
.schedule :is(td, th) { height: auto; padding-block: 0.3rem }
.schedule :is(td, th):last-child { padding-right: 0.6rem }

.wait { display: grid; grid-template-columns: minmax(4rem, 1fr) 3.2rem; align-items: center }
.wait .bar { order: -1; height: 0.55rem; border-radius: 0.3rem }

.close-ups { display: grid; grid-template-columns: 1fr 1fr; gap: 0.7rem }
.close-ups figure { --tone: var(--take-up); margin: 0 }
.close-ups .too-close { --tone: var(--vermilion) }
.close-ups svg { display: block; width: 100%; border-radius: 0.5rem; background: light-dark(#ebcf9f, #94744a) }
.close-ups figcaption { display: grid; margin-top: 0.35rem; color: inherit; text-align: center }
.close-ups span { color: var(--tone) }
.joint { stroke: #727987; stroke-width: 3 }
