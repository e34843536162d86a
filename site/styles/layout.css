html, body { background: var(--paper) }

.masthead {
  display: flex;
  align-items: center;
  gap: 0.7rem;
  padding: 0.45rem 1.25rem;
  background: var(--indigo);
  color: #f8f2e6;
}

.masthead h1 { margin: 0; font-size: 1.45rem; color: inherit; white-space: nowrap }
.masthead > p { margin: 0.2rem 0 0 0.4rem; color: #bcc6de }
.toolbar { display: flex; gap: 0.15rem; margin-left: auto }
.toolbar > button { color: inherit }
.toolbar > button:is(:hover, [aria-expanded="true"]) { background: rgb(255 255 255 / 0.14) }
.toolbar > button:focus-visible { outline-color: #fff }
.sample { display: grid; padding-block: 0.3rem; text-align: start }

.desk {
  display: grid;
  grid-template-columns: minmax(0, 1fr) 20rem;
  align-items: start;
  gap: 0.9rem;
  max-width: 110rem;
  margin: 0 auto;
  padding: 0.9rem 1.25rem 3rem;
}

.stage, .panel { border: 1px solid var(--border); border-radius: 0.7rem; background: var(--panel) }
.stage { overflow: hidden }
.sidebar { display: grid; grid-template-rows: auto auto 1fr; align-self: stretch; gap: 0.9rem }
.panel { display: grid; align-content: start; gap: 0.65rem; padding: 0.8rem 1rem 1rem }
.panel h2 { margin: 0; font-size: 1.1rem }
.panel p { margin: 0 }
.panel > header { display: flex; align-items: center; gap: 0.4rem; height: 1.6rem }
.panel > header h2 { margin-right: auto }
.hint { color: var(--muted-foreground); font-size: 0.8rem }

/* It's as tall as its tallest content, so that the fields below stay put. */
.inspector { min-height: 13rem }
.inspector:focus-visible { outline: 2px solid var(--handle) }
.beside { align-self: end; display: flex; align-items: center; min-height: 2rem }
.instructions { display: grid; gap: 0.3rem; margin: 0; padding: 0; list-style: none }
.instructions li { display: flex; align-items: center; gap: 0.6rem; margin: 0; font-size: 0.85rem }
.sign { flex: none; width: 0.9rem; height: 0.9rem }
.sign:is(.for-corner, .for-bend) { border: 2px solid var(--handle) }
.sign.for-corner { border-radius: 50% }
.sign.for-bend { transform: rotate(45deg) scale(0.8) }
.sign.for-straight { height: 0.35rem; background: light-dark(#3c414b, #9a9fa8) }
.sign.for-pillar { background: #7d757b }
.sign.for-door { border: 1px dashed var(--door); border-bottom: 3px solid var(--door) }

.fields { display: grid; grid-template-columns: 1fr 1fr; gap: 0.5rem 0.7rem }
.field { gap: 0.15rem; min-width: 0; margin: 0; font-weight: 400 }
.field > :first-child { color: var(--muted-foreground); font-size: 0.8rem }
.field :is(input, select) { width: 100%; min-width: 0; font-variant-numeric: tabular-nums }
.beside + .field { grid-column: 1 / -1 }
.field .input:has(:invalid) { border-color: var(--vermilion) }

/* Nothing above the floor plan may change height, or the plan would jump during a drag. */
.figures { display: grid; grid-template-columns: repeat(5, 1fr); gap: 0; margin: 0; border-bottom: 1px solid var(--border) }
.figures > div { padding: 0.55rem 0.2rem 0.55rem min(1rem, 1.1vw); white-space: nowrap }
.figures > div + div { border-left: 1px solid var(--border) }
.figures dd { margin: 0 }
.figures dt, .figures .note { height: 1.15rem; color: var(--muted-foreground); font-size: 0.8rem; font-weight: 400 }
.figures .figure { font: 700 1.6rem / 2rem var(--font-heading); font-variant-numeric: lining-nums tabular-nums }

.verdict {
  --tone: var(--take-up);
  display: flex;
  align-items: center;
  gap: 0.6rem;
  min-height: 2.9rem;
  padding: 0.4rem 1rem;
  background: color-mix(in oklab, var(--tone) 11%, var(--panel));
}

.verdict.has-warning { --tone: light-dark(#9a6200, #f2b64d) }
.verdict.is-rejected { --tone: var(--vermilion) }
.verdict p { flex: 1; margin: 0 }
.verdict .hint { flex: none }
.verdict :is(strong, svg) { flex: none; color: var(--tone) }
