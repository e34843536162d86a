/* What changes on a tablet, on a phone and on paper. */
@media (max-width: 62rem) {
  .masthead > p { display: none }
  .desk { grid-template-columns: minmax(0, 1fr) }
  .sidebar { grid-template: none / repeat(auto-fit, minmax(min(17rem, 100%), 1fr)) }

  /* The zoom buttons move their strip to below the room. */
  .viewport { height: min(68vw + 2.6rem, 85dvh) }
  #plan { padding: 0 0 2.6rem }
  .viewport .zoomable-buttons { flex-direction: row }
}

@media (max-width: 38rem) {
  .masthead { gap: 0.45rem; padding-inline: 0.6rem }
  .masthead h1 { font-size: 1.1rem }
  .masthead > img { display: none }
  .toolbar { gap: 0 }
  .desk { gap: 0.6rem; padding: 0.6rem 0.5rem 2rem }

  .figures { grid-template-columns: repeat(3, 1fr) }
  .figures > div { padding: 0.4rem 0.7rem }
  .figures > #spacing { grid-column: span 2 }
  .figures > :nth-child(-n + 2) { border-bottom: 1px solid var(--border) }
  .figures > div:nth-child(3) { border-left: 0 }
  .figures .figure { font-size: 1.35rem; line-height: 1.6rem }

  .verdict { flex-wrap: wrap; row-gap: 0.2rem }
  .verdict .hint { width: 100% }
  .handle > * { transform: scale(1.6) }
  .playback { flex-wrap: wrap }
  .playback p { margin: 0 }
  .playback .wait-scale { order: 0; margin-left: auto }
  #marked-plate { order: 1; width: 100% }
}

@media print {
  .masthead { background: none; color: inherit }
  .toolbar, .playback, .inspector, .handle.bend, .kitchen-size, .zoomable-buttons, .panel > header button { display: none }
  .viewport { height: 12cm }
  .stage, .sidebar .panel { break-inside: avoid }
}
