.report {
  grid-column: 1 / -1;
  display: grid;
  grid-template-columns: repeat(auto-fit, minmax(min(21rem, 100%), 1fr));
  gap: 0.9rem;
}

.report .panel { grid-template-columns: minmax(0, 1fr); align-content: start }
.schedule { font-variant-numeric: tabular-nums }
@media screen { .schedule { max-height: 24rem } }

.wait { display: grid; grid-template-columns: 3.2rem minmax(4rem, 1fr); align-items: center }
.wait .bar { height: 0.55rem; border-radius: 0.3rem }
