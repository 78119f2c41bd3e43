.panels [role=tablist] { margin: 0; padding: 0 1.1rem }

.panel {
  display: grid;
  grid-template-columns: minmax(0, 1fr);
  gap: 0.75rem;
  margin: 0;
  padding: 0.9rem 1.1rem 1.1rem;
}

.pairs { display: grid; grid-template-columns: repeat(2, minmax(0, 1fr)); gap: 0.6rem 0.9rem }
.hint { margin: 0; color: var(--muted-foreground); font-size: 0.875rem }
.number-field input { width: 100%; min-width: 0; font-variant-numeric: tabular-nums }
.number-field .input > span { white-space: nowrap }
.number-field .input:has(:invalid) { border-color: var(--hazard); outline-color: var(--hazard) }

.rows {
  display: grid;
  grid-template-columns: minmax(0, 1fr);
  gap: 0.35rem;
  margin: 0;
  padding: 0;
  list-style: none;
  outline: none;
}

.rows > li { display: flex; align-items: center; gap: 0.15rem; margin: 0 }

.boat-row > div {
  flex: 1;
  min-width: 0;
  margin-inline-start: 0.6rem;
  line-height: 1.3;
  overflow-wrap: anywhere;
}

.boat-row strong { color: var(--boat) }
.boat-row small { display: block; color: var(--muted-foreground) }

.boat-form { width: min(38rem, 100vw - 2rem); max-width: none }
.boat-form form { max-width: none }
.boat-form h2, .boat-form h3 { margin: 0 }

.speed-fields {
  display: grid;
  grid-template-columns: minmax(0, 1fr) 12rem;
  gap: 1rem;
  align-items: start;
}

.presets { display: flex; flex-wrap: wrap; gap: 0.35rem }
.presets .hint { flex-basis: 100% }

.polar text { fill: var(--muted-foreground); font-size: 12px; text-anchor: middle }
.polar .ring { fill: none; stroke: var(--border) }
.polar .no-go { fill: var(--hazard); opacity: 0.12 }

.polar .speeds {
  fill: var(--sailing);
  fill-opacity: 0.2;
  stroke: var(--sailing);
  stroke-linejoin: round;
  stroke-width: 2;
}

.buoy-row, .waypoint-row > div { flex: 1; font-variant-numeric: tabular-nums }
.buoy-row strong, .trip-leg strong { margin-inline-end: 0.4rem }

.route-hint { padding-top: 0.75rem; border-top: 1px solid var(--border) }
.waypoint-row { font-size: 0.875rem }
.waypoint-row .title { margin-inline-end: 0.6rem; color: var(--route); font-weight: 600 }

.layouts { display: grid; grid-template-columns: repeat(4, minmax(0, 1fr)); gap: 0.4rem }
.layouts .hint { grid-column: 1 / -1 }

.layouts button {
  flex-direction: column;
  gap: 0.1rem;
  height: auto;
  padding: 0.4rem 0;
  font-size: 0.75rem;
}

.layouts svg { width: 2.5rem; height: 2rem }
.layouts polygon { fill: none; stroke: currentColor; stroke-width: 1.2 }
.layouts circle { fill: var(--buoy) }

.rows > .shoal-row { display: grid; grid-template-columns: minmax(0, 1fr) 8rem auto; gap: 0.4rem }
.shoal-row input { width: 100%; min-width: 0 }
.shoal-row span { white-space: nowrap }
