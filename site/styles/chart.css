.chart { display: block; width: 100%; user-select: none }
.chart text { fill: var(--ink); font-size: 14px; text-anchor: middle; dominant-baseline: central }

.chart .caption, .chart .place-name {
  paint-order: stroke;
  stroke: var(--water);
  stroke-width: 3px;
  stroke-linejoin: round;
}

.chart .caption { font-weight: 600 }
.chart .place-name { font-family: var(--font-heading); font-size: 15px; font-style: italic }

.water { fill: var(--water) }
.foreshore { fill: none; stroke: var(--shallow); stroke-linejoin: round }
.land { fill: var(--land); fill-rule: evenodd; stroke: var(--coast); stroke-width: 1.5 }
.chart .grid { stroke: var(--ink); stroke-opacity: 0.08 }
.jetty { fill: var(--coast); stroke: var(--ink) }
.scale path { fill: none; stroke: var(--ink); stroke-width: 1.5 }

.bank {
  fill: var(--shallow);
  stroke: var(--ink);
  stroke-dasharray: 1 4;
  stroke-linecap: round;
  stroke-width: 1.5;
}

.sand { fill: var(--ink); opacity: 0.3 }

.shoal.flagged .bank {
  fill-opacity: 0.7;
  stroke: var(--hazard);
  stroke-dasharray: none;
  stroke-width: 3;
}

.area { fill: var(--sailing); fill-opacity: 0.13; stroke: var(--sailing); stroke-opacity: 0.55 }

.area.flagged {
  fill: var(--hazard);
  stroke: var(--hazard);
  stroke-dasharray: 8 5;
  stroke-opacity: 1;
  stroke-width: 2;
}

.leg line { stroke: var(--ink); stroke-opacity: 0.6; stroke-width: 1.5 }
.leg path { fill: var(--ink) }

.tracks {
  fill: none;
  stroke: var(--boat);
  stroke-linejoin: round;
  stroke-opacity: 0.8;
  stroke-width: 2;
}

/* A trip is dotted where the race is solid or dashed, so they differ without color too. */
.trip-areas .area { stroke-dasharray: 0 5; stroke-linecap: round; stroke-opacity: 1; stroke-width: 2 }
.trip-areas .area:not(.flagged) { fill: var(--route); fill-opacity: 0.08; stroke: var(--route) }
.trip-areas .area.flagged { stroke-dasharray: 0 6; stroke-width: 3.5 }
.route line { stroke: var(--route); stroke-dasharray: 9 5; stroke-opacity: 1; stroke-width: 1.5 }
.route .tow { stroke-dasharray: 2 3 }
.route .leg path { fill: var(--route) }
.route .tracks { stroke-dasharray: 4 3; stroke-width: 1.25 }

/* The way home is the same line, and its dashes would fill the gaps. */
.route .home line { display: none }

.buoy .float {
  fill: var(--buoy);
  stroke: white;
  stroke-width: 3;
  filter: drop-shadow(0 1px 2px #0006);
}

.buoy.start .float { fill: #ffd43b }
.chart .letter { fill: #1c1608; font-size: 17px; font-weight: 700 }

.pin { fill: var(--route); stroke: var(--water); stroke-linejoin: round; stroke-width: 2 }
.chart .waypoint text { fill: var(--water); font-size: 15px; font-weight: 700 }

.handle { cursor: grab; outline: none; touch-action: none }
.handle.held { cursor: grabbing }

/* A chart that glided would lag behind a piece that the keys are moving. */
.zoomable-picture:has(.handle:focus) { transition: none }

/* The piece that the keys have reached may be under the buttons. */
.zoomable:has(.handle:focus-visible) .zoomable-buttons:not(:hover) { opacity: 0.25 }

.handle:focus-visible .marker {
  outline: 2px solid var(--ink);
  outline-offset: 3px;
  border-radius: 4px;
}

/* This is an unseen disc that makes a small piece easier to pick up. */
.chart .grip { fill: transparent; stroke: none; filter: none }

/* The rose has no face, as on a paper chart, since there may be shallows under it. */
.dial { fill: none; stroke: var(--ink); stroke-opacity: 0.6 }
.tick { stroke: var(--ink); stroke-opacity: 0.6 }
.chart .cardinal { font-family: var(--font-heading); font-weight: 700; opacity: 0.75 }
.chart .wind-label { stroke: var(--land) }

.wind-arrow, .current-arrow, .knob-art, .streaks {
  fill: none;
  stroke-linecap: round;
  stroke-linejoin: round;
}

.wind-arrow { stroke: var(--ink); stroke-width: 4 }
.current-arrow { stroke: var(--current); stroke-width: 2.5 }
.node { fill: var(--water); stroke: var(--ink); stroke-width: 2 }
.knob { fill: var(--ink); stroke: var(--water); stroke-width: 2 }
.knob.current { fill: var(--current) }
.knob-art { stroke: var(--water); stroke-width: 1.8 }
.streaks { stroke: var(--ink); stroke-opacity: 0.17; stroke-width: 1.5 }

.cover {
  fill: none;
  stroke: var(--ink);
  stroke-dasharray: 3 7;
  stroke-linecap: round;
  stroke-opacity: 0.45;
  stroke-width: 1.5;
}

.tether line { stroke: var(--ink); stroke-dasharray: 3 5; stroke-opacity: 0.55; stroke-width: 1.5 }
.chart .tether text { font-weight: 400 }
.tether.stretched line { stroke: var(--hazard); stroke-opacity: 1 }
.chart .tether.stretched text { fill: var(--hazard); font-weight: 700 }
.rescue { fill: #d32f2f; stroke: white; stroke-width: 2; filter: drop-shadow(0 1px 2px #0006) }
.cross { stroke: white; stroke-width: 3 }

.meeting-zone { stroke: var(--meeting); stroke-linejoin: round; stroke-width: 1.5 }
.hatch { fill: var(--meeting); opacity: 0.75 }

.legend {
  display: flex;
  flex-wrap: wrap;
  gap: 0.2rem 1.1rem;
  margin: 0;
  padding: 0.5rem 1.1rem;
  border-top: 1px solid var(--border);
  color: var(--muted-foreground);
  font-size: 0.8125rem;
}

.legend li { display: flex; align-items: center; gap: 0.4rem; margin: 0 }

.swatch {
  width: 1.2rem;
  height: 0.8rem;
  border: 1px solid;
  border-radius: 3px;
  background: color-mix(in srgb, currentColor 18%, transparent);
}

.swatch.sailing { color: var(--sailing) }
.swatch.trip { border: 2px dotted; color: var(--route) }

.swatch.meeting {
  color: var(--meeting);
  background: repeating-linear-gradient(110deg, currentColor 0 2px, transparent 2px 5px);
}

.swatch.shallows { border-style: dotted; background: var(--shallow) }
.swatch.risk { border-style: dashed; color: var(--hazard) }

.swatch.range {
  width: 0.9rem;
  height: 0.9rem;
  border-style: dashed;
  border-radius: 50%;
  background: none;
}

.surveying .bank { stroke-dasharray: none }

.dinghy { pointer-events: none }
.hull { fill: var(--boat); stroke: var(--water); stroke-width: 1.5 }
.boom { stroke: var(--ink); stroke-linecap: round; stroke-width: 2.5 }

.playback {
  display: flex;
  align-items: center;
  gap: 0.9rem;
  padding: 0.5rem 1.1rem;
  border-top: 1px solid var(--border);
}

.playback button { flex: none; min-width: 9rem }
.playback input { flex: 1; min-width: 0 }
.race-clock { font-size: 0.875rem; font-variant-numeric: tabular-nums; white-space: nowrap }

.distances, .distances ul { display: flex; flex-wrap: wrap; gap: 0.1rem 0.9rem }
.distances { padding: 0.5rem 1.1rem; border-top: 1px solid var(--border); font-size: 0.875rem }
.distances ul { margin: 0; padding: 0; list-style: none }
.distances li { margin: 0; overflow-wrap: anywhere }
.distances strong { color: var(--boat) }

/* A width that's fixed keeps the names still while the figures change. */
.distances span { display: inline-block; min-width: 6ch; font-variant-numeric: tabular-nums }
