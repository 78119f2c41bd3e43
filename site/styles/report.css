.verdict { padding: 0.9rem 1.1rem }
.verdict h2 { margin: 0; color: var(--ink); font-size: 2rem; line-height: 1.15 }
.verdict p { margin: 0.1rem 0 0; color: var(--muted-foreground) }
.verdict.refused { background: color-mix(in srgb, var(--hazard) 8%, transparent) }
.verdict.refused h2, .limits .over { color: var(--hazard) }

.headline { display: flex; flex-wrap: wrap; align-items: center; gap: 0 0.9rem }

/* Two lines fit beside the count, so the warning doesn't move the tabs from under a click. */
.verdict .wind-warning {
  display: flex;
  flex: 1 1 10rem;
  align-items: center;
  gap: 0.4rem;
  margin: 0;
  color: var(--hazard);
  font-size: 0.875rem;
  font-weight: 600;
  line-height: 1.25;
}

.wind-warning svg { flex: none }

.limits {
  display: grid;
  grid-template-columns: fit-content(8rem) 1fr auto;
  gap: 0.15rem 0.7rem;
  margin: 0.6rem 0 0;
  padding: 0;
  font-size: 0.875rem;
}

.limits li {
  display: grid;
  grid-column: 1 / -1;
  grid-template-columns: subgrid;
  align-items: center;
  margin: 0;
}

.limits .who { overflow: hidden; font-weight: 600; text-overflow: ellipsis; white-space: nowrap }
.limits .figure { font-variant-numeric: tabular-nums; text-align: end }

.bar {
  height: 0.5rem;
  border-radius: 1rem;
  background: color-mix(in srgb, var(--ink) 12%, transparent);
}

.bar span { display: block; height: 100%; border-radius: inherit; background: var(--boat) }

.over .bar span {
  background: repeating-linear-gradient(135deg, var(--hazard) 0 5px, transparent 5px 8px);
}

.checks { margin: 0; padding: 0; list-style: none; font-size: 0.875rem }

.checks li {
  display: flex;
  gap: 0.65rem;
  margin: 0;
  padding: 0.45rem 1.1rem;
  border-top: 1px solid var(--border);
}

.checks svg { flex: none; margin-top: 0.15rem; color: var(--check-color) }
.checks h3 { margin: 0; font: inherit; font-weight: 600 }
.checks p { margin: 0; color: var(--muted-foreground) }
.tone-success { --check-color: var(--sailing) }
.tone-warning { --check-color: var(--caution) }

.tone-danger {
  --check-color: var(--hazard);
  background: color-mix(in srgb, var(--hazard) 8%, transparent);
}

.tone-danger h3 { color: var(--hazard) }

.sheet { padding: 0.9rem 1.1rem 0.6rem }
.sheet h2 { margin: 0; font-size: 1.1rem }
.sheet > .hint { margin: 0.15rem 0 0.5rem }
.sheet td { font-variant-numeric: tabular-nums }
.sheet td strong { color: var(--boat, inherit) }
.sheet .over { color: var(--hazard); font-weight: 700 }

/* A pursuit's starts need the room that the headings would take on one line. */
.sheet-times.with-starts th button { line-height: 1.2; text-align: inherit; white-space: normal }

.sheet-legs { position: relative }
.sheet-legs > h2 { min-height: 2rem }

.sheet-legs > select {
  position: absolute;
  inset: 0.8rem 1.1rem auto auto;
  width: auto;
  max-width: 45%;
}
