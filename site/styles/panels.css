.panels [role=tablist] { margin: 0; padding: 0 1.1rem }
.panel { display: grid; grid-template-columns: minmax(0, 1fr); gap: 0.75rem; margin: 0; padding: 0.9rem 1.1rem 1.1rem }
.pairs { display: grid; grid-template-columns: repeat(2, minmax(0, 1fr)); gap: 0.6rem 0.9rem }
.hint { margin: 0; color: var(--muted-foreground); font-size: 0.875rem }
.number-field input { width: 100%; min-width: 0; font-variant-numeric: tabular-nums }
.number-field .input > span { white-space: nowrap }
.number-field .input:has(:invalid) { border-color: var(--hazard); outline-color: var(--hazard) }
