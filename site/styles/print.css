/* A briefing sheet to take afloat: the chart, the verdict and the tables. */
@media print {
  :root { background: none; print-color-adjust: exact }
  .masthead { padding: 0; background: none; color: inherit }

  .masthead p, .masthead button, .panels, .playback, .chart-room button, .sheet select {
    display: none;
  }

  /* Paper can't be panned, so a zoom would lose any shallows that were out of the frame. */
  .chart-room .zoomable-picture { scale: none !important; translate: none !important }

  /* Where headings wrap, a sorting arrow would take a line of its own. */
  .sheet-times:has(.pursuit-note) th svg { display: none }

  .app > main { grid-template: none / minmax(0, 1fr); padding-inline: 0 }
  .side { grid-area: auto }
  .summary { display: grid; grid-template-columns: 1fr 1fr }
  .checks li:first-child { border-top: none }
  .chart-room, .summary, .sheet { break-inside: avoid }
}
