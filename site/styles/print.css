/* A briefing sheet to take afloat: the chart, the verdict and the tables. */
@media print {
  :root { background: none; print-color-adjust: exact }
  .masthead { padding: 0; background: none; color: inherit }

  .masthead p, .masthead button, .panels, .playback, .chart-room button, .sheet select {
    display: none;
  }

  /* Paper can't be panned, so a zoom would lose any shallows that were out of the frame. */
  .chart-room .zoomable-picture { scale: none !important; translate: none !important }

  /* The chart, which is 10 by 7, shrinks to leave room on the first sheet for the title and the key. */
  .app { --reserved-height: 7.5rem }
  .app:has(> .alert) { --reserved-height: 12rem }
  .chart-room .zoomable { width: min(100%, (100vh - var(--reserved-height)) * 10 / 7); margin-inline: auto }

  /* The replay's list can be of any length, so it goes after the key, and may run on. */
  .chart-room { display: flex; flex-direction: column }
  .distances { order: 1 }

  /* Where headings wrap, a sorting arrow would take a line of its own. */
  .sheet-times.with-starts th svg { display: none }

  /* A grid, or the padding at the end of a long box, could run onto a sheet with nothing else on it. */
  .app > main, .side, .sheets { display: block }
  .summary, .verdict, .sheet { box-decoration-break: clone }
  .app > footer { padding-bottom: 0 }

  .app > main { padding-inline: 0 }
  .summary { display: grid; grid-template-columns: 1fr 1fr }
  .checks li:first-child { border-top: none }
  .summary, .sheet { margin-top: 1rem; break-inside: avoid }
}
