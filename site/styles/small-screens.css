@media screen and (width < 62rem) {
  .app > main { grid-template: none / minmax(0, 1fr) }

  .side {
    grid-area: auto;
    grid-template-columns: repeat(auto-fit, minmax(min(21rem, 100%), 1fr));
    align-items: start;
  }

  .masthead { flex-wrap: wrap; row-gap: 0 }
  .masthead h1 { flex: 1 }
  .masthead p { order: 1; flex-basis: 100%; margin: 0; font-size: 0.8125rem }
}

@media screen and (width < 40rem) {
  .masthead { gap: 0; padding-inline: 0.75rem 0.25rem }
  .masthead h1 { font-size: 1.05rem }
  .masthead h1 svg { display: none }
  .app > main { gap: 0.6rem; padding: 0.6rem 0.5rem }
  .playback, .distances, .legend { padding-inline: 0.75rem }
  .playback { gap: 0.5rem }
  .playback button { min-width: 8rem }
  .speed-fields { grid-template-columns: minmax(0, 1fr) }
  .polar { width: 11rem; margin: auto }

  /* The chart is small here, so its words and its handles grow to stay usable. */
  .marker:not(:has(.to-scale)) { scale: 1.75 }

  .chart .landmark text, .chart .place-name, .chart .tether text, .chart .scale text, .chart .wind-label {
    font-size: 24px;
  }

  .chart .wind-label { translate: -18px 14px }
}
