:root { background: var(--paper) }

.masthead {
  display: flex;
  align-items: center;
  gap: 0.25rem;
  padding: 0.5rem 1.25rem;
  background: var(--navy);
  color: white;
}

.masthead h1 {
  display: flex;
  align-items: center;
  gap: 0.6rem;
  margin: 0;
  color: inherit;
  font-size: 1.25rem;
}

.app > main {
  display: grid;
  grid-template-columns: minmax(0, 1fr) 25rem;
  gap: 1rem;
  align-items: start;
  max-width: 98rem;
  margin: 0 auto;
  padding: 1rem 1.25rem;
}

.chart-room, .summary, .panels, .sheet {
  overflow: hidden;
  border: 1px solid var(--border);
  border-radius: var(--radius);
  background: var(--card);
}

.masthead button { color: inherit }
.masthead button:hover { background: #ffffff22 }

.side { grid-area: 1 / 2 / span 2 }
.side, .sheets { display: grid; grid-template-columns: minmax(0, 1fr); gap: 1rem }
.masthead button:focus-visible { outline-color: white }
.masthead p { margin: 0 auto 0 1rem; opacity: 0.85 }
.app > footer { padding: 0 1.25rem 2rem; text-align: center }
.app > .alert { margin: 1rem 1.25rem 0 }
