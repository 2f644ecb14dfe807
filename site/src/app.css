/* The chart is as wide as it can be while all of it, and the deck below, stays in the window. */
main {
  display: grid;
  grid-template-columns: minmax(0, max(44rem, (100dvh - 152px) * 320 / 220)) 21rem;
  place-content: start center;
  gap: 10px 20px;
  padding: 10px 20px;
}

header { grid-column: 1 / -1; display: flex; flex-wrap: wrap; align-items: center; gap: 8px 16px; min-height: 40px; }
hgroup { flex: 1 1 16rem; display: flex; flex-flow: row wrap; align-items: baseline; gap: 0 16px; }
h1 { margin: 0; font: 400 1.55rem var(--font-chart); }
hgroup p { margin: 0; color: var(--muted-foreground); font-size: 0.88rem; }

.chart-table, aside { display: flex; flex-direction: column; gap: 10px; min-width: 0; }
aside { gap: 16px; }

@media (max-width: 900px) {
  main { grid-template-columns: minmax(0, 1fr); padding: 10px 10px 24px; }
}
