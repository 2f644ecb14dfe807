.boat-list { width: 36rem; }

/* The rows are close enough for all fourteen to show at once. */
.stations { --row-background: var(--panel); }
.stations :global(:is(th, td)) { height: auto; padding: 4px; }
