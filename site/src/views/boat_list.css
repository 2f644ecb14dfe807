.boat-list { width: 36rem; }

/* The rows are close enough for all fourteen to show at once. */
.stations { --row-background: var(--panel); }
.stations :global(:is(th, td)) { height: auto; padding: 4px; }

@media (max-width: 600px) {
  .stations :global(:is(th, td, button)) { font-size: 0.72rem; }
  .stations :global(:is(th, td)) { padding-inline: 2px; }
}
