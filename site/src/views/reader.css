/* It hangs from the top, so that the box stays still while the preview grows under it. */
.reader { width: 38rem; margin-top: 1rem; }
textarea { min-height: 5.5rem; max-height: 8rem; font-family: var(--font-mono); }

/* The rows are close enough for all fourteen to show at once. */
.rows { --row-background: var(--panel); max-height: 30rem; }
.rows :global(table) { min-width: 0 !important; }
.rows :global(:is(th, td)) { height: auto; padding: 2px 4px; }

.findings p { margin: 0 0 4px; }
