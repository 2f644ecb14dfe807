/* It hangs from the top, so that the box stays still while the preview grows under it. */
.reader { width: 38rem; margin-top: 1rem; overflow-wrap: anywhere; }
textarea { field-sizing: fixed; height: 8rem; font-family: var(--font-mono); }

/* The rows are close enough for all fourteen to show at once. */
.rows { --row-background: var(--panel); max-height: 26rem; }
.rows :global(table) { min-width: 0 !important; }
.rows :global(:is(th, td)) { height: auto; padding: 2px 4px; }

footer { flex-wrap: wrap; }
.findings { flex: 1 0 100%; }
.findings p { margin: 0 0 4px; }

/* Fourteen rows can fill a phone, so the findings and the buttons stay in view while the rest scrolls. */
@media (min-height: 600px) {
  footer { position: sticky; bottom: 0; z-index: 3; background: var(--panel); box-shadow: 0 10px 0 14px var(--panel); }
}

@media (max-width: 600px) {
  .reader { padding: 16px; }
  textarea { height: 6rem; font-family: inherit; tab-size: 2; }
  .rows :global(td) { font-size: 0.8rem; }
}
